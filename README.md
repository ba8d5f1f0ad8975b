# warmup
Plays an outgoing mail queue against invented mailbox providers. SPEC.md has the brief, and NOTES.md the rules.

// Plays an outgoing mail queue against invented mailbox providers.

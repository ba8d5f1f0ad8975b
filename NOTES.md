# Notes

## Open questions
SPEC.md is a brief, so these were decided here. The owner may want them otherwise.

- **When is urgent mail "ready"?** When it's in the queue and its own address may send to that
  provider, which means that the address isn't backing off and has some of this minute's pace left.
  So a receipt on an address that's backing off doesn't stop a newsletter on another address.
- **Who is "the sender" that a provider has an opinion of?** Each address has its own score with
  each provider. A complaint can cost the other addresses too, and all of them share one ceiling.
- **What about a campaign that runs past the end of the plan?** The plan is refused, since the mail
  that was never queued would be in none of the four counts.
- **When do newsletters "begin to delay" urgent mail?** In the first minute that ends with an urgent
  message still waiting which would have gone by then, had the plan had no newsletters.

## Rules that must always hold
1. Every message in my plan is counted exactly once: as queued, delivered, bounced or expired.
2. A newsletter never goes to a provider while a password reset or a receipt is ready to go there.
3. My sender's pace and backoff change only because of a reply that it received, and never because
   of a score that the provider keeps hidden.
4. My sender keeps to its limits: nothing is sent while it's backing off, faster than its pace,
   beyond the day's warm-up limit, or after the message has expired.
5. A complaint counts against me once, after the provider's delay and not before.
6. Newsletters are blamed only for delays that wouldn't have happened without them.
7. The same plan always gives the same report.

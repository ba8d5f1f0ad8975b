# Notes
README.md explains the words used here, and says what happens in a minute.

## Rules that must always hold
1. Every message in my plan is counted exactly once: as queued, delivered, bounced or expired.
2. Every message is queued in the minute, and in the order, that the plan says, with its own
   campaign's rates and cutoff.
3. A newsletter never goes to a provider while a password reset or a receipt is ready to go there.
4. My sender's pace and backoff change only because of a reply that it received, and never because
   of a score that the provider keeps hidden.
5. My sender keeps to its limits: nothing is sent while it's backing off, faster than its pace,
   beyond the day's warm-up limit, or after the message has expired. Mail that every limit allows is
   never held back.
6. A route with a ramp never offers a newsletter beyond its hour's allowance, or later in an hour in
   which a deferral stepped it back. The allowance stays between my lowest and highest, and follows
   only from my settings, the clock and that route's replies, never from hidden scores or complaints.
7. No newsletter is offered in or after the minute of its campaign's cutoff. A cutoff does nothing
   but expire what's left of that campaign, so all other waiting mail keeps its order and its age.
8. A provider takes no more in a clock hour than its limits allow, and defers only what they don't.
9. However I cut my mail into campaigns, each route's bounces of each kind, over the whole run, are
   the sum of the bounce rates of the messages taken, rounded down. Likewise, the complaints drawn
   are the sum of the complaint rates of those delivered, rounded down. A message whose campaign has
   a rate of 0 never bounces or draws a complaint, whichever that rate is for.
10. A complaint counts against me once, after the provider's delay and not before.
11. A score's losses to fading, over the whole run, are the sum of each midnight's score times the
    daily fade, rounded down. That holds even if the score reaches 0 or full trust on the way.
12. Newsletters are blamed only for delays that wouldn't have happened without them.
13. The same plan always gives the same report.

## Other rules that a user would notice

### Plans
- A plan's whole numbers go up to 2,147,483,647, and its rates are exact millionths.
- A plan is refused if a campaign lists a provider twice, or runs past the plan's end, even with a
  cutoff that would stop it in time.
- Only a newsletter can have a cutoff, and it has to be later than the campaign's start. So a cutoff
  of 0 is refused, and doesn't mean "none". One at or after the plan's end does nothing.
- A ramp is refused if its lowest allowance is under 1, a starting allowance is outside its lowest
  and highest, or a named provider is unknown or listed twice. The general starting allowance has to
  be in range even if every provider has its own.

### Queues
- A campaign queues its first message to each provider in its first minute, and is spread over all
  of its minutes even if a cutoff comes sooner.
- Of one address's mail of the same kind and age, the campaign that started first goes first, and
  then the one that's first in the plan. Addresses don't take turns, so the plan's first can get all
  of an hour that they share.
- A message that's queued and delivered in the same minute has a delay of 0. One with a lifetime of
  30 can go with a delay of 29 at most.
- Ages are taken at the end of a minute, so a message that's still waiting is at least 1 minute old.

### Pacing
- Only the first of a run of deferrals halves the pace, which is rounded up. A batch that's taken
  whole ends the run. Bounces don't lower the pace, and the sender never hears of complaints.

### Providers
- A provider works out its limit and the score once for each batch, so a batch's size matters. One
  campaign of 1000 can wait where ten of 100 wouldn't, and at full trust a batch's deliveries can
  make up for its bounces.
- An hourly limit follows the score within the hour. So if full trust is no more than the gap between
  the cold and warm limits, each delivery makes room for another in a later batch.
- An address with a score of 0 at a provider whose cold limit is 0 never gets any mail through.
- A midnight's fade comes before that minute's complaints.
- A complaint that falls due after the plan ends isn't in the report.
- The running totals of bounces, complaints and fading start at 0. None is shared between routes, or
  with the control run.

### Ramps
- Stepping back multiplies the allowance by 1 less the cut, rounded down. Growing multiplies it by 1
  plus the growth, rounded up.
- A deferral of any kind of mail, whole or partial, steps the route back if it has offered a
  newsletter in this clock hour, counting the deferred batch. That happens once in an hour at most.
- At each midnight inside the plan, before that minute's mail, a route judges the day that has ended.
  The midnight at which a plan ends isn't inside it.
  1. If its bounced newsletters are more than the bounce limit times its taken newsletters, it steps
     back, even if it already did that day. That step belongs to the day that has ended.
  2. Otherwise it grows, if the newsletters taken in some hour of that day reached the allowance, and
     it didn't step back on that day or in the rest days just before it.
- A step back that leaves the number as it was still starts the rest, and still pauses the hour if a
  deferral caused it, but isn't among the report's steps.
- A route's first step is its start, at minute 0. A midnight's step and a deferral's can share a
  minute.

# Notes

## Open questions
There are none.

## Rules that must always hold
1. Every message in my plan is counted exactly once: as queued, delivered, bounced or expired.
2. A newsletter never goes to a provider while a password reset or a receipt is ready to go there.
3. My sender's pace and backoff change only because of a reply that it received, and never because
   of a score that the provider keeps hidden.
4. My sender keeps to its limits: nothing is sent while it's backing off, faster than its pace,
   beyond the day's warm-up limit, or after the message has expired.
5. A complaint counts against me once, after the provider's delay and not before.
6. Newsletters are blamed only for delays that wouldn't have happened without them.
7. The same plan always gives the same report.
8. However I cut my mail into campaigns, each route's bounces of each kind are the sum of the bounce
   rates of the messages taken, rounded down. Likewise, the complaints drawn are the sum of the
   complaint rates of those delivered, rounded down.
9. A message whose campaign has a rate of 0 never bounces or draws a complaint, whichever that rate
   is for.
10. A provider takes no more in a clock hour than its limits allow, and defers only what they don't.
11. A route with a ramp never offers a newsletter beyond its hour's allowance, or later in an hour in
    which a deferral stepped it back. Mail that every limit allows is never held back.
12. An allowance stays between my lowest and highest, and follows only from my settings, the clock
    and that route's replies, never from hidden scores or complaints.
13. No newsletter is offered in or after the minute of its campaign's cutoff.
14. A cutoff removes only its own campaign's mail. All other waiting mail keeps its order and its
    age.
15. A score's losses to fading, over the whole run, are the sum of each midnight's score times the
    daily fade, rounded down.
16. Every message is queued in the minute, and in the order, that the plan says, with its own
    campaign's rates and cutoff.

## Other rules that a user would notice
- Urgent mail is "ready" when it's in the queue and its own address may send to that provider, which
  means that the address isn't backing off and has some of this minute's pace left. So a receipt on
  an address that's backing off doesn't stop a newsletter on another address.
- Each address has its own score with each provider. A complaint can cost the other addresses too,
  and all of them share one ceiling.
- A plan is refused if a campaign runs past its end, since the mail that was never queued would be
  in none of the four counts. It's also refused if a campaign lists a provider twice.
- Newsletters "begin to delay" urgent mail in the first minute that ends with an urgent message
  still waiting which would have gone by then, had the plan had no newsletters.
- A plan begins at midnight. Hourly limits reset on the hour, and warm-up limits at midnight.
- A message that's queued and delivered in the same minute has a delay of 0. One with a lifetime of
  30 can go with a delay of 29 at most.
- Ages are taken at the end of a minute, so a message that's still waiting is at least 1 minute old.
- A campaign queues its first message to each provider in its first minute.
- Among mail of the same kind and age, the address that's first in the plan goes first, then the
  campaign that started first, and then the one that's first in the plan. Addresses don't take turns,
  so the first can get all of an hour that they share.
- A batch is one campaign's mail from one minute. A provider may take part of it, and the rest keeps
  its place and its age.
- A provider works out its limit and the score once for each batch, so a batch's size matters. One
  campaign of 1000 can wait where ten of 100 wouldn't, and at full trust a batch's deliveries can
  make up for its bounces.
- Each address has a running total of fade with each provider, in exact millionths. It starts at 0,
  and lasts for the whole run, even when the score reaches 0 or full trust. It never carries between
  addresses or providers, or between a run and its twin without newsletters.
- Each midnight, before that minute's complaints, adds the score times the daily fade to that total.
  The score loses the total's whole points, and the fraction stays for the next midnight. So a score
  of 100 that fades by 0.1% a day is 98 after four weeks.
- Only the first of a run of deferrals halves the pace, which is rounded up. A batch that's taken
  whole ends the run. Bounces don't slow the sender, and it never hears of complaints.
- The warm-up limit counts the newsletters that were delivered or bounced, and not deferred ones.
- Each route (an address and a provider) has two running totals for each kind of mail, in exact
  millionths. They start at 0, and last for the whole run, across campaigns and midnights.
- A message that's taken adds its own campaign's bounce rate to the first total, and bounces if that
  brings it to or past the next whole number. One that's delivered adds its complaint rate to the
  second, and draws a complaint in the same way. Deferred, expired and queued mail adds nothing.
- Those totals never carry between kinds, addresses or providers, or between a run and its twin
  without newsletters.
- A complaint that falls due after the plan ends isn't in the report.
- An hourly limit follows the score within the hour, from one batch to the next. So if FullTrust is
  no more than the gap between the cold and warm limits, each delivery makes room for another in a
  later batch. A batch that's larger than the room it finds is still partly deferred.
- An address with a score of 0 at a provider whose cold limit is 0 never gets any mail through.
- A plan's whole numbers go up to 2,147,483,647, so that their products can't overflow.
- `Play` doesn't limit its memory, so a plan that's sampled every minute for years can use up the
  machine's. It returns an error only if the system refuses an allocation.

### Ramps
- An address may have a ramp. Each of its routes then keeps its own allowance, in newsletters an
  hour, which starts at the ramp's number for that provider, or else at its general one.
- A batch of newsletters is no larger than the allowance less the newsletters that were taken
  (delivered or bounced) in this clock hour. The rest wait, and may expire. The pace and the warm-up
  limits still apply. A ramp never limits or counts urgent mail.
- Stepping back multiplies the allowance by 1 less the cut, rounded down, but not below the lowest.
- A deferral of any kind of mail, whole or partial, steps the route back at once if it has offered a
  newsletter in this clock hour, counting the deferred batch. It then offers no more newsletters in
  that hour, and further deferrals in that hour don't step it back again.
- At each midnight inside the plan, before that minute's mail, a route judges the day that has ended.
  The midnight at which a plan ends isn't inside it.
  1. If its bounced newsletters are more than the bounce limit times its taken newsletters, it steps
     back, even if it already did that day. That step belongs to the day that has ended.
  2. Otherwise it grows, if the newsletters taken in some hour of that day reached the allowance, and
     it didn't step back on that day or in the rest days just before it. Growing multiplies the
     allowance by 1 plus the growth, rounded up, but not above the highest.
  3. Otherwise it stays.
- A step back that leaves the number as it was still starts the rest, and still pauses the hour if a
  deferral caused it.
- A route's steps in the report are its start, at minute 0, and then each change of the number, in
  order. A midnight's step and a deferral's can share a minute. A route with no ramp has no steps.
- A plan is refused if a ramp's lowest allowance is under 1, a starting allowance is outside its
  lowest and highest, a number is out of range, or a named provider is unknown or listed twice. The
  general starting allowance has to be in range even if every provider has its own.

### Cutoffs
- A newsletter campaign may have a cutoff, which is a minute of the plan. At the start of that
  minute, before any mail is offered, the campaign is over at every provider. Its waiting messages
  expire, wherever they stand in the queue, and those that it hasn't queued yet count as expired
  in that minute too.
- Until then, a campaign is spread over all of its minutes. A cutoff doesn't hurry it.
- A message whose lifetime is up before its cutoff expires then.
- A cutoff at or after the plan's end is allowed, and does nothing.
- Mail that was taken before a cutoff stays delivered or bounced, and its complaints still come in.
- A cutoff doesn't itself change a pace, a backoff, an allowance or a paused hour.
- A plan is refused if a password reset or receipt campaign has a cutoff, or a cutoff is out of range
  or isn't later than its campaign's start. So a cutoff of 0 is refused, and doesn't mean "none".
- A campaign that runs past the plan's end is refused even if its cutoff would stop it in time.

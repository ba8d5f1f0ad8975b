# Notes

## Open questions
SPEC.md doesn't settle these. Each says what the program does today.

- **Should the size of a batch change what a provider does?** It works out its limit and the score
  once for each batch. With limits of 100 cold and 1100 warm, full trust at 1000 and a pace of 1000,
  one campaign of 1000 receipts waits up to 45 minutes, and ten of 100 in that same minute don't
  wait at all. At full trust, a bounce that costs 40 in a batch of 50 leaves the score as it was,
  and takes 40 off it if the 50 go singly. The alternative is to work both out for each message.
- **Should a fade carry its fraction of a point?** A score is rounded down at each midnight, so any
  fade costs at least a point a day. A score of 100 that fades by 0.1% a day is 72 after four weeks,
  and not 97. It hardly shows in scores of many thousands. The alternative is a running total, as
  for bounces.
- **Should addresses take turns in a tie?** The first in the plan always wins. If two each queue 100
  resets in one minute at a pace of 100, and the provider takes 100 an hour in all, the first gets
  all of its through and the second none. The alternative is to rotate who goes first.
- **Should `Play` limit its memory?** It doesn't, so a plan that's sampled every minute for years can
  use up the machine's. It returns an error only if the system refuses an allocation. The
  alternative is a limit that the caller sets.

## Rules that must always hold
1. Every message in my plan is counted exactly once: as queued, delivered, bounced or expired.
2. A newsletter never goes to a provider while a password reset or a receipt is ready to go there.
3. My sender's pace and backoff change only because of a reply that it received, and never because
   of a score that the provider keeps hidden.
4. My sender keeps to its limits: nothing is sent while it's backing off, faster than its pace,
   beyond the day's warm-up limit, or after the message has expired.
5. A complaint counts against me once, after the provider's delay and not before.
6. Newsletters are blamed only for delays that wouldn't have happened without them.
7. The same plan always gives the same report.
8. However I cut my mail into campaigns, each route's bounces of each kind are the sum of the bounce
   rates of the messages taken, rounded down. Likewise, the complaints drawn are the sum of the
   complaint rates of those delivered, rounded down.
9. A message whose campaign has a rate of 0 never bounces or draws a complaint, whichever that rate
   is for.
10. A provider takes no more in a clock hour than its limits allow, and defers only what they don't.

## Other rules that a user would notice
- Urgent mail is "ready" when it's in the queue and its own address may send to that provider, which
  means that the address isn't backing off and has some of this minute's pace left. So a receipt on
  an address that's backing off doesn't stop a newsletter on another address.
- Each address has its own score with each provider. A complaint can cost the other addresses too,
  and all of them share one ceiling.
- A plan is refused if a campaign runs past its end, since the mail that was never queued would be
  in none of the four counts. It's also refused if a campaign lists a provider twice.
- Newsletters "begin to delay" urgent mail in the first minute that ends with an urgent message
  still waiting which would have gone by then, had the plan had no newsletters.
- A plan begins at midnight. Hourly limits reset on the hour, and warm-up limits at midnight.
- A message that's queued and delivered in the same minute has a delay of 0. One with a lifetime of
  30 can go with a delay of 29 at most.
- Ages are taken at the end of a minute, so a message that's still waiting is at least 1 minute old.
- A campaign queues its first message to each provider in its first minute.
- Among mail of the same kind and age, the address that's first in the plan goes first, then the
  campaign that started first, and then the one that's first in the plan.
- A batch is one campaign's mail from one minute. A provider may take part of it, and the rest keeps
  its place and its age.
- Only the first of a run of deferrals halves the pace, which is rounded up. A batch that's taken
  whole ends the run. Bounces don't slow the sender, and it never hears of complaints.
- The warm-up limit counts the newsletters that were delivered or bounced, and not deferred ones.
- Each route (an address and a provider) has two running totals for each kind of mail, in exact
  millionths. They start at 0, and last for the whole run, across campaigns and midnights.
- A message that's taken adds its own campaign's bounce rate to the first total, and bounces if that
  brings it to or past the next whole number. One that's delivered adds its complaint rate to the
  second, and draws a complaint in the same way. Deferred, expired and queued mail adds nothing.
- Those totals never carry between kinds, addresses or providers, or between a run and its twin
  without newsletters.
- A complaint that falls due after the plan ends isn't in the report.
- An hourly limit follows the score within the hour, from one batch to the next. So if FullTrust is
  no more than the gap between the cold and warm limits, each delivery makes room for another in a
  later batch. A batch that's larger than the room it finds is still partly deferred.
- An address with a score of 0 at a provider whose cold limit is 0 never gets any mail through.
- A plan's whole numbers go up to 2,147,483,647, so that their products can't overflow.

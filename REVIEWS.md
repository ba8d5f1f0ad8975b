# Reviews

## 2027-01-07, at 809fcba
**No bug was found.**

### What was tried
Everything went through the Go package, from a caller that isn't committed.
- 65,261 random plans, four at a time, were compared with a new model of NOTES.md's rules, and every field of every report agreed. They had up to 6 addresses, 3 providers, 39 campaigns and 9000 minutes, with ramps, many ties, and numbers up to 2,147,483,647. Cutoffs fell on the hour, at midnight, just after a start, and at the end of a campaign, a lifetime or the plan. Names were empty, held a NUL, or differed only in case, spacing or how an accent is encoded.
- Plans with no addresses or no providers were played. A NaN rate, an unknown kind, a name that isn't UTF-8, an empty ramp and a cutoff of 2^32 + 5 were each refused, naming the fault.
- A million campaigns with cutoffs took 2 s, four weeks to 3000 providers took 7 s, and 100,000 campaigns from 10,000 addresses took 16 s. After 30,000 small calls, the process had used 9 MB.
- The planner prints the numbers that README.md gives.

### For the owner to decide
Each of these follows the notes, but could hurt or mislead a user.
1. **A newsletter from another address can use up the hour while resets are waiting.** The provider's limits are 100. Address A has a pace of 10 and 50 resets at minute 0, with a lifetime of 30. Address B has a pace of 1000 and 5000 newsletters at minute 0. A sends 10 and is out of pace, so its other resets aren't "ready". B takes the rest of the hour, and 40 resets expire. The report does show the holdup. With the newsletters on A, all 50 are delivered. Should resets that wait only for their pace hold back other addresses' newsletters?
2. **Mail that was never queued counts as expired,** which is the open question in NOTES.md. Of 240 newsletters over minutes 0 to 59 with a cutoff of 30, with room for all, 120 are delivered at once and 120 expire. The report can't tell that from mail that waited too long.
3. **A pace is for each provider, and not for the whole address.** With a max pace of 20 and three providers, one address delivers 60 messages in a minute. hosts/go/plan.go says so, but the planner describes "steady" as "never more than 20 messages a minute".
4. **A long campaign costs time in every minute, even when it queues nothing.** In a year's plan, 2000 campaigns of 100 messages to each of 10 providers take 0.4 s if each lasts 100 minutes, and 40 s if each lasts the year. Both queue the same number of batches.
5. **Frequent samples can use up the machine's memory.** Ninety days from 4 addresses to 10 providers, sampled every minute, took 1.9 GB with no mail at all. At that rate, README.md's year from 8 to 20 would need about 30 GB, which wasn't tried. Should such a plan be refused?

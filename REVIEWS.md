# Reviews

## 2027-01-07, at 809fcba
**No bug was found.**

### What was tried
Everything went through the Go package, from a caller that isn't committed.
- 65,261 random plans, four at a time, were compared with a new model of NOTES.md's rules, and every field of every report agreed. They had up to 6 addresses, 3 providers, 39 campaigns and 9000 minutes, with ramps, many ties, and numbers up to 2,147,483,647. Cutoffs fell on the hour, at midnight, just after a start, and at the end of a campaign, a lifetime or the plan. Names were empty, held a NUL, or differed only in case, spacing or how an accent is encoded.
- Plans with no addresses or no providers were played. A NaN rate, an unknown kind, a name that isn't UTF-8, an empty ramp and a cutoff of 2^32 + 5 were each refused, naming the fault.
- A million campaigns with cutoffs took 2 s, four weeks to 3000 providers took 7 s, and 100,000 campaigns from 10,000 addresses took 16 s. After 30,000 small calls, the process had used 9 MB.
- The planner prints the numbers that README.md gives.

### For the owner to decide
Each of these follows the notes, but could hurt or mislead a user.
1. **A newsletter from another address can use up the hour while resets are waiting.** The provider's limits are 100. Address A has a pace of 10 and 50 resets at minute 0, with a lifetime of 30. Address B has a pace of 1000 and 5000 newsletters at minute 0. A sends 10 and is out of pace, so its other resets aren't "ready". B takes the rest of the hour, and 40 resets expire. The report does show the holdup. With the newsletters on A, all 50 are delivered. Should resets that wait only for their pace hold back other addresses' newsletters?
2. **Mail that was never queued counts as expired,** which is the open question in NOTES.md. Of 240 newsletters over minutes 0 to 59 with a cutoff of 30, with room for all, 120 are delivered at once and 120 expire. The report can't tell that from mail that waited too long.
3. **A pace is for each provider, and not for the whole address.** With a max pace of 20 and three providers, one address delivers 60 messages in a minute. hosts/go/plan.go says so, but the planner describes "steady" as "never more than 20 messages a minute".
4. **A long campaign costs time in every minute, even when it queues nothing.** In a year's plan, 2000 campaigns of 100 messages to each of 10 providers take 0.4 s if each lasts 100 minutes, and 40 s if each lasts the year. Both queue the same number of batches.
5. **Frequent samples can use up the machine's memory.** Ninety days from 4 addresses to 10 providers, sampled every minute, took 1.9 GB with no mail at all. At that rate, README.md's year from 8 to 20 would need about 30 GB, which wasn't tried. Should such a plan be refused?

## 2027-01-07, at 687eb13
**One bug was found, in memory and time. No wrong answer was found.**

### Bug: memory grows with the campaigns times the providers
**Input.** A campaign has one bounce rate and one complaint rate, so a planner that wants them to differ by provider has to give each provider its own campaigns. Take `largePlan(28, 1, N)` from hosts/go/size_test.go, sampled daily, and cut each of its 2016 campaigns into N, one for each provider. The mail is the same, and so are the report's routes.

**Right answer.** That report, in memory that grows with the campaigns, the samples, the steps and the waiting batches, as README.md says. Half a million campaigns need only 0.6 GB when there are 3 providers. README.md's own examples have 200 and 800 providers. It warns that they cost time, but not memory.

**What it did.**

| Providers | Uncut | Cut, with a call for each provider | Cut, in one call |
|-|-|-|-|
| 200 | 7 s, 0.15 GB | 6 s, 0.02 GB | 24 s, 2.9 GB |
| 400 | 15 s, 0.3 GB | 8 s, 0.04 GB | 83 s, 10.8 GB |
| 800 | 48 s, 0.5 GB | 18 s, 0.06 GB | "the run stopped: Memory" after 2 minutes, with the process limited to 16 GiB |

Replaying a log shows it too. Half a million campaigns of one receipt each, spread over four weeks, take 2 s and 0.6 GB if they're shared among 3 providers, and 67 s and 6.8 GB among 400. With 20 providers, it hardly shows.

### What was tried
This review looked where the last one didn't: at the host process, longer plans, and checks that don't rest on a model. It used README.md's release build, from Go callers that aren't committed.
- The ticket's cases give its numbers. The planner, and 3000 random plans of up to six weeks without cutoffs, give the same answers as at 1713918, before the cutoffs.
- 2000 such plans with cutoffs kept their answers when the providers were reversed, an empty campaign with rates of 1 was put first, a cutoff was added where a lifetime ends, the plan was made longer, or the samples were closer. `WithoutNewsletters` matched a real run without them, and no route took less urgent mail than that run without having a holdup.
- A plan of 2,147,483,647 minutes, with a deferral, a cutoff and a holdup in its last three, was right.
- Calls worked under Go's profiler and race detector, with constant garbage collection, and from 20,000 short-lived threads. 12,000 goroutines that called at once all got the right outcomes, on up to 3144 threads. A refused allocation gave an error, and the next call worked.
- The planner refuses an empty or unknown name, and reports a full disk.

### For the owner to decide
These are beside the last review's five.
1. **A process that plays one large plan after another holds several times what one needs.** README.md's year from 8 addresses to 20 providers takes 1 GB once. After 13 calls in a row, with each report dropped and collected, the process held 4.5 GB. With `MALLOC_ARENA_MAX=1` it held 0.6 GB after five, so it seems to be glibc keeping freed memory for each thread.
2. **The plan's first address can starve another.** The provider's limits are 100, and two like addresses each queue 100 resets on every hour of a day, with a lifetime of 30. The first delivers all 2400, and the second none. NOTES.md says so, but a planner that compares the two would be comparing their places in a list.
3. **How a newsletter is cut up can change the verdict.** The limits are 100 cold and 1100 warm, full trust and the pace are 1000, and the first backoff is 2. One campaign of 1000 at minute 0 waits for up to 63 minutes, and holds up 10 resets at minute 1. Ten campaigns of 100 all go at once, and hold up nothing. The planner's six verdicts don't change when its issues are cut in 100.
4. **A small FullTrust makes a fade far stronger than it says.** After four weeks at 0.1% a day, a full score is at 72% if FullTrust is 100, and at 97% if it's 100,000. With limits from 100 to 10,000, that's 7228 an hour against 9725.
5. **A report doesn't show the complaints that are on their way.** 5000 newsletters go at 09:00 with a complaint rate of 0.05, a delay of a day, a cost of 300 and a FullTrust of 1000. A one-day plan ends with no complaints and full trust, and a two-day plan with 250 and no trust.
6. **A caller that runs `go mod vendor` no longer builds,** since lib/warmup.h isn't copied. README.md's `replace` works without vendoring.

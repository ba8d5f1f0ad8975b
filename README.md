# warmup
Mailbox providers slow down senders that they don't know, so a new sender has to raise its volume gradually. This library lets a Go program try out a plan for doing that, before any real mail goes. It shows when the plan's newsletters would begin to delay its urgent mail, which is its receipts and password resets.

You give it campaigns, sending addresses and invented providers whose trust rises and falls. It plays the outgoing queue minute by minute, and reports queue ages, reputation and each kind of message's delay. It sends no mail, and the same plan always gives the same report.

## Try it
You need Stet, Go 1.23 or later, and a C compiler for cgo. These commands build the library and run the sample planner.
```sh
stet release warmup.stet --lib c -o hosts/go/lib
cd hosts/go
go run ./cmd/planner gentle
```
Here's part of what it prints, with a bar for each half day:
```text
gentle: 500 to each provider, and 15% more every day
Newsletters begin to delay receipts to Coldmail on day 12 at 09:12.

                   delivered  bounced  expired  queued  p95 wait  longest  if no newsletters
  password resets      27876        0      124       0     0 min   29 min              0 min
         receipts     139720      280        0       0     0 min   61 min              0 min
      newsletters     444219     4485  1231296       0   321 min  622 min                  -

  Coldmail  shop@example.com  trust        ▂▂▂▂▂▂▂▂▂▃▃▃▃▃▃▃▃▃▃▃▃▃▃▃▃▃▃▃▃▃▃▃▃▃▃▃▃▃▃▃▃▃▃▃▃▃▃▃▃▃▃▃▃▃▃▃
                              urgent wait  ······················▇·▇·▄·█·▇·█·▇·▄·█▇▄▄▄▄▇▄▇▇▄▄█▄▄▄█▇
```
With no argument, the planner compares six ways for a shop to start a newsletter.

## Call it
Build the library as above. Then add `require warmup v0.0.0` and `replace warmup => PATH/hosts/go` to your go.mod, where PATH is this folder. If you vendor your dependencies, run `go mod vendor` after each build of the library.

This program plays one day, in which a shop sends receipts all day long and a newsletter at nine o'clock.
```go
package main

import (
	"fmt"
	"log"

	"warmup"
)

func main() {
	report, err := warmup.Play(warmup.Plan{
		Minutes:       warmup.Day,
		SampleMinutes: warmup.Hour,
		Lifetimes:     [3]int{warmup.PasswordReset: 30, warmup.Receipt: warmup.Day, warmup.Newsletter: warmup.Day},
		Addresses: []warmup.Address{{
			Name:   "shop",
			Pacing: warmup.Pacing{StartingPace: 20, MaxPace: 200, PaceStep: 2, FirstBackoff: 2, MaxBackoff: 30},
		}},
		Providers: []warmup.Provider{{
			Name: "Bigbox", ColdHourlyLimit: 300, WarmHourlyLimit: 12_000, FullTrust: 200_000,
			ComplaintCost: 300, ComplaintDelay: 6 * warmup.Hour,
		}},
		Campaigns: []warmup.Campaign{
			{Kind: warmup.Receipt, Address: "shop", Minutes: warmup.Day, Recipients: map[string]int{"Bigbox": 2000}},
			{Kind: warmup.Newsletter, Address: "shop", Start: 9 * warmup.Hour, Minutes: 1,
				ComplaintRate: 0.001, Recipients: map[string]int{"Bigbox": 5000}},
		},
	})
	if err != nil {
		log.Fatal(err)
	}
	for _, holdup := range report.Holdups {
		fmt.Printf("Newsletters delay mail to %s from minute %d.\n", holdup.Provider, holdup.FirstMinute)
	}
	if delay := report.Outcomes[warmup.Receipt].Delay; delay != nil {
		fmt.Printf("Receipts wait for up to %d minutes.\n", delay.Longest)
	}
}
```
It prints:
```text
Newsletters delay mail to Bigbox from minute 552.
Receipts wait for up to 60 minutes.
```
hosts/go/plan.go and hosts/go/report.go describe every field. A bad plan gives an error that wraps `ErrInvalidPlan` and names the fault.

## How mail is played
A plan begins at midnight, and its times are minutes from then. These are the words for its parts.
- A **campaign** is mail of one kind from one address, which is queued evenly over some minutes.
- A **route** is the mail from one address to one provider. It has a queue for each kind.
- A **batch** is one campaign's mail from one minute on a route, or the part of it that's offered.
- A provider **takes** a message when it delivers or bounces it. What it doesn't take, it **defers**, and that keeps its place and its age in the queue.
- A route's **pace** is how many messages it may offer in a minute, and a **backoff** is its silence after a deferral. Each route has its own, so an address with three providers can send three times its max pace.
- An address's **warm-up** limits how many newsletters each provider may take from it on each day.

### What happens in a minute
1. **Each provider updates its opinion.** It keeps a hidden score for each address. A delivery earns a point, and a bounce costs points at once. A complaint costs points after a delay, and can cost the other addresses too. Some of the score fades each midnight, and a fraction of a point is carried to the next.
2. **Mail that's due is queued,** and mail that has waited for its whole lifetime expires.
3. **The sender offers batches.** Password resets go first, then receipts and then newsletters, each oldest first. Every route keeps within its pace and its warm-up.
4. **The provider takes what its limits allow in this clock hour,** and defers the rest. An address's limit rises in a straight line with its score, from the cold limit to the warm one. All the addresses together also share the warm limit.
5. **Some of that mail bounces or draws a complaint.** A route keeps two running totals for each kind. A message that's taken adds its campaign's bounce rate to the first, and bounces if that reaches the next whole number. One that's delivered adds its complaint rate to the second, and draws a complaint in the same way.
6. **The sender reacts to each reply.** A deferral halves the route's pace and starts a backoff. A minute that used the whole pace with no deferral raises it.

### Holdups
Although urgent mail goes first, newsletters can still delay it. They use up the hour's limit, set off backoffs and draw complaints. To tell those delays from the ones that urgent mail would have had anyway, every plan is also played without its newsletters, which is the **control run**.

An urgent message is held up if it's still waiting at the end of a minute, when the control run's provider had already taken it. The report has a **holdup** for each route and kind where that happens, and the earliest is when newsletters begin to delay urgent mail.

### Ramps
To have an address find each provider's limit by itself, give it a **ramp**. Each of its routes then keeps an **allowance**, which is how many of its newsletters may be taken in a clock hour. It starts at the ramp's number for that provider, or else at the general one. A ramp never limits or counts urgent mail, and the pace and the warm-up still apply.
```go
Ramp: &warmup.Ramp{
	StartingAllowance: 1000, ProviderStarts: map[string]int{"Bigbox": 250},
	Lowest: 50, Highest: 5000, Growth: 0.1, Cut: 0.5, BounceLimit: 0.05, RestDays: 3,
},
```
The allowance steps back when mail is deferred in an hour in which the route has offered a newsletter, and the route then offers no more of them in that hour. It also steps back at midnight if too many of the day's newsletters bounced. Otherwise it grows at midnight, if some hour used all of it and it isn't resting after a step back. NOTES.md has the exact rules.

A route's `Steps` in the report give the minute, the new allowance and the reason for each change. The planner's `ramp` strategy delivers 1,238,494 newsletters and loses 6 resets, and also prints:
```text
  Bigbox ends at 5000 newsletters an hour, and never fell.
  Coldmail ends at 702 newsletters an hour, and fell 3 times.
  Tinypost ends at 2042 newsletters an hour, and fell twice.
```

### Cutoffs
If a newsletter goes stale, give its campaign a **cutoff**, which is a minute of the plan. Whatever no provider has taken by the start of that minute expires, wherever it stands in its queue, and even if it hasn't been queued yet.
```go
saleEnds := 18 * warmup.Hour
plan.Campaigns[1].Cutoff = &saleEnds
```

## What's proved
The library is written in Stet, whose compiler proves these three promises for every run that returns a report.
1. **Every message is counted exactly once,** as queued, delivered, bounced or expired, both in the report's totals and on its own route.
2. **Urgent mail that's ready goes ahead of newsletters to the same provider,** and no minute ends with any still ready. Mail is ready when it's queued, and its route is neither backing off nor out of pace. So one address's newsletters can still go while another's urgent mail waits.
3. **Pacing follows only replies.** A route's pace and backoff depend only on its settings, its replies and when they came. A hidden score can reach them only by changing a reply.

The rules below are proved too, with one gap. The rules on cutoffs and rates go by the campaign that a batch is marked with, and it's only tested that each campaign's mail gets its own mark.

**The queues**
- Unless a cutoff takes it first, mail is queued in the minute that the plan says, leaves oldest first, and expires just when its lifetime is up.
- No newsletter is offered, or still waits, in or after the minute of its cutoff. What hadn't been queued is counted as expired in that minute.
- A cutoff removes only its own campaign's mail. The rest keeps its order, its size and its age.

**The sender**
- Resets go before receipts. Within a kind, the oldest batch that may go is offered first, and a tie goes to the plan's first address.
- A route keeps within its pace, its warm-up and its allowance, and holds back nothing that they allow.
- After a deferral steps a ramp back, the route offers no more newsletters in that hour. A ramp never holds back urgent mail.
- A deferral never raises the pace, and silences the route for between the first backoff and the longest.
- An allowance starts where the plan says, stays within its bounds, and moves only by the ramp's rules, from the clock and its route's replies.

**The providers**
- A provider takes as much of each batch as its hourly limits allow, and no more.
- However the mail is cut into campaigns, a route's bounces are the sum of the bounce rates of the messages taken, rounded down for each kind. Its complaints, counting those on their way, follow from the messages delivered in the same way. A rate of 0 draws none.
- A complaint counts once, in the minute that its delay is up.
- A score starts where the plan says, stays between 0 and full trust, and moves only by deliveries, bounces, complaints and fading.
- A score's losses to fading are the sum of each midnight's share, rounded down. No midnight adds to a score, or takes a whole point more than its share.

**The report**
- It has one route for each provider and address, in the plan's order. Its counts, with newsletters and without, come from the right queues.
- Newsletters are blamed only for what they did. The control run has the same urgent mail and settings, and the holdups have just the minutes in which mail was held up, and the right peak.
- Each sample in a route's timeline has the pace and the complaints of its own minute. A ramp's steps are just its start and its changes, in order.
- The median, the percentiles and the longest delay are right for the delays that were recorded. In the outcomes with newsletters, the longest is shorter than the lifetime.

It's also proved that a play never loops forever, and the compiler checks that it reads nothing but its plan. It isn't proved that a play always returns a report. Overflow, indexes and preconditions that the compiler couldn't rule out are checked at run time, and one that failed would make `Play` return an error.

## What's only tested
**The rest of the report** is compared, on random plans, with a slow model that follows each message by itself. Beyond examples, that's the only check of:
- the order of an address's campaigns that tie
- that each campaign's mail is marked as its own, and so has its own rates and cutoff
- recording each message's delay, adding those up over the routes, and their mean
- the order of the holdups, and that none is listed twice
- when samples are taken, and their reputation, hourly limit, deferrals, counts and ages

Those plans are small, with a few hundred messages, three addresses and two providers at most. They last from a few busy hours to six weeks, but those with ramps or cutoffs last a week at most. Other tests on them check that a report survives cutting the campaigns into minutes, and that scores and complaints which change no reply don't change the sender.

**Checking a plan** is tested by examples of good and bad ones, with their errors. A random plan with a repeated entry or a misspelled name has to be refused, or else get the model's report.

**The Go package** is outside the proofs. Its tests check that each number crosses it unchanged, that goroutines playing one plan get the same report, and that a caller gets the same reports with and without vendoring.

**Time and memory** are tested against these bounds.
- The same mail takes at most 12 times as long from 2000 addresses as from 20.
- A cutoff in every minute makes a plan with a long queue take at most 5 times as long, and so does stretching small campaigns over weeks or a year.
- On Linux, dealing the same campaigns among up to 2000 addresses or providers takes at most 5 times the time and twice the memory.
- On Linux, a process that plays a plan again and again ends up holding at most one and a half times the first play's peak.

## Time and memory
Time grows with the routes times the minutes, with the campaigns, and with the batches. A campaign has up to one batch a minute for each provider that it lists, however many messages it has. It costs nothing at other addresses or providers, and next to nothing in the minutes between its batches.

Memory grows with the routes, the campaigns and the providers that each lists, the samples, the ramps' steps and the batches that are waiting. A batch that's cut off keeps its memory until the mail ahead of it has gone. `Play` can't be canceled, and has no limit on memory, so a plan that's sampled every minute for years can use up the machine's. It returns an error for that only if the system refuses an allocation.

| Plan | Seconds | GB |
|-|-:|-:|
| Ninety days of hourly campaigns from 4 addresses to 10 providers, sampled hourly | 1 | 0.1 |
| A year of them from 8 addresses to 20 providers | 11 | 1 |
| Four weeks of them from one address to 400 providers, sampled daily | 7 | 0.3 |
| The same to 800 providers | 14 | 0.6 |
| The same to 400, cut into a campaign for each provider, which makes 806,400 | 8 | 0.9 |
| 2000 campaigns of 100 messages to each of 10 providers, which each last a year | 0.6 | 0.02 |
| A hundred campaigns that each back up for four weeks at 10 providers | 2 | 2 |

You can play one plan after another with nothing to set. After that 1 GB year has been played 13 times, with each report dropped and collected, the process has peaked at 1 GB and holds 0.3.

**On Linux,** glibc would keep a play's memory for each thread. So `Play` gives it back with `malloc_trim`, unless the play took under 10 ms. Importing the package also sets `M_TRIM_THRESHOLD` to 1 MB and `M_MMAP_THRESHOLD` to 4 MB. Those two settings apply to all the C code in your process, and override any in the environment.

The settings have a small cost if you play short plans over and over, since each play has to ask the system for some of its memory again. The smallest plans don't notice, but one that needs a few megabytes can take a few milliseconds longer, which may be twice as long. Ten days of one route, sampled every minute, take about 4 ms with the settings and 2.5 ms without.

**On macOS, Windows, the BSDs and Linux with musl,** `Play` frees its memory, but it's up to the C library when the system gets it back. That hasn't been measured. If your process grows there, play your plans from one goroutine that has called `runtime.LockOSThread`, so that each can reuse the last one's memory, or play each in a process of its own.

## Changing it
Start at `play` in warmup.stet. The sender is in sender/ and the running provider is in receiver/, and they meet only in link.stet. The tests of whole plans and the slow model are in tests/, and the Go package is in hosts/go/. NOTES.md lists the rules that a change has to keep. These commands run every proof and test.
```sh
stet prove --thorough
stet test --thorough --scripts
```

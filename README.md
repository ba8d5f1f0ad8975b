# warmup
A library for Go that plays an outgoing mail queue, minute by minute, against invented mailbox providers whose trust rises and falls. You give it campaigns, sending addresses and made-up provider behavior. It returns queue ages, reputation and each kind of message's delay, and says when newsletters began to delay receipts and password resets. It sends no mail and uses no randomness.

## Try it
Build the library, and run the sample planner. You need Go 1.23 or later, and a C compiler for cgo.
```sh
stet release warmup.stet --lib c -o hosts/go/lib
cd hosts/go
go run ./cmd/planner gentle
```
With no argument, it compares six ways for a shop to start a newsletter. Here's part of what it prints, with a bar for each half day:
```text
gentle: 500 to each provider, and 15% more every day
Newsletters begin to delay receipts to Coldmail on day 12 at 09:12.

                   delivered  bounced  expired  queued  p95 wait  longest  if no newsletters
  password resets      27876        0      124       0     0 min   29 min              0 min
         receipts     139720      280        0       0     0 min   61 min              0 min
      newsletters     444219     4485  1231296       0   321 min  622 min                  -

  Coldmail  shop@example.com  trust        ▂▂▂▂▂▂▂▂▂▃▃▃▃▃▃▃▃▃▃▃▃▃▃▃▃▃▃▃▃▃▃▃▃▃▃▃▃▃▃▃▃▃▃▃▃▃▃▃▃▃▃▃▃▃▃▃
                              urgent wait  ······················▇·▇·▄·█·▇·█·▇·▄·█▇▄▄▄▄▇▄▇▇▄▄█▄▄▄█▇
```

The last of them, `ramp`, lets each provider's replies set its hourly allowance. It delivers 1,238,494 newsletters and loses 6 resets, and also prints:
```text
  Bigbox ends at 5000 newsletters an hour, and never fell.
  Coldmail ends at 702 newsletters an hour, and fell 3 times.
  Tinypost ends at 2042 newsletters an hour, and fell twice.
```

## Call it
Add `require warmup v0.0.0` and `replace warmup => PATH/hosts/go` to your go.mod, and import `warmup`. If you vendor your dependencies, run `go mod vendor` after each build of the library.
```go
report, err := warmup.Play(warmup.Plan{
	Minutes:       warmup.Day,
	SampleMinutes: warmup.Hour,
	Lifetimes:     [3]int{warmup.PasswordReset: 30, warmup.Receipt: warmup.Day, warmup.Newsletter: warmup.Day},
	Addresses: []warmup.Address{{
		Name:   "shop",
		Pacing: warmup.Pacing{StartingPace: 20, MaxPace: 200, PaceStep: 2, FirstBackoff: 2, MaxBackoff: 30},
	}},
	Providers: []warmup.Provider{{
		Name: "Bigbox", ColdHourlyLimit: 300, WarmHourlyLimit: 12_000, FullTrust: 200_000,
		ComplaintCost: 300, ComplaintDelay: 6 * warmup.Hour,
	}},
	Campaigns: []warmup.Campaign{
		{Kind: warmup.Receipt, Address: "shop", Minutes: warmup.Day, Recipients: map[string]int{"Bigbox": 2000}},
		{Kind: warmup.Newsletter, Address: "shop", Start: 9 * warmup.Hour, Minutes: 1,
			ComplaintRate: 0.001, Recipients: map[string]int{"Bigbox": 5000}},
	},
})
if err != nil {
	log.Fatal(err)
}
for _, holdup := range report.Holdups {
	fmt.Printf("Newsletters delay mail to %s from minute %d.\n", holdup.Provider, holdup.FirstMinute)
}
if delay := report.Outcomes[warmup.Receipt].Delay; delay != nil {
	fmt.Printf("Receipts wait for up to %d minutes.\n", delay.Longest)
}
```
```text
Newsletters delay mail to Bigbox from minute 552.
Receipts wait for up to 60 minutes.
```
To have an address find each provider's limit by itself, give it a ramp. Each of its routes then has `Steps` in the report, with the minute, the new allowance and the reason for each.
```go
Ramp: &warmup.Ramp{
	StartingAllowance: 1000, ProviderStarts: map[string]int{"Bigbox": 250}, // Newsletters an hour.
	Lowest: 50, Highest: 5000, Growth: 0.1, Cut: 0.5, BounceLimit: 0.05, RestDays: 3,
},
```
If a newsletter goes stale, give its campaign a cutoff, which is a minute of the plan. Whatever hasn't been taken by the start of that minute expires, even if it hasn't been queued yet.
```go
saleEnds := 18 * warmup.Hour
plan.Campaigns[1].Cutoff = &saleEnds
```
hosts/go/plan.go and report.go describe every field. A bad plan gives an error that wraps `ErrInvalidPlan` and names the fault.

## Time and memory
Time grows with the routes times the minutes, with the campaigns, and with the batches, of which a campaign has up to one a minute for each provider that it lists, however many messages it has. A campaign costs nothing at other addresses or providers, and next to nothing in the minutes between its batches.

Memory grows with the routes, the campaigns and the providers that each lists, the samples, the ramps' steps and the batches that are waiting. One that's cut off keeps its memory until the mail ahead of it has gone. `Play` has no limit on memory, and can't be canceled.

| Plan | Seconds | GB |
|-|-:|-:|
| Ninety days of hourly campaigns from 4 addresses to 10 providers, sampled hourly | 1 | 0.1 |
| A year of them from 8 addresses to 20 providers | 11 | 1 |
| Four weeks of them from one address to 400 providers, sampled daily | 7 | 0.3 |
| The same to 800 providers | 14 | 0.6 |
| The same to 400, cut into a campaign for each provider, which makes 806,400 | 8 | 0.9 |
| 2000 campaigns of 100 messages to each of 10 providers, which each last a year | 0.6 | 0.02 |
| A hundred campaigns that each back up for four weeks at 10 providers | 2 | 2 |

You can play one plan after another with nothing to set. After that 1 GB year has been played 13 times, with each report dropped and collected, the process has peaked at 1 GB and holds 0.3.
- **On Linux with glibc,** which would otherwise keep a play's memory for each thread, `Play` gives it back with `malloc_trim`, unless the play took under 10 ms. Importing the package also sets `M_TRIM_THRESHOLD` to 1 MB and `M_MMAP_THRESHOLD` to 4 MB. That applies to all the C code in your process, and overrides those settings in the environment.
- **On macOS, Windows, the BSDs and Linux with musl,** `Play` frees its memory, but it's up to the C library when the system gets it back. That hasn't been measured. If your process grows there, play your plans from one goroutine that has called `runtime.LockOSThread`, so that each can reuse the last one's memory, or play each in a process of its own.

## What happens in a minute
1. **Each provider updates its opinion.** It keeps a hidden score for each address. A delivery earns a point, a bounce costs points at once, and a complaint costs them after a delay. Some of the score fades each midnight, and a fraction of a point is carried to the next.
2. **Mail that's due is queued,** and mail that has waited for its whole lifetime expires. So does all that's left of a campaign whose cutoff has come, wherever it stands in the queue. At midnight, a route with a ramp judges the day that has ended. Its allowance steps back if too many newsletters bounced. Otherwise it grows if some hour used all of it, unless it stepped back that day or is still resting.
3. **The sender offers batches:** password resets, then receipts, then newsletters, each oldest first. An address keeps within its pace, and its newsletters within the day's warm-up limit and the hour's allowance, if it has a ramp.
4. **The provider takes what its hourly limit allows,** and defers the rest. That limit rises in a straight line with the score, from the cold limit to the warm one. Each message adds its campaign's rates to running totals for its route and kind, and bounces or draws a complaint when one of them reaches the next whole number.
5. **The sender reacts to each reply.** A deferral halves the address's pace and silences it for a while. A minute that used the whole pace with no deferral raises it. If a route with a ramp has offered a newsletter in this clock hour, a deferral also steps its allowance back, and stops its newsletters for the rest of the hour. NOTES.md has a ramp's exact rules.

So although urgent mail goes first, newsletters can still delay it. They use up the hour's limit, set off backoffs and draw complaints. To tell those delays from the ones that urgent mail would have had anyway, every plan is also played without its newsletters.

## What's proved
These hold for every run that returns a report. A *route* is the mail from one address to one provider, and has a queue for each kind. A *batch* is one campaign's mail from one minute on a route, or the part of it that's offered.

The rules on cutoffs and rates share a gap. They go by the rates and the cutoff that the plan gives the campaign that a batch is marked with. That a campaign's mail gets its own mark, when the plan is sorted out by route, is only tested.

- **Every message is counted once.** For each kind, the queued, delivered, bounced and expired messages add up to the number in the plan, both in the report's outcomes and in each route's. There's one route for each provider and address, in the plan's order. Each of the four counts, with newsletters and without, is added up from the right queues, and the queued messages are exactly those still waiting.
- **Urgent mail goes first.** A provider is offered a newsletter only when no address has a reset or a receipt ready for it, and a receipt only when none has a reset ready. No minute ends with urgent mail still ready. Ready means that it's queued, and its address is neither backing off nor out of pace. So one address's newsletters can still go while another's urgent mail waits.
- **No mail is passed over.** Within a kind, a provider is offered the oldest batch that may go, and a tie goes to the address that's first in the plan. No minute ends with a newsletter that the pace, the warm-up and the ramp would have let go, and a batch is as large as they allow.
- **Pacing follows only replies.** All through a run, a route's pace and backoff depend only on its address's pacing in the plan, the provider's replies on that route, and when they came. That includes the pace that it starts at, and the pace in each sample of the report. So a score can reach them only by changing a reply.
- **Each route keeps to its pace.** No batch is larger than what's left of the minute's pace, and a route's batches in one minute add up to no more than the max pace. A deferral never raises the pace, and silences that route for at least the first backoff and at most the longest. An address is paced separately for each provider, so with three providers it can send three times its max pace.
- **The sender keeps to its warm-up.** On each route and each day, the newsletters that are delivered or bounced add up to no more than the plan's limit for that day.
- **A route keeps to its allowance.** With a ramp, no batch of newsletters is larger than the allowance less the newsletters taken in that clock hour, and none is offered later in an hour in which a deferral stepped the route back. So in one clock hour, no more of a route's newsletters are taken than the highest allowance, and at most one batch of them is deferred. A ramp never holds back urgent mail.
- **An allowance follows only the settings, the clock and its route's replies.** It starts where the plan says for that provider, moves by the ramp's rules and in no other way, and stays between the lowest and the highest. So a score or a complaint can reach it only by changing a reply. A route's steps in the report are just that start and those changes, in order, with their minutes and reasons, and a route with no ramp has none.
- **Mail expires on time.** Unless a cutoff takes it first, it's queued in the minute that the plan says, leaves each queue oldest first, and expires when its lifetime is up and not before. Nothing is offered after that, and the longest delay in the report's outcomes, and in each route's, is shorter than the lifetime.
- **No newsletter is offered in or after the minute of its campaign's cutoff.** None is still waiting then, and the mail that the campaign hadn't queued is counted as expired in that minute.
- **A cutoff removes only its own campaign's mail.** Each minute takes out of a queue just the batches whose own campaign's cutoff has come or whose lifetime is up, and what the provider takes from the front. The rest keep their order, their size and their age.
- **A provider keeps to its hourly limits.** It takes as much of each batch as fits, that hour, under both the address's limit at its present score and the warm limit, and no more. No clock hour's mail from all the addresses adds up to more than the warm limit.
- **Bounces and complaints follow the rates, however the mail is cut up.** Each route's count of bounces of each kind is the sum of the bounce rates of the messages that the provider took, rounded down. A route's complaints, counting those still on their way, are the sum of the complaint rates of its delivered messages, rounded down for each kind. A batch with a rate of 0 draws none.
- **A complaint counts once, when its delay is up.** In every minute, and in each sample of the report, the complaints that have come in are just those drawn by mail that was delivered at least the provider's delay ago. Each costs its own address and the others once, in the minute that it comes in. Apart from that, a score starts where the plan says, and moves only by its deliveries, its bounces and each midnight's fade, between 0 and full trust.
- **A score fades by what the plan says.** Its losses to fading, over the whole run, are the sum of each midnight's score times the daily fade, rounded down. No midnight adds to a score, or takes a whole point more than its own share.
- **Newsletters are blamed only for what they did.** The run without them has the same urgent mail in the same minutes, and the same settings. An urgent message is held up if it's still waiting at the end of a minute, when that run's provider had already taken it. The report has a holdup for just the routes and kinds where that happens, with just those minutes, and the most messages that were held up at once.

It's also proved that `play` never loops forever, and that the median, percentiles and longest delay are right for the delays that were recorded. The compiler checks that it reads no clock, random numbers or anything else outside its plan.

## What's only tested
The proofs stop at the Stet library's report. Plain tests cover the Go package, including that each number crosses it unchanged, and that goroutines playing one plan get the same report. They also cover that good plans are accepted, that bad ones (bad ramps and cutoffs among them) are refused with the right errors, and that a caller gets the same reports with and without vendoring.

Time and memory are only tested too:
- The same mail takes at most 12 times as long from 2000 addresses as from 20.
- A cutoff in every minute makes a plan with a long queue take at most 5 times as long, and so does stretching small campaigns over weeks or a year.
- On Linux, dealing the same campaigns among up to 2000 addresses or providers takes at most 5 times the time and twice the memory. A process that plays a plan again and again ends up holding at most one and a half times the first play's peak.

The rest of the report is compared, on random plans, with a slow model that follows each message by itself (tests/). Some of those plans last a few busy hours. Others last up to six weeks, with complaint delays, lifetimes and backoffs of days, and a warm-up limit for each day. Ramps and cutoffs are tried on the busy ones, and on plans of up to a week with a newsletter each day. They have a few hundred messages, three addresses and two providers at most. That comparison is the only check, beyond examples, of:
- the order of an address's campaigns that tie
- that each campaign's mail is marked as its own, and so has its own rates and cutoff
- recording each message's delay, adding those up over the routes, and their mean
- the order of the holdups, and that none is listed twice
- when samples are taken, and their reputation, hourly limit, deferrals, counts and ages

A random plan with a repeated entry or a misspelled name is either refused or gets the model's report. Random plans also give the same report when their campaigns are cut into one for each minute. And the sender's side of the report stays the same when the hidden scores change in ways that change no reply, and so do a ramp's steps when the complaints do.

## What's checked at run time
Overflow, indexes and preconditions that the compiler couldn't rule out are checked at run time, and would make `Play` return an error. It isn't proved that they always pass.

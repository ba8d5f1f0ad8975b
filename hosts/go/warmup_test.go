package warmup

import (
	"math"
	"sync"
	"testing"
)

func TestEveryMessageIsCounted(t *testing.T) {
	report := mustPlay(t, crowdedPlan())
	expectEqual(t, report.Outcomes[PasswordReset].Tally, Tally{Expired: 3})
	expectEqual(t, report.Outcomes[Receipt].Tally, Tally{Delivered: 20})
	expectEqual(t, report.Outcomes[Newsletter].Tally, Tally{Queued: 320, Delivered: 162, Bounced: 18})

	route := report.Routes[0]
	expectEqual(t, route.Address+" to "+route.Provider, "mail to inbox")
	expectEqual(t, route.Outcomes, report.Outcomes)
}

func TestDelayCoversWhatWasDelivered(t *testing.T) {
	expectEqual(t, mustPlay(t, crowdedPlan()).Outcomes[PasswordReset].Delay, nil)

	// At one a minute, the messages wait from 0 to 99 minutes.
	plan := crowdedPlan()
	plan.Addresses[0].Pacing.StartingPace = 1
	plan.Campaigns = plan.Campaigns[2:]
	plan.Campaigns[0].Recipients["inbox"] = 100
	want := &Delay{Mean: 49.5, Median: 49, P95: 94, P99: 98, Longest: 99}
	expectEqual(t, mustPlay(t, plan).Outcomes[Receipt].Delay, want)
}

func TestTimeline(t *testing.T) {
	plan := crowdedPlan()
	plan.Campaigns[0].ComplaintRate = 0.1
	plan.Providers[0].StartingScores = map[string]int{"mail": 500}
	plan.Providers[0].BounceCost = 2
	plan.Providers[0].ComplaintCost = 30

	// The score is 500, plus 90 deliveries, less 10 bounces at 2 and 9 complaints at 30.
	expectEqual(t, mustPlay(t, plan).Routes[0].Timeline[0], Sample{
		Minute: 60, Reputation: 0.3, HourlyLimit: 100, Complaints: 9, Pace: 25, Deferrals: 12,
		Queues: [3]QueueSample{
			PasswordReset: {Tally: Tally{Expired: 3}, PeakAge: 15},
			Receipt:       {Tally: Tally{Queued: 20}, OldestAge: 50, PeakAge: 50},
			Newsletter:    {Tally: Tally{Queued: 400, Delivered: 90, Bounced: 10}, OldestAge: 60, PeakAge: 60},
		},
	})
}

func TestHoldups(t *testing.T) {
	report := mustPlay(t, crowdedPlan())
	expectEqual(t, report.Holdups, []Holdup{
		{Provider: "inbox", Address: "mail", Kind: PasswordReset, FirstMinute: 10, LastMinute: 24, Minutes: 15, PeakMessages: 3},
		{Provider: "inbox", Address: "mail", Kind: Receipt, FirstMinute: 10, LastMinute: 61, Minutes: 52, PeakMessages: 20},
	})
	expectEqual(t, report.WithoutNewsletters[PasswordReset], Outcome{Tally{Delivered: 3}, &Delay{}})
	expectEqual(t, report.Routes[0].WithoutNewsletters, report.WithoutNewsletters)
}

func TestSharedComplaintsAndFading(t *testing.T) {
	plan := crowdedPlan()
	plan.Minutes = Day + 1
	plan.Addresses[0].DailyNewsletters = []int{100, 0}
	plan.Addresses = append(plan.Addresses, Address{Name: "idle", Pacing: plan.Addresses[0].Pacing})
	plan.Campaigns[0].ComplaintRate = 0.1
	plan.Providers[0].StartingScores = map[string]int{"idle": 890}
	plan.Providers[0].SharedComplaintCost = 10
	plan.Providers[0].DailyFade = 0.25

	timeline := mustPlay(t, plan).Routes[1].Timeline
	expectEqual(t, timeline[23].Reputation, 0.8)
	expectEqual(t, timeline[24].Reputation, 0.6)
}

func TestEmptyPlan(t *testing.T) {
	report := mustPlay(t, Plan{Minutes: 1, SampleMinutes: 1, Lifetimes: [3]int{1, 1, 1}})
	expectEqual(t, report, &Report{Holdups: []Holdup{}, Routes: []Route{}})
}

func TestInvalidPlansAreRefusedByName(t *testing.T) {
	for want, spoil := range map[string]func(*Plan){
		"the plan has 0 in Minutes, which isn't from 1 to 2147483647": func(plan *Plan) {
			*plan = Plan{}
		},
		"campaign 'sale' has 2147483648 in Recipients, which isn't from 0 to 2147483647": func(plan *Plan) {
			plan.Campaigns[0].Recipients["inbox"] = math.MaxInt32 + 1
		},
		"campaign 'sale' has 256 in Kind, which isn't from 0 to 2": func(plan *Plan) {
			plan.Campaigns[0].Kind = 256
		},
		"provider 'inbox' has NaN in DailyFade, which isn't from 0 to 1": func(plan *Plan) {
			plan.Providers[0].DailyFade = math.NaN()
		},
		`campaign 'sale' has the name "\xff", which isn't UTF-8`: func(plan *Plan) {
			plan.Campaigns[0].Address = "\xff"
		},
		"campaign 'orders' goes to unknown provider 'post'": func(plan *Plan) {
			plan.Campaigns[2].Recipients["post"] = 1
		},
	} {
		plan := crowdedPlan()
		spoil(&plan)
		expectRefused(t, plan, want)
	}
}

func TestGoroutinesGetTheSameReport(t *testing.T) {
	plan := crowdedPlan()
	want := mustPlay(t, plan)

	var group sync.WaitGroup
	for range 8 {
		group.Add(1)
		go func() {
			defer group.Done()
			for range 50 {
				got, err := Play(plan)
				expectEqual(t, err, nil)
				expectEqual(t, got, want)
			}
		}()
	}
	group.Wait()
}

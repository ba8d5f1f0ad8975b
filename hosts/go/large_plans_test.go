package warmup

// Plans with a great deal of mail, or with the largest numbers, still count every message.

import (
	"math"
	"testing"
)

func expectAllCounted(t *testing.T, report *Report, eachKind int) {
	t.Helper()
	for _, outcome := range report.Outcomes {
		expectEqual(t, outcome.Queued+outcome.Delivered+outcome.Bounced+outcome.Expired, eachKind)
	}
}

func TestALargePlan(t *testing.T) {
	expectAllCounted(t, mustPlay(t, largePlan(90, 4, 10)), 90*24*10*10_000)
}

func TestALargePlanWithRamps(t *testing.T) {
	plan := largePlan(90, 4, 10)
	for n := range plan.Addresses {
		plan.Addresses[n].Ramp = &Ramp{
			StartingAllowance: 100, Lowest: 10, Highest: 20_000, Growth: 0.5, Cut: 0.25, BounceLimit: 0.02,
		}
	}
	expectAllCounted(t, mustPlay(t, plan), 90*24*10*10_000)
}

// Every other newsletter goes stale, some while they're being queued and some up to two days later.
func TestALargePlanWithCutoffs(t *testing.T) {
	plan := largePlan(90, 4, 10)
	for n := int(Newsletter); n < len(plan.Campaigns); n += 6 {
		plan.Campaigns[n].Cutoff = minute(plan.Campaigns[n].Start + 1 + n%(2*Day))
	}
	expectAllCounted(t, mustPlay(t, plan), 90*24*10*10_000)
}

func TestTheLargestNumbersDoNotOverflow(t *testing.T) {
	const most = math.MaxInt32
	for _, rates := range [][2]float64{{0, 0}, {1, 0}, {0, 1}, {0.5, 0.5}} {
		plan := Plan{
			Minutes: 2 * Day, SampleMinutes: most, Lifetimes: [3]int{most, most, most},
			Addresses: []Address{{Name: "a", Pacing: Pacing{most, most, most, 1, most}, DailyNewsletters: []int{most}}},
			Providers: []Provider{{
				Name: "p", WarmHourlyLimit: most, FullTrust: most, StartingScores: map[string]int{"a": most},
				BounceCost: most, ComplaintCost: most, SharedComplaintCost: most, ComplaintDelay: 1,
			}},
		}
		for n := range 30 {
			plan.Campaigns = append(plan.Campaigns, Campaign{
				Kind: Kind(n % 3), Address: "a", Minutes: 1 + n, BounceRate: rates[0], ComplaintRate: rates[1],
				Recipients: map[string]int{"p": most},
			})
		}
		expectAllCounted(t, mustPlay(t, plan), 10*most)

		plan.Addresses[0].Ramp = &Ramp{
			StartingAllowance: most, Lowest: 1, Highest: most, Growth: 1, BounceLimit: 0.5, RestDays: most,
		}
		expectAllCounted(t, mustPlay(t, plan), 10*most)

		for _, cutoff := range []int{5, most} {
			for n := int(Newsletter); n < len(plan.Campaigns); n += 3 {
				plan.Campaigns[n].Cutoff = minute(cutoff)
			}
			expectAllCounted(t, mustPlay(t, plan), 10*most)
		}
	}
}

func BenchmarkAYear(b *testing.B) {
	plan := largePlan(365, 8, 20)
	for range b.N {
		if _, err := Play(plan); err != nil {
			b.Fatal(err)
		}
	}
}

package warmup

import (
	"errors"
	"math"
	"testing"
)

func newsletter(address string, start int, recipients map[string]int) Campaign {
	return Campaign{Kind: Newsletter, Address: address, Start: start, Minutes: 1, Recipients: recipients}
}

// The first address has a ramp and the second has none. The second provider takes 5 an hour.
func rampedPlan() Plan {
	pacing := Pacing{StartingPace: 1000, MaxPace: 1000, FirstBackoff: 2, MaxBackoff: 30}
	ramp := &Ramp{
		StartingAllowance: 100, ProviderStarts: map[string]int{"post": 12}, Lowest: 10, Highest: 200,
		Growth: 0.25, Cut: 0.5, BounceLimit: 0.05, RestDays: 1,
	}
	return Plan{
		Minutes: 2 * Day, SampleMinutes: Hour, Lifetimes: [3]int{30, Day, Day},
		Addresses: []Address{{Name: "mail", Pacing: pacing, Ramp: ramp}, {Name: "shop", Pacing: pacing}},
		Providers: []Provider{
			{Name: "inbox", ColdHourlyLimit: 1000, WarmHourlyLimit: 1000, FullTrust: 1000, ComplaintDelay: 1},
			{Name: "post", ColdHourlyLimit: 5, WarmHourlyLimit: 5, FullTrust: 1000, ComplaintDelay: 1},
		},
		Campaigns: []Campaign{
			newsletter("mail", 0, map[string]int{"inbox": 100, "post": 12}),
			newsletter("shop", 0, map[string]int{"inbox": 300}),
		},
	}
}

func TestEachRouteHasItsOwnSteps(t *testing.T) {
	var steps [][]Step
	for _, route := range mustPlay(t, rampedPlan()).Routes {
		steps = append(steps, route.Steps)
	}
	expectEqual(t, steps, [][]Step{{{0, 100, Start}, {Day, 125, Growth}}, {}, {{0, 12, Start}, {0, 10, Deferral}}, {}})
}

func TestBouncesOverTheLimitStepBack(t *testing.T) {
	plan := rampedPlan()
	plan.Campaigns[0].BounceRate = 0.06
	expectEqual(t, mustPlay(t, plan).Routes[0].Steps, []Step{{0, 100, Start}, {Day, 50, Bounces}})
}

func TestInvalidRampsAreRefusedByAddress(t *testing.T) {
	for want, spoil := range map[string]func(*Ramp){
		"has 0 in Lowest, which isn't from 1 to 2147483647":          func(ramp *Ramp) { ramp.Lowest = 0 },
		"starts its ramp outside its lowest and highest":             func(ramp *Ramp) { ramp.StartingAllowance = 201 },
		"starts its ramp for 'inbox' outside its lowest and highest": func(ramp *Ramp) { ramp.ProviderStarts["inbox"] = 9 },
		"starts its ramp for unknown provider 'outbox'":              func(ramp *Ramp) { ramp.ProviderStarts["outbox"] = 50 },
		"has 1.5 in Cut, which isn't from 0 to 1":                    func(ramp *Ramp) { ramp.Cut = 1.5 },
		"has -1 in RestDays, which isn't from 0 to 2147483647":       func(ramp *Ramp) { ramp.RestDays = -1 },
		"has -0.1 in Growth, which isn't from 0 to 1":                func(ramp *Ramp) { ramp.Growth = -0.1 },
		"has NaN in BounceLimit, which isn't from 0 to 1":            func(ramp *Ramp) { ramp.BounceLimit = math.NaN() },
	} {
		plan := rampedPlan()
		spoil(plan.Addresses[0].Ramp)
		if _, err := Play(plan); !errors.Is(err, ErrInvalidPlan) || err.Error() != "invalid plan: address 'mail' "+want {
			t.Errorf("got %v, want %s", err, want)
		}
	}
}

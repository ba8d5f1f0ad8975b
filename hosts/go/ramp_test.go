package warmup

import (
	"math"
	"testing"
)

func TestEachRouteHasItsOwnSteps(t *testing.T) {
	var steps [][]Step
	for _, route := range mustPlay(t, rampedPlan()).Routes {
		steps = append(steps, route.Steps)
	}
	expectEqual(t, steps, [][]Step{{{0, 100, Start}, {Day, 125, Growth}}, {}, {{0, 12, Start}, {0, 10, Deferral}}, {}})
}

func TestBouncesOverTheLimitStepBack(t *testing.T) {
	plan := rampedPlan()
	plan.Campaigns[0].BounceRate = 0.06
	expectEqual(t, mustPlay(t, plan).Routes[0].Steps, []Step{{0, 100, Start}, {Day, 50, Bounces}})
}

func TestInvalidRampsAreRefusedByAddress(t *testing.T) {
	for want, spoil := range map[string]func(*Ramp){
		"has 0 in Lowest, which isn't from 1 to 2147483647":          func(ramp *Ramp) { ramp.Lowest = 0 },
		"starts its ramp outside its lowest and highest":             func(ramp *Ramp) { ramp.StartingAllowance = 201 },
		"starts its ramp for 'inbox' outside its lowest and highest": func(ramp *Ramp) { ramp.ProviderStarts["inbox"] = 9 },
		"starts its ramp for unknown provider 'outbox'":              func(ramp *Ramp) { ramp.ProviderStarts["outbox"] = 50 },
		"has 1.5 in Cut, which isn't from 0 to 1":                    func(ramp *Ramp) { ramp.Cut = 1.5 },
		"has -1 in RestDays, which isn't from 0 to 2147483647":       func(ramp *Ramp) { ramp.RestDays = -1 },
		"has -0.1 in Growth, which isn't from 0 to 1":                func(ramp *Ramp) { ramp.Growth = -0.1 },
		"has NaN in BounceLimit, which isn't from 0 to 1":            func(ramp *Ramp) { ramp.BounceLimit = math.NaN() },
	} {
		plan := rampedPlan()
		spoil(plan.Addresses[0].Ramp)
		expectRefused(t, plan, "address 'mail' "+want)
	}
}

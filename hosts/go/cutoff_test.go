package warmup

import (
	"math"
	"testing"
)

// It has 350 newsletters at minute 0, and a ramp that sends 100 an hour.
func salePlan() Plan {
	plan := rampedPlan()
	plan.Minutes = Day
	plan.Campaigns = []Campaign{newsletter("mail", 0, map[string]int{"inbox": 350})}
	plan.Campaigns[0].Name = "sale"
	return plan
}

func TestACutoffExpiresWhatIsLeft(t *testing.T) {
	plan := salePlan()
	expectEqual(t, mustPlay(t, plan).Outcomes[Newsletter].Tally, Tally{Delivered: 350})

	for cutoff, want := range map[int]Tally{
		120:           {Delivered: 200, Expired: 150},
		121:           {Delivered: 300, Expired: 50},
		math.MaxInt32: {Delivered: 350},
	} {
		plan.Campaigns[0].Cutoff = minute(cutoff)
		expectEqual(t, mustPlay(t, plan).Outcomes[Newsletter].Tally, want)
	}
}

func TestInvalidCutoffsAreRefusedByCampaign(t *testing.T) {
	for _, each := range []struct {
		kind          Kind
		start, cutoff int
		want          string
	}{
		{Receipt, 0, 100, "has a cutoff, but isn't a newsletter"},
		{PasswordReset, 0, 100, "has a cutoff, but isn't a newsletter"},
		{Newsletter, 10, 10, "has a cutoff that isn't later than its start"},
		{Newsletter, 0, 0, "has a cutoff that isn't later than its start"},
		{Newsletter, 0, -1, "has -1 in Cutoff, which isn't from 0 to 2147483647"},
		{Newsletter, 0, math.MaxInt32 + 1, "has 2147483648 in Cutoff, which isn't from 0 to 2147483647"},
	} {
		plan := salePlan()
		sale := &plan.Campaigns[0]
		sale.Kind, sale.Start, sale.Cutoff = each.kind, each.start, minute(each.cutoff)
		expectRefused(t, plan, "campaign 'sale' "+each.want)
	}
}

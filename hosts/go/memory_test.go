//go:build linux

package warmup

// How much memory a play takes, and how much is still held after it. Work on the wrong routes would
// cost both memory and time, so the first two tests bound both.

import (
	"fmt"
	"math/rand"
	"testing"
)

func expectLittleMoreCost(t *testing.T, few, many Plan) {
	t.Helper()
	fewCost, manyCost := costOf(t, trial{Plan: few}), costOf(t, trial{Plan: many})
	t.Logf("few took %v, and many took %v", fewCost, manyCost)
	if manyCost.Time > 5*fewCost.Time || manyCost.PeakKB > 2*fewCost.PeakKB {
		t.Error("that's over five times the time, or twice the memory")
	}
}

func TestACampaignCostsNothingAtOtherProviders(t *testing.T) {
	receiptsTo := func(providers int) Plan {
		plan := roomyPlan(Day, 1, providers)
		for n := range 144_000 {
			plan.Campaigns = append(plan.Campaigns, Campaign{
				Kind: Receipt, Address: "a0", Start: n / 100, Minutes: 1,
				Recipients: map[string]int{plan.Providers[n%providers].Name: 1},
			})
		}
		expectEqual(t, mustPlay(t, plan).Outcomes[Receipt].Tally, Tally{Delivered: 144_000})
		return plan
	}
	expectLittleMoreCost(t, receiptsTo(3), receiptsTo(400))
}

// The same random campaigns are dealt out among few routes, and then among many. The plan is short,
// so that the routes themselves cost little.
func TestCampaignsCostOnlyOnTheirOwnRoutes(t *testing.T) {
	dealtAmong := func(addresses, providers int) Plan {
		plan, random := roomyPlan(20, addresses, providers), rand.New(rand.NewSource(1))
		for range 60_000 {
			campaign := Campaign{
				Kind: Kind(random.Intn(3)), Address: plan.Addresses[random.Intn(addresses)].Name,
				Start: random.Intn(10), Minutes: 1 + random.Intn(10),
				BounceRate: random.Float64(), ComplaintRate: random.Float64(), Recipients: map[string]int{},
			}
			for range random.Intn(4) {
				campaign.Recipients[plan.Providers[random.Intn(providers)].Name] = random.Intn(4)
			}
			if campaign.Kind == Newsletter && random.Intn(2) == 0 {
				campaign.Cutoff = minute(campaign.Start + 1 + random.Intn(10))
			}
			plan.Campaigns = append(plan.Campaigns, campaign)
		}
		return plan
	}
	for _, many := range [][2]int{{1, 2000}, {2000, 3}, {60, 60}} {
		t.Run(fmt.Sprintf("%d addresses and %d providers", many[0], many[1]), func(t *testing.T) {
			expectLittleMoreCost(t, dealtAmong(1, 3), dealtAmong(many[0], many[1]))
		})
	}
}

func expectLittleHeld(t *testing.T, trial trial) {
	t.Helper()
	measured := costOf(t, trial)
	t.Logf("the first play took %v, and the process ended up holding %d MB", measured, measured.HeldKB/1024)
	if 2*measured.HeldKB > 3*measured.PeakKB {
		t.Error("that's over one and a half times the first play's peak")
	}
}

func TestPlayingAgainHoldsLittleMoreMemory(t *testing.T) {
	t.Parallel()
	plan := roomyPlan(90*Day, 8, 20)
	plan.SampleMinutes, plan.Campaigns = Hour, largePlan(90, 8, 20).Campaigns
	for n := range plan.Campaigns {
		plan.Campaigns[n].Recipients = toEachProvider(plan, 1000)
	}
	expectLittleHeld(t, trial{Plan: plan, Replays: 12})
}

// An allocator treats blocks by their size, so each of these spends its memory in a different way.
func TestNoKindOfMemoryIsKeptBetweenPlays(t *testing.T) {
	t.Parallel()
	oneLongTimeline, manyTimelines := roomyPlan(90*Day, 1, 1), roomyPlan(1000, 10, 20)
	oneLongTimeline.SampleMinutes, manyTimelines.SampleMinutes = 1, 1

	longQueues := roomyPlan(2*Day, 1, 5)
	longQueues.Addresses[0].DailyNewsletters = []int{100}
	for range 100 {
		longQueues.Campaigns = append(longQueues.Campaigns, Campaign{
			Kind: Newsletter, Address: "a0", Minutes: 2 * Day, Recipients: toEachProvider(longQueues, 2*Day),
		})
	}

	manyRoutes := roomyPlan(5, 100, 60)
	for _, address := range manyRoutes.Addresses {
		manyRoutes.Campaigns = append(manyRoutes.Campaigns, newsletter(address.Name, 0, toEachProvider(manyRoutes, 1)))
	}

	for name, plan := range map[string]Plan{
		"one long timeline": oneLongTimeline, "many timelines": manyTimelines,
		"long queues": longQueues, "many routes": manyRoutes, "many campaigns": largePlan(14, 1, 40),
	} {
		t.Run(name, func(t *testing.T) { expectLittleHeld(t, trial{Plan: plan, Replays: 8, OnNewThreads: true}) })
	}
}

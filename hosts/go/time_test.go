//go:build unix

package warmup

// How the time of a play changes with the shape of its plan.

import (
	"math/rand"
	"testing"
	"time"
)

// The two plans of each pair have the same mail, and the same routes times minutes. The one with
// many addresses takes up to 4 times as long, since they outgrow the processor's cache. Work for
// each pair of addresses would make that 25 or more.
func TestManyAddressesCostLittleMoreForTheSameMail(t *testing.T) {
	for traffic, change := range map[string]func(*Plan){
		"mail that goes at once": func(*Plan) {},
		"backlogs of different ages": func(plan *Plan) {
			for n := range plan.Campaigns {
				start := n / 2 % (6 * Hour)
				campaign := &plan.Campaigns[n]
				campaign.Start, campaign.Minutes, campaign.Recipients["p"] = start, 1, 2*plan.Minutes
			}
			plan.Lifetimes = [3]int{plan.Minutes, plan.Minutes, plan.Minutes}
		},
		"deferrals": func(plan *Plan) {
			plan.Providers[0].ColdHourlyLimit = 0
		},
		"complaints": func(plan *Plan) {
			plan.Providers[0].ComplaintCost, plan.Providers[0].SharedComplaintCost = 2, 1
			for n := range plan.Campaigns {
				plan.Campaigns[n].ComplaintRate = 1
			}
		},
	} {
		few, many := busyPlan(20, 100*Day/2), busyPlan(2000, Day/2)
		change(&few)
		change(&many)
		_, fewTook := timedPlay(few)
		_, manyTook := timedPlay(many)
		t.Logf("with %s, 20 addresses took %v, and 2000 took %v", traffic, fewTook, manyTook)
		if manyTook > 12*fewTook {
			t.Errorf("with %s, 2000 addresses took %d times as long as 20", traffic, manyTook/fewTook)
		}
	}
}

// A newsletter that never goes stale backs up for the whole plan, and a small campaign joins it in
// each minute. Searching that queue at each of their cutoffs would take billions of steps.
func TestCutoffsCostLittleInALongQueue(t *testing.T) {
	plan := busyPlan(1, 90*Day)
	plan.Lifetimes[Newsletter], plan.Addresses[0].DailyNewsletters = plan.Minutes, []int{100}
	for start := range plan.Minutes {
		plan.Campaigns = append(plan.Campaigns, newsletter("a0", start, map[string]int{"p": 1}))
	}
	_, without := timedPlay(plan)

	for n := 2; n < len(plan.Campaigns); n++ {
		plan.Campaigns[n].Cutoff = minute(plan.Campaigns[n].Start + 7*Day)
	}
	_, with := timedPlay(plan)
	t.Logf("the plan took %v without cutoffs, and %v with them", without, with)
	if with > 5*without {
		t.Errorf("cutoffs made it take %d times as long", with/without)
	}
}

func TestLongCampaignsCostLittleMoreThanShortOnes(t *testing.T) {
	timeIfTheyLast := func(minutes int) time.Duration {
		plan := roomyPlan(365*Day, 1, 10)
		for range 2000 {
			plan.Campaigns = append(plan.Campaigns, Campaign{
				Kind: Newsletter, Address: "a0", Minutes: minutes, Recipients: toEachProvider(plan, 100),
			})
		}
		report, took := timedPlay(plan)
		expectEqual(t, report.Outcomes[Newsletter].Tally, Tally{Delivered: 2_000_000})
		return took
	}
	short, long := timeIfTheyLast(100), timeIfTheyLast(365*Day)
	t.Logf("short campaigns took %v, and long ones took %v", short, long)
	if long > 5*short {
		t.Errorf("long campaigns took %d times as long", long/short)
	}
}

// The same random campaigns queue one message a minute, and then are stretched over the weeks. Each
// message is a batch either way. Their queues also have a campaign that's busy in every minute.
func TestIdleMinutesCostACampaignNothing(t *testing.T) {
	for _, most := range []int{2, 20, 200} {
		planOf := func(stretch func(messages int) int) Plan {
			plan, random := roomyPlan(90*Day, 1, 1), rand.New(rand.NewSource(1))
			for n := range 400_000 / (most + 20) {
				messages := random.Intn(most + 1)
				campaign := Campaign{
					Kind: Kind(n % 3), Address: "a0", Start: random.Intn(30 * Day),
					Minutes: max(stretch(messages), 1), Recipients: toEachProvider(plan, messages),
				}
				if n < 3 {
					campaign.Start, campaign.Minutes, campaign.Recipients["p0"] = 0, plan.Minutes, plan.Minutes
				} else if campaign.Kind == Newsletter && n%2 == 0 {
					campaign.Cutoff = minute(campaign.Start + campaign.Minutes)
				}
				plan.Campaigns = append(plan.Campaigns, campaign)
			}
			return plan
		}
		random := rand.New(rand.NewSource(2))
		_, short := timedPlay(planOf(func(messages int) int { return messages }))
		_, long := timedPlay(planOf(func(int) int { return Day + random.Intn(59*Day) }))
		t.Logf("with up to %d messages, short campaigns took %v, and long ones took %v", most, short, long)
		if long > 5*short {
			t.Errorf("with up to %d messages, long campaigns took %d times as long", most, long/short)
		}
	}
}

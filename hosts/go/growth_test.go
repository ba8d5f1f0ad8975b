//go:build unix

package warmup

import (
	"fmt"
	"syscall"
	"testing"
	"time"
)

// busyPlan has a receipt and a newsletter from each address in each minute, and room for them all.
func busyPlan(addresses, minutes int) Plan {
	plan := Plan{
		Minutes: minutes, SampleMinutes: Day, Lifetimes: [3]int{Hour, Hour, Hour},
		Providers: []Provider{
			{Name: "p", ColdHourlyLimit: 1000, WarmHourlyLimit: 10_000_000, FullTrust: 1000, ComplaintDelay: 1},
		},
	}
	for n := range addresses {
		name := fmt.Sprint("a", n)
		pacing := Pacing{StartingPace: 2, MaxPace: 2, FirstBackoff: 1, MaxBackoff: 1}
		plan.Addresses = append(plan.Addresses, Address{Name: name, Pacing: pacing})
		for _, kind := range []Kind{Receipt, Newsletter} {
			plan.Campaigns = append(plan.Campaigns, Campaign{
				Kind: kind, Address: name, Minutes: minutes, Recipients: map[string]int{"p": minutes},
			})
		}
	}
	return plan
}

// timeToPlay is in the processor's time, so that other programs on the machine hardly change it.
func timeToPlay(t *testing.T, plan Plan) time.Duration {
	used := func() time.Duration {
		var usage syscall.Rusage
		if err := syscall.Getrusage(syscall.RUSAGE_SELF, &usage); err != nil {
			t.Fatal(err)
		}
		return time.Duration(usage.Utime.Nano() + usage.Stime.Nano())
	}
	before := used()
	mustPlay(t, plan)
	return used() - before
}

// Both plans have the same mail, and the same routes times minutes.
func TestManyAddressesCostLittleMoreForTheSameMail(t *testing.T) {
	few, many := timeToPlay(t, busyPlan(20, 100*Day/2)), timeToPlay(t, busyPlan(2000, Day/2))
	if many > 6*few {
		t.Errorf("20 addresses took %v, and 2000 took %v", few, many)
	}
}

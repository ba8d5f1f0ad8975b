package warmup_test

import (
	"fmt"
	"log"

	"warmup"
)

func ExamplePlay() {
	report, err := warmup.Play(warmup.Plan{
		Minutes:       warmup.Day,
		SampleMinutes: warmup.Hour,
		Lifetimes:     [3]int{warmup.PasswordReset: 30, warmup.Receipt: warmup.Day, warmup.Newsletter: warmup.Day},
		Addresses: []warmup.Address{{
			Name:   "shop",
			Pacing: warmup.Pacing{StartingPace: 20, MaxPace: 200, PaceStep: 2, FirstBackoff: 2, MaxBackoff: 30},
		}},
		Providers: []warmup.Provider{{
			Name: "Bigbox", ColdHourlyLimit: 300, WarmHourlyLimit: 12_000, FullTrust: 200_000,
			ComplaintCost: 300, ComplaintDelay: 6 * warmup.Hour,
		}},
		Campaigns: []warmup.Campaign{
			{Kind: warmup.Receipt, Address: "shop", Minutes: warmup.Day, Recipients: map[string]int{"Bigbox": 2000}},
			{Kind: warmup.Newsletter, Address: "shop", Start: 9 * warmup.Hour, Minutes: 1,
				ComplaintRate: 0.001, Recipients: map[string]int{"Bigbox": 5000}},
		},
	})
	if err != nil {
		log.Fatal(err)
	}
	for _, holdup := range report.Holdups {
		fmt.Printf("Newsletters delay mail to %s from minute %d.\n", holdup.Provider, holdup.FirstMinute)
	}
	if delay := report.Outcomes[warmup.Receipt].Delay; delay != nil {
		fmt.Printf("Receipts wait for up to %d minutes.\n", delay.Longest)
	}
	// Output:
	// Newsletters delay mail to Bigbox from minute 552.
	// Receipts wait for up to 60 minutes.
}

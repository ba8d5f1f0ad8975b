package main

import (
	"fmt"

	"warmup"
)

const (
	days        = 28
	subscribers = 60_000
)

// The shop's address is known to the providers from its receipts. Its newsletter is new.
const (
	shop = "shop@example.com"
	news = "news@example.com"
)

// A strategy is one way to start sending the newsletter.
type strategy struct {
	name    string
	summary string
	address string
	limits  []int // The newsletters a day to each provider.
	maxPace int
	ramp    *warmup.Ramp
}

var strategies = []strategy{
	{"blast", "the whole list at once, from the shop's address", shop, nil, 200, nil},
	{"double", "500 to each provider, doubling every day", shop, daily(500, 2), 200, nil},
	{"gentle", "500 to each provider, and 15% more every day", shop, daily(500, 1.15), 200, nil},
	{"steady", "like gentle, but never more than 20 messages a minute", shop, daily(500, 1.15), 20, nil},
	{"separate", "doubling every day, from an address of its own", news, daily(500, 2), 200, nil},
	{"ramp", "like blast, but with an hourly allowance that follows each provider's replies", shop, nil, 200, &warmup.Ramp{
		StartingAllowance: 1000, Lowest: 50, Highest: 5000, Growth: 0.1, Cut: 0.5, BounceLimit: 0.05, RestDays: 3,
	}},
}

// daily returns limits that grow by a factor each day, up to the whole list.
func daily(first, growth float64) []int {
	var limits []int
	for limit := first; len(limits) < days; limit *= growth {
		limits = append(limits, int(min(limit, subscribers)))
	}
	return limits
}

// spread divides messages among the providers by their shares of the customers.
func spread(messages int) map[string]int {
	big, middling := messages*50/100, messages*35/100
	return map[string]int{"Bigbox": big, "Coldmail": middling, "Tinypost": messages - big - middling}
}

func providers() []warmup.Provider {
	return []warmup.Provider{
		{
			Name: "Bigbox", ColdHourlyLimit: 300, WarmHourlyLimit: 12_000,
			FullTrust: 200_000, StartingScores: map[string]int{shop: 20_000},
			BounceCost: 10, ComplaintCost: 300, SharedComplaintCost: 50,
			ComplaintDelay: 6 * warmup.Hour, DailyFade: 0.02,
		},
		{
			// It takes a day to notice complaints, and then minds them more than deliveries earn.
			Name: "Coldmail", ColdHourlyLimit: 200, WarmHourlyLimit: 6000,
			FullTrust: 100_000, StartingScores: map[string]int{shop: 20_000},
			BounceCost: 10, ComplaintCost: 1200, SharedComplaintCost: 100,
			ComplaintDelay: warmup.Day, DailyFade: 0.02,
		},
		{
			Name: "Tinypost", ColdHourlyLimit: 600, WarmHourlyLimit: 4000,
			FullTrust: 50_000, StartingScores: map[string]int{shop: 15_000},
			BounceCost: 5, ComplaintCost: 100,
			ComplaintDelay: 2 * warmup.Hour, DailyFade: 0.01,
		},
	}
}

func (s strategy) plan() warmup.Plan {
	pacing := warmup.Pacing{StartingPace: 20, MaxPace: s.maxPace, PaceStep: 2, FirstBackoff: 2, MaxBackoff: 30}
	plan := warmup.Plan{
		Minutes:       days * warmup.Day,
		SampleMinutes: 12 * warmup.Hour,
		Lifetimes: [3]int{
			warmup.PasswordReset: 30, warmup.Receipt: 2 * warmup.Day, warmup.Newsletter: 14 * warmup.Hour,
		},
		Addresses: []warmup.Address{{Name: shop, Pacing: pacing, DailyNewsletters: s.limits, Ramp: s.ramp}},
		Providers: providers(),
		Campaigns: []warmup.Campaign{
			{
				Name: "resets", Kind: warmup.PasswordReset, Address: shop,
				Minutes: days * warmup.Day, Recipients: spread(days * 1000),
			},
			{
				Name: "receipts", Kind: warmup.Receipt, Address: shop,
				Minutes: days * warmup.Day, BounceRate: 0.002, Recipients: spread(days * 5000),
			},
		},
	}
	if s.address != shop {
		plan.Addresses = append(plan.Addresses, warmup.Address{
			Name: s.address, Pacing: pacing, DailyNewsletters: s.limits, Ramp: s.ramp,
		})
	}

	// What the warm-up holds back of each morning's issue expires that night.
	for day := range days {
		plan.Campaigns = append(plan.Campaigns, warmup.Campaign{
			Name: fmt.Sprintf("issue %d", day+1), Kind: warmup.Newsletter, Address: s.address,
			Start: day*warmup.Day + 9*warmup.Hour, Minutes: 1,
			BounceRate: 0.01, ComplaintRate: 0.001, Recipients: spread(subscribers),
		})
	}
	return plan
}

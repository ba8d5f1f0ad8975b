package warmup

// The plans that the other test files start from, and their parts.

import "fmt"

// minute makes a campaign's Cutoff.
func minute(n int) *int { return &n }

func newsletter(address string, start int, recipients map[string]int) Campaign {
	return Campaign{Kind: Newsletter, Address: address, Start: start, Minutes: 1, Recipients: recipients}
}

func toEachProvider(plan Plan, messages int) map[string]int {
	recipients := map[string]int{}
	for _, provider := range plan.Providers {
		recipients[provider.Name] = messages
	}
	return recipients
}

// numberedAddresses are named a0, a1 and so on.
func numberedAddresses(count int, pacing Pacing) []Address {
	addresses := make([]Address, count)
	for n := range addresses {
		addresses[n] = Address{Name: fmt.Sprint("a", n), Pacing: pacing}
	}
	return addresses
}

// numberedProviders are copies of one provider, named p0, p1 and so on.
func numberedProviders(count int, provider Provider) []Provider {
	providers := make([]Provider, count)
	for n := range providers {
		provider.Name = fmt.Sprint("p", n)
		providers[n] = provider
	}
	return providers
}

// In crowdedPlan, a newsletter uses up the first hour's 100 messages, just before urgent mail is queued.
func crowdedPlan() Plan {
	burst := func(name string, kind Kind, start, messages int) Campaign {
		recipients := map[string]int{"inbox": messages}
		return Campaign{Name: name, Kind: kind, Address: "mail", Start: start, Minutes: 1, Recipients: recipients}
	}
	sale := burst("sale", Newsletter, 0, 500)
	sale.BounceRate = 0.1

	return Plan{
		Minutes:       2 * Hour,
		SampleMinutes: Hour,
		Lifetimes:     [3]int{PasswordReset: 15, Receipt: Day, Newsletter: Day},
		Addresses: []Address{
			{Name: "mail", Pacing: Pacing{StartingPace: 50, MaxPace: 50, FirstBackoff: 5, MaxBackoff: 5}},
		},
		Providers: []Provider{
			{Name: "inbox", ColdHourlyLimit: 100, WarmHourlyLimit: 100, FullTrust: 1000, ComplaintDelay: 30},
		},
		Campaigns: []Campaign{sale, burst("resets", PasswordReset, 10, 3), burst("orders", Receipt, 10, 20)},
	}
}

// In rampedPlan, the first address has a ramp and the second has none. The second provider takes 5 an hour.
func rampedPlan() Plan {
	pacing := Pacing{StartingPace: 1000, MaxPace: 1000, FirstBackoff: 2, MaxBackoff: 30}
	ramp := &Ramp{
		StartingAllowance: 100, ProviderStarts: map[string]int{"post": 12}, Lowest: 10, Highest: 200,
		Growth: 0.25, Cut: 0.5, BounceLimit: 0.05, RestDays: 1,
	}
	return Plan{
		Minutes: 2 * Day, SampleMinutes: Hour, Lifetimes: [3]int{30, Day, Day},
		Addresses: []Address{{Name: "mail", Pacing: pacing, Ramp: ramp}, {Name: "shop", Pacing: pacing}},
		Providers: []Provider{
			{Name: "inbox", ColdHourlyLimit: 1000, WarmHourlyLimit: 1000, FullTrust: 1000, ComplaintDelay: 1},
			{Name: "post", ColdHourlyLimit: 5, WarmHourlyLimit: 5, FullTrust: 1000, ComplaintDelay: 1},
		},
		Campaigns: []Campaign{
			newsletter("mail", 0, map[string]int{"inbox": 100, "post": 12}),
			newsletter("shop", 0, map[string]int{"inbox": 300}),
		},
	}
}

// largePlan has a campaign of each kind every hour, which goes to every provider.
func largePlan(days, addresses, providers int) Plan {
	pacing := Pacing{StartingPace: 10, MaxPace: 5000, PaceStep: 5, FirstBackoff: 1, MaxBackoff: 30}
	plan := Plan{
		Minutes: days * Day, SampleMinutes: Hour, Lifetimes: [3]int{30, 2 * Day, 3 * Day},
		Addresses: numberedAddresses(addresses, pacing),
		Providers: numberedProviders(providers, Provider{
			ColdHourlyLimit: 500, FullTrust: 1_000_000,
			BounceCost: 5, ComplaintCost: 300, SharedComplaintCost: 20, ComplaintDelay: Day, DailyFade: 0.01,
		}),
	}
	for n := range plan.Providers {
		plan.Providers[n].WarmHourlyLimit = 5000 * (n + 1)
	}
	recipients := toEachProvider(plan, 10_000)
	for n := range days * 24 * 3 {
		plan.Campaigns = append(plan.Campaigns, Campaign{
			Kind: Kind(n % 3), Address: plan.Addresses[n%addresses].Name, Start: n / 3 * Hour, Minutes: Hour,
			BounceRate: 0.01, ComplaintRate: 0.001, Recipients: recipients,
		})
	}
	return plan
}

// roomyPlan has no mail yet. Its providers take 100,000 messages an hour, whatever they think of it.
func roomyPlan(minutes, addresses, providers int) Plan {
	pacing := Pacing{StartingPace: 100, MaxPace: 1000, PaceStep: 5, FirstBackoff: 1, MaxBackoff: 30}
	return Plan{
		Minutes: minutes, SampleMinutes: Day, Lifetimes: [3]int{30, 2 * Day, 3 * Day},
		Addresses: numberedAddresses(addresses, pacing),
		Providers: numberedProviders(providers, Provider{
			ColdHourlyLimit: 100_000, WarmHourlyLimit: 100_000, FullTrust: 1000, ComplaintDelay: Hour,
		}),
	}
}

// busyPlan has a receipt and a newsletter from each address in each minute, and room for them all.
func busyPlan(addresses, minutes int) Plan {
	plan := Plan{
		Minutes: minutes, SampleMinutes: Day, Lifetimes: [3]int{Hour, Hour, Hour},
		Addresses: numberedAddresses(addresses, Pacing{StartingPace: 2, MaxPace: 2, FirstBackoff: 1, MaxBackoff: 1}),
		Providers: []Provider{
			{Name: "p", ColdHourlyLimit: 1000, WarmHourlyLimit: 10_000_000, FullTrust: 1000, ComplaintDelay: 1},
		},
	}
	for _, address := range plan.Addresses {
		for _, kind := range []Kind{Receipt, Newsletter} {
			plan.Campaigns = append(plan.Campaigns, Campaign{
				Kind: kind, Address: address.Name, Minutes: minutes, Recipients: toEachProvider(plan, minutes),
			})
		}
	}
	return plan
}

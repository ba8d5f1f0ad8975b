package warmup

// The library's proofs stop at its own types. These tests give each number a large value of its
// own, so that one that's swapped or cut short on its way in or out is noticed.

import (
	"math"
	"testing"
	"unsafe"
)

const big = math.MaxInt32 - 100

func ints[T ~int64](values ...T) []int {
	out := make([]int, len(values))
	for i, value := range values {
		out[i] = int(value)
	}
	return out
}

// countFrom returns n numbers, of which the first is big + first.
func countFrom(first, n int) []int {
	out := make([]int, n)
	for i := range out {
		out[i] = big + first + i
	}
	return out
}

// inputOf returns a zero of the type that decode takes, since a test can't name C's types.
func inputOf[In, Out any](decode func(In) Out) (zero In) { return }

func TestEveryNumberReachesTheLibrary(t *testing.T) {
	var e encoder
	defer e.pinner.Unpin()
	plan := e.plan(Plan{
		Minutes: big, SampleMinutes: big + 1, Lifetimes: [3]int{big + 2, big + 3, big + 4},
		Addresses: []Address{{
			Pacing: Pacing{
				StartingPace: big + 5, MaxPace: big + 6, PaceStep: big + 7, FirstBackoff: big + 8, MaxBackoff: big + 9,
			},
			DailyNewsletters: countFrom(10, 60),
			Ramp: &Ramp{
				StartingAllowance: big + 81, ProviderStarts: map[string]int{"": big + 82}, Lowest: big + 83,
				Highest: big + 84, RestDays: big + 85, Growth: 0.999_998, Cut: 0.000_002, BounceLimit: 0.000_251,
			},
		}},
		Providers: []Provider{{
			ColdHourlyLimit: big + 70, WarmHourlyLimit: big + 71, FullTrust: big + 72, BounceCost: big + 73,
			ComplaintCost: big + 74, SharedComplaintCost: big + 75, ComplaintDelay: big + 76,
			StartingScores: map[string]int{"": big + 77}, DailyFade: 0.999_999,
		}},
		Campaigns: []Campaign{{
			Start: big + 78, Minutes: big + 79, Recipients: map[string]int{"": big + 80}, Cutoff: minute(big + 86),
			BounceRate: 0.000_001, ComplaintRate: 0.000_249, // The float for this is just under 249 millionths.
		}},
	})
	expectEqual(t, e.err, nil)

	address, provider, campaign := plan.addresses.data, plan.providers.data, plan.campaigns.data
	pacing, limits := address.pacing, address.daily_newsletters
	expectEqual(t, ints(plan.minutes, plan.sample_minutes), countFrom(0, 2))
	expectEqual(t, ints(plan.lifetimes.data[:]...), countFrom(2, 3))
	expectEqual(t, ints(
		pacing.starting_pace, pacing.max_pace, pacing.pace_step, pacing.first_backoff, pacing.max_backoff,
	), countFrom(5, 5))
	expectEqual(t, ints(unsafe.Slice(limits.data, limits.size)...), countFrom(10, 60))
	expectEqual(t, ints(
		provider.cold_hourly_limit, provider.warm_hourly_limit, provider.full_trust, provider.bounce_cost,
		provider.complaint_cost, provider.shared_complaint_cost, provider.complaint_delay,
		provider.starting_scores.data.score,
	), countFrom(70, 8))
	expectEqual(t, ints(campaign.start, campaign.minutes, campaign.recipients.data.messages), countFrom(78, 3))
	expectEqual(t, ints(campaign.cutoff.value), countFrom(86, 1))
	expectEqual(t, ints(
		provider.daily_fade, campaign.quality.bounce_rate, campaign.quality.complaint_rate,
	), []int{999_999, 1, 249})

	ramp, policy := address.ramp.value, address.ramp.value.policy
	expectEqual(t, ints(
		ramp.starting_allowance, ramp.provider_starts.data.allowance, policy.lowest, policy.highest, policy.rest_days,
	), countFrom(81, 5))
	expectEqual(t, ints(policy.growth, policy.cut, policy.bounce_limit), []int{999_998, 2, 251})
}

func TestEveryNumberComesBack(t *testing.T) {
	holdup := inputOf(decodeHoldup)
	holdup.first_minute, holdup.last_minute, holdup.minutes, holdup.peak_messages = big, big+1, big+2, 1<<40
	expectEqual(t, decodeHoldup(holdup),
		Holdup{FirstMinute: big, LastMinute: big + 1, Minutes: big + 2, PeakMessages: 1 << 40})

	step := inputOf(decodeStep)
	step.minute, step.allowance = big, big+1
	expectEqual(t, decodeStep(step), Step{Minute: big, Allowance: big + 1})

	// Counts can go beyond the largest number in a plan.
	tally := inputOf(decodeTally)
	tally.queued, tally.delivered, tally.bounced, tally.expired = 1<<40, 1<<41, 1<<42, 1<<43
	wantTally := Tally{Queued: 1 << 40, Delivered: 1 << 41, Bounced: 1 << 42, Expired: 1 << 43}

	outcome := inputOf(decodeOutcome)
	outcome.tally, outcome.delay.is_some = tally, true
	delay := &outcome.delay.value
	delay.mean, delay.median, delay.p95, delay.p99, delay.longest = big+0.5, big+1, big+2, big+3, big+4
	expectEqual(t, decodeOutcome(outcome),
		Outcome{wantTally, &Delay{Mean: big + 0.5, Median: big + 1, P95: big + 2, P99: big + 3, Longest: big + 4}})

	sample := inputOf(decodeSample)
	sample.minute, sample.hourly_limit, sample.pace, sample.reputation = big, big+1, big+2, 0.1
	sample.complaints, sample.deferrals = 1<<44, 1<<45
	queue := &sample.queues.data[Receipt]
	queue.tally, queue.oldest_age, queue.peak_age = tally, big+3, big+4
	expectEqual(t, decodeSample(sample), Sample{
		Minute: big, HourlyLimit: big + 1, Pace: big + 2, Reputation: 0.1, Complaints: 1 << 44, Deferrals: 1 << 45,
		Queues: [3]QueueSample{Receipt: {Tally: wantTally, OldestAge: big + 3, PeakAge: big + 4}},
	})
}

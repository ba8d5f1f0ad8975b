package warmup

// #include "lib/warmup.h"
import "C"

import (
	"fmt"
	"maps"
	"math"
	"runtime"
	"slices"
	"unicode/utf8"
	"unsafe"
)

// encoder lays a Plan out for the library, and keeps the first fault that it finds. The library
// refuses a value that's out of range too, but can't say which field had it.
type encoder struct {
	pinner runtime.Pinner
	names  map[string]C.warmup_Text // The addresses and providers that campaigns have named so far.
	place  string                   // What's being encoded, as in "campaign 'sale'".
	err    error
}

func (e *encoder) plan(plan Plan) C.warmup_Plan {
	e.place, e.names = "the plan", map[string]C.warmup_Text{}
	out := C.warmup_Plan{
		minutes:        e.positive("Minutes", plan.Minutes),
		sample_minutes: e.positive("SampleMinutes", plan.SampleMinutes),
	}
	for kind, lifetime := range plan.Lifetimes {
		out.lifetimes.data[kind] = e.positive(fmt.Sprintf("Lifetimes[%d]", kind), lifetime)
	}
	out.addresses.data, out.addresses.size = encodeList(e, plan.Addresses, e.address)
	out.providers.data, out.providers.size = encodeList(e, plan.Providers, e.provider)
	out.campaigns.data, out.campaigns.size = encodeList(e, plan.Campaigns, e.campaign)
	return out
}

func (e *encoder) address(address Address) C.warmup_Address {
	e.place = fmt.Sprintf("address '%s'", address.Name)
	out := C.warmup_Address{
		name: e.text(address.Name),
		pacing: C.warmup_Pacing{
			starting_pace: e.positive("StartingPace", address.Pacing.StartingPace),
			max_pace:      e.positive("MaxPace", address.Pacing.MaxPace),
			pace_step:     e.count("PaceStep", address.Pacing.PaceStep),
			first_backoff: e.positive("FirstBackoff", address.Pacing.FirstBackoff),
			max_backoff:   e.positive("MaxBackoff", address.Pacing.MaxBackoff),
		},
	}
	limits := &out.daily_newsletters
	limits.data, limits.size = encodeList(e, address.DailyNewsletters, func(limit int) C.int64_t {
		return e.count("DailyNewsletters", limit)
	})
	if address.Ramp != nil {
		out.ramp = C.warmup_RampOrNone{is_some: true, value: e.ramp(*address.Ramp)}
	}
	return out
}

func (e *encoder) ramp(ramp Ramp) C.warmup_Ramp {
	out := C.warmup_Ramp{
		starting_allowance: e.positive("StartingAllowance", ramp.StartingAllowance),
		policy: C.warmup_Policy{
			lowest:       e.positive("Lowest", ramp.Lowest),
			highest:      e.positive("Highest", ramp.Highest),
			growth:       e.fraction("Growth", ramp.Growth),
			cut:          e.fraction("Cut", ramp.Cut),
			bounce_limit: e.fraction("BounceLimit", ramp.BounceLimit),
			rest_days:    e.count("RestDays", ramp.RestDays),
		},
	}
	starts := &out.provider_starts
	providers := slices.Sorted(maps.Keys(ramp.ProviderStarts))
	starts.data, starts.size = encodeList(e, providers, func(provider string) C.warmup_ProviderStart {
		allowance := e.positive("ProviderStarts", ramp.ProviderStarts[provider])
		return C.warmup_ProviderStart{provider: e.text(provider), allowance: allowance}
	})
	return out
}

func (e *encoder) provider(provider Provider) C.warmup_Provider {
	e.place = fmt.Sprintf("provider '%s'", provider.Name)
	out := C.warmup_Provider{
		name:                  e.text(provider.Name),
		cold_hourly_limit:     e.count("ColdHourlyLimit", provider.ColdHourlyLimit),
		warm_hourly_limit:     e.count("WarmHourlyLimit", provider.WarmHourlyLimit),
		full_trust:            e.positive("FullTrust", provider.FullTrust),
		bounce_cost:           e.count("BounceCost", provider.BounceCost),
		complaint_cost:        e.count("ComplaintCost", provider.ComplaintCost),
		shared_complaint_cost: e.count("SharedComplaintCost", provider.SharedComplaintCost),
		complaint_delay:       e.positive("ComplaintDelay", provider.ComplaintDelay),
		daily_fade:            e.fraction("DailyFade", provider.DailyFade),
	}
	scores := &out.starting_scores
	addresses := slices.Sorted(maps.Keys(provider.StartingScores))
	scores.data, scores.size = encodeList(e, addresses, func(address string) C.warmup_StartingScore {
		score := e.count("StartingScores", provider.StartingScores[address])
		return C.warmup_StartingScore{address: e.text(address), score: score}
	})
	return out
}

func (e *encoder) campaign(campaign Campaign) C.warmup_Campaign {
	e.place = fmt.Sprintf("campaign '%s'", campaign.Name)
	out := C.warmup_Campaign{
		name:    e.text(campaign.Name),
		kind:    C.warmup_Kind(e.between("Kind", int(campaign.Kind), 0, int(Newsletter))),
		address: e.name(campaign.Address),
		start:   e.count("Start", campaign.Start),
		minutes: e.positive("Minutes", campaign.Minutes),
		quality: C.warmup_ListQuality{
			bounce_rate:    e.fraction("BounceRate", campaign.BounceRate),
			complaint_rate: e.fraction("ComplaintRate", campaign.ComplaintRate),
		},
	}
	if campaign.Cutoff != nil {
		out.cutoff = C.warmup_IntOrNone{is_some: true, value: e.count("Cutoff", *campaign.Cutoff)}
	}
	recipients := &out.recipients
	providers := slices.Sorted(maps.Keys(campaign.Recipients))
	recipients.data, recipients.size = encodeList(e, providers, func(provider string) C.warmup_Recipients {
		messages := e.count("Recipients", campaign.Recipients[provider])
		return C.warmup_Recipients{provider: e.name(provider), messages: messages}
	})
	return out
}

func encodeList[In, Out any](e *encoder, items []In, encode func(In) Out) (*Out, C.size_t) {
	if len(items) == 0 {
		return nil, 0
	}
	out := make([]Out, len(items))
	for i, item := range items {
		out[i] = encode(item)
	}
	e.pinner.Pin(&out[0])
	return &out[0], C.size_t(len(out))
}

// name lays out each name once, since pinning a copy for every campaign is slow.
func (e *encoder) name(name string) C.warmup_Text {
	text, ok := e.names[name]
	if !ok {
		text = e.text(name)
		e.names[name] = text
	}
	return text
}

func (e *encoder) text(text string) C.warmup_Text {
	if !utf8.ValidString(text) {
		e.refuse("the name %q, which isn't UTF-8", text)
	}
	data, size := encodeList(e, []byte(text), func(b byte) byte { return b })
	return C.warmup_Text{data: (*C.char)(unsafe.Pointer(data)), size: size}
}

func (e *encoder) count(field string, value int) C.int64_t {
	return e.between(field, value, 0, C.warmup_max_count)
}

func (e *encoder) positive(field string, value int) C.int64_t {
	return e.between(field, value, 1, C.warmup_max_count)
}

func (e *encoder) between(field string, value, low, high int) C.int64_t {
	if value < low || value > high {
		e.refuse("%d in %s, which isn't from %d to %d", value, field, low, high)
	}
	return C.int64_t(value)
}

func (e *encoder) fraction(field string, value float64) C.int64_t {
	if math.IsNaN(value) || value < 0 || value > 1 {
		e.refuse("%v in %s, which isn't from 0 to 1", value, field)
	}
	return C.int64_t(math.Round(value * C.warmup_whole))
}

func (e *encoder) refuse(format string, args ...any) {
	if e.err == nil {
		e.err = fmt.Errorf("%w: %s has %s", ErrInvalidPlan, e.place, fmt.Sprintf(format, args...))
	}
}

package warmup

// #include "lib/warmup.h"
import "C"

import "unsafe"

// Everything here is copied, since the library's memory is freed when Play returns.

func decodeReport(report *C.warmup_Report) *Report {
	return &Report{
		Outcomes:           decodeKinds(report.outcomes.data, decodeOutcome),
		WithoutNewsletters: decodeKinds(report.without_newsletters.data, decodeOutcome),
		Holdups:            decodeList(report.holdups.data, report.holdups.size, decodeHoldup),
		Routes:             decodeList(report.routes.data, report.routes.size, decodeRoute),
	}
}

func decodeHoldup(holdup C.warmup_Holdup) Holdup {
	return Holdup{
		Provider:     decodeText(holdup.provider),
		Address:      decodeText(holdup.address),
		Kind:         Kind(holdup.kind),
		FirstMinute:  int(holdup.first_minute),
		LastMinute:   int(holdup.last_minute),
		Minutes:      int(holdup.minutes),
		PeakMessages: int(holdup.peak_messages),
	}
}

func decodeRoute(route C.warmup_Route) Route {
	return Route{
		Provider:           decodeText(route.provider),
		Address:            decodeText(route.address),
		Outcomes:           decodeKinds(route.outcomes.data, decodeOutcome),
		WithoutNewsletters: decodeKinds(route.without_newsletters.data, decodeOutcome),
		Timeline:           decodeList(route.timeline.data, route.timeline.size, decodeSample),
		Steps:              decodeList(route.steps.data, route.steps.size, decodeStep),
	}
}

func decodeStep(step C.warmup_Step) Step {
	return Step{Minute: int(step.minute), Allowance: int(step.allowance), Reason: Reason(step.reason)}
}

func decodeSample(sample C.warmup_Sample) Sample {
	return Sample{
		Minute:      int(sample.minute),
		Reputation:  float64(sample.reputation),
		HourlyLimit: int(sample.hourly_limit),
		Complaints:  int(sample.complaints),
		Pace:        int(sample.pace),
		Deferrals:   int(sample.deferrals),
		Queues:      decodeKinds(sample.queues.data, decodeQueueSample),
	}
}

func decodeQueueSample(queue C.warmup_QueueSample) QueueSample {
	return QueueSample{
		Tally:     decodeTally(queue.tally),
		OldestAge: int(queue.oldest_age),
		PeakAge:   int(queue.peak_age),
	}
}

func decodeOutcome(outcome C.warmup_Outcome) Outcome {
	return Outcome{Tally: decodeTally(outcome.tally), Delay: decodeDelay(outcome.delay)}
}

func decodeDelay(delay C.warmup_DelayOrNone) *Delay {
	if !delay.is_some {
		return nil
	}
	return &Delay{
		Mean:    float64(delay.value.mean),
		Median:  int(delay.value.median),
		P95:     int(delay.value.p95),
		P99:     int(delay.value.p99),
		Longest: int(delay.value.longest),
	}
}

func decodeTally(tally C.warmup_Tally) Tally {
	return Tally{
		Queued:    int(tally.queued),
		Delivered: int(tally.delivered),
		Bounced:   int(tally.bounced),
		Expired:   int(tally.expired),
	}
}

func decodeKinds[In, Out any](items [3]In, decode func(In) Out) (out [3]Out) {
	for kind, item := range items {
		out[kind] = decode(item)
	}
	return out
}

func decodeList[In, Out any](data *In, size C.size_t, decode func(In) Out) []Out {
	out := make([]Out, size)
	for i, item := range unsafe.Slice(data, size) {
		out[i] = decode(item)
	}
	return out
}

func decodeText(text C.warmup_Text) string {
	return string(unsafe.Slice((*byte)(unsafe.Pointer(text.data)), text.size))
}

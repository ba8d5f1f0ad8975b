package warmup

// Report is what became of a plan's mail.
type Report struct {
	Outcomes           [3]Outcome // By Kind, over all the routes.
	WithoutNewsletters [3]Outcome // What Outcomes would have been, had the plan had no newsletters.
	Holdups            []Holdup   // The earliest comes first. It's empty if newsletters never delayed urgent mail.
	Routes             []Route    // For each provider, a route from each address, both in the plan's order.
}

// Holdup is the minutes in which newsletters held up one kind of urgent mail on one route. Such a
// minute ends with a message still waiting that would have gone by then without newsletters.
type Holdup struct {
	Provider     string
	Address      string
	Kind         Kind
	FirstMinute  int
	LastMinute   int
	Minutes      int // How many such minutes there were. They needn't be consecutive.
	PeakMessages int // The most messages that were held up at once.
}

// Route is the mail from one address to one provider.
type Route struct {
	Provider           string
	Address            string
	Outcomes           [3]Outcome // By Kind.
	WithoutNewsletters [3]Outcome
	Timeline           []Sample // A sample after every SampleMinutes, and one at the end.
	Steps              []Step   // Its starting allowance, and then each change, in order. It's empty if there's no ramp.
}

// Step gives a route's allowance from Minute on, in newsletters an hour.
type Step struct {
	Minute    int
	Allowance int
	Reason    Reason
}

// Reason is why a route took a step.
type Reason int

// The reasons for a step. An allowance falls for the last two.
const (
	Start Reason = iota
	Growth
	Deferral
	Bounces
)

// Sample is a route when Minute minutes have been played. Its counts are since the plan began.
type Sample struct {
	Minute      int
	Reputation  float64 // The provider's score for the address as a share of full trust.
	HourlyLimit int
	Complaints  int
	Pace        int            // The messages a minute that the address allows itself.
	Deferrals   int            // The batches that were deferred, wholly or partly.
	Queues      [3]QueueSample // By Kind.
}

// QueueSample is one kind of mail in a Sample.
type QueueSample struct {
	Tally
	OldestAge int // How many minutes the oldest message has waited, or 0 if the queue is empty.
	PeakAge   int // The highest that OldestAge has been since the previous sample.
}

// Outcome is what became of one kind of mail by the end of the run.
type Outcome struct {
	Tally
	Delay *Delay // It covers only the messages that were delivered, and is nil if there weren't any.
}

// Delay is the minutes from being queued to being delivered. A percentile is the shortest delay that
// at least that share of the messages didn't exceed.
type Delay struct {
	Mean                      float64
	Median, P95, P99, Longest int
}

// Tally is how many messages are in each state. Every message is in exactly one.
type Tally struct {
	Queued, Delivered, Bounced, Expired int
}

package warmup

// Times are whole minutes, counted from the midnight at which the plan begins.
const (
	Hour = 60
	Day  = 24 * Hour
)

// Kind is a kind of mail. It indexes the arrays in a Plan and a Report.
type Kind int

// The kinds of mail, most urgent first.
const (
	PasswordReset Kind = iota
	Receipt
	Newsletter
)

// Plan is everything that a run depends on. Its whole numbers are from 0 to 2,147,483,647, and its
// rates are from 0 to 1, to the nearest millionth.
type Plan struct {
	Minutes       int    // How long the run is.
	SampleMinutes int    // The minutes between the samples of each route's timeline.
	Lifetimes     [3]int // By Kind, the minutes that a message may wait before it expires.
	Addresses     []Address
	Providers     []Provider
	Campaigns     []Campaign
}

// Address is an address that mail is sent from. It's paced separately for each provider.
type Address struct {
	Name   string
	Pacing Pacing
	// DailyNewsletters is the warm-up: how many newsletters each provider may get on each day. The
	// last limit goes on for the days after it, and an empty list is no limit.
	DailyNewsletters []int
	Ramp             *Ramp // If it's nil, newsletters have no hourly allowance.
}

// Ramp is how an address finds the newsletters that each provider will bear. Each of its routes
// keeps its own allowance, in newsletters an hour, and goes only by its own replies. It never limits
// or counts urgent mail.
//
// A route steps back when any mail is deferred in a clock hour in which it has offered a newsletter,
// and offers no more of them in that hour. At midnight it steps back if too many of the day's
// newsletters bounced. Otherwise it grows, if some hour of that day used the whole allowance and it
// didn't step back on that day or in the RestDays before it.
type Ramp struct {
	StartingAllowance int
	ProviderStarts    map[string]int // By provider. One that isn't listed starts at StartingAllowance.
	Lowest            int            // At least 1.
	Highest           int
	Growth            float64 // The share that an allowance gains. The new one is rounded up.
	Cut               float64 // The share that it loses in a step back. The new one is rounded down.
	BounceLimit       float64 // The largest share of a day's taken newsletters that may bounce.
	RestDays          int
}

// Pacing is how an address finds the speed that a provider will bear. A pace is in messages a minute.
type Pacing struct {
	StartingPace int
	MaxPace      int
	PaceStep     int // What the pace gains after a minute that used all of it with no deferral.
	FirstBackoff int // The minutes of silence after a deferral. They double while deferrals go on.
	MaxBackoff   int
}

// Provider is an invented mailbox provider. It keeps a hidden score for each address, from 0 to
// FullTrust, and each delivered message earns one point. The costs are in those points.
type Provider struct {
	Name                string
	ColdHourlyLimit     int // What it takes from an address in each clock hour, at a score of 0.
	WarmHourlyLimit     int // The same at full trust, and the most from all addresses together.
	FullTrust           int
	StartingScores      map[string]int // By address. One that isn't listed starts at 0.
	BounceCost          int
	ComplaintCost       int
	SharedComplaintCost int     // What a complaint costs each of the sender's other addresses.
	ComplaintDelay      int     // The minutes from a delivery to its complaint.
	DailyFade           float64 // The share of each score that's forgotten at midnight. A fraction of a point is carried.
}

// Campaign is mail that's queued evenly over Minutes, beginning at Start. It has to end within the plan.
type Campaign struct {
	Name          string // Only for error messages.
	Kind          Kind
	Address       string
	Start         int
	Minutes       int
	BounceRate    float64        // The share of the messages taken that bounce.
	ComplaintRate float64        // The share of the messages delivered that draw a complaint.
	Recipients    map[string]int // How many messages go to each provider, by its name.
	// Cutoff is the minute of the plan in which a newsletter goes stale, or nil if it never does. It has
	// to be later than Start. All of the campaign's mail that hasn't been taken by the start of that
	// minute expires, whether it's waiting or hasn't been queued yet. Urgent mail can't have one.
	Cutoff *int
}

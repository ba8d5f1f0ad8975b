// Decides how many newsletters an hour one address sends to one provider, from that provider's
// replies.

import ../units {
  Count, Fraction, Kind, Minute, Positive, Reply, minutes_per_day, minutes_per_hour, whole,
}

// How an address finds the newsletters that each provider will bear. An allowance is in newsletters
// an hour, and each route keeps its own.
pub data Ramp {
  starting_allowance: Positive,
  // The providers that start at some other allowance.
  provider_starts: List<ProviderStart>,
  policy: Policy,
}

pub data ProviderStart { provider: Text, allowance: Positive }

pub fn Ramp.start_for(self, provider: Str) -> Positive {
  @provider_starts.first_where(each => each.provider == provider)?.allowance
    else @starting_allowance
}

// How an allowance moves.
pub data Policy {
  lowest: Positive,
  highest: Positive,
  // The share that it gains after a good day on which some hour used all of it.
  growth: Fraction,
  // The share that it loses in a step back.
  cut: Fraction,
  // It steps back if more than this share of a day's taken newsletters bounce.
  bounce_limit: Fraction,
  // For how many days it can't grow, after the day of a step back.
  rest_days: Count,
}

pub fn Policy.allows(self, allowance: Int) -> Bool { @lowest <= allowance <= @highest }

// From `minute` on, the route has this allowance.
pub data Step { minute: Minute, allowance: Positive, reason: Reason }

pub type Reason = start | growth | deferral | bounces

// What a route has done in the present clock hour. The counts here and below are of newsletters.
type Hour { taken: Size = 0, has_offered: Bool = false, is_paused: Bool = false }

type Day { taken: Size = 0, bounced: Size = 0, most_in_an_hour: Size = 0 }

// The ramp of one route during a run.
pub type Allowance {
  policy: Policy,
  hourly: Positive,
  // The start, and then each change of `hourly`.
  pub readonly steps: List<Step>,
  this_hour: Hour = Hour {},
  today: Day = Day {},
  // The first day that can earn growth. The days before it had a step back, or are its rest.
  grows_from: Size = 0,
}

pub fn Allowance.new(policy: Policy, start: Positive) -> Allowance {
  require policy.allows(start)

  Allowance { policy, hourly: start, steps: [Step { minute: 0, allowance: start, reason: :start }] }
}

// Returns how many more newsletters may be offered in this hour.
pub fn Allowance.room(self) -> Int {
  if @this_hour.is_paused { 0 } else { @hourly - @this_hour.taken }
}

// Call this for each minute in turn, before its mail.
pub fn Allowance.start_minute(edit self, now: Minute) {
  if now % minutes_per_hour == 0 { @this_hour = Hour {} }
  if now > 0 and now % minutes_per_day == 0 {
    @judge_day(now)
    @today = Day {}
  }
}

fn Allowance.judge_day(edit self, midnight: Minute) {
  day = midnight / minutes_per_day - 1
  if @today.bounced * whole > @today.taken * @policy.bounce_limit {
    @step_back(midnight, day, :bounces)
  } else if @today.most_in_an_hour >= @hourly and day >= @grows_from {
    grown = (@hourly * (whole + @policy.growth)).ceil_div(whole)
    @move_to(min(grown, @policy.highest), midnight, :growth)
  }
}

// Takes in the reply to a batch of any kind.
pub fn Allowance.hear(edit self, kind: Kind, now: Minute, reply: Reply) {
  if kind is :newsletter {
    @this_hour.has_offered = true
    @this_hour.taken += reply.taken()
    @today.taken += reply.taken()
    @today.bounced += reply.bounced
    @today.most_in_an_hour = max(@today.most_in_an_hour, @this_hour.taken)
  }

  if reply.deferred > 0 and @this_hour.has_offered and not @this_hour.is_paused {
    @this_hour.is_paused = true
    @step_back(now, now / minutes_per_day, :deferral)
  }
}

// The rest follows `day`, which is the day that the step belongs to.
fn Allowance.step_back(edit self, now: Minute, day: Size, reason: Reason) {
  @grows_from = day + 1 + @policy.rest_days
  @move_to(max(@hourly * (whole - @policy.cut) / whole, @policy.lowest), now, reason)
}

fn Allowance.move_to(edit self, allowance: Positive, now: Minute, reason: Reason) {
  if allowance != @hourly { @steps.push(Step { minute: now, allowance, reason }) }
  @hourly = allowance
}

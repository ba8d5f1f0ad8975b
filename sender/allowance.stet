// Decides how many newsletters an hour one address sends to one provider, from that provider's
// replies.

import ../units {
  Count, Fraction, Kind, Minute, Positive, Reply, minutes_per_day, minutes_per_hour, whole,
}
import ./course {
  Course, bounced_on, busiest_hour_on, course_at, deferred_newsletters_in, has_offered_in,
  is_paused_in, kept_allowance, moves_of, newsletters_in, room_at,
}
import ./history { Heard, newsletters_on, offered }

// How an address finds the newsletters that each provider will bear. An allowance is in newsletters
// an hour, and each route keeps its own.
pub data Ramp {
  starting_allowance: Positive,
  // The providers that start at some other allowance.
  provider_starts: List<ProviderStart>,
  policy: Policy,
}

pub data ProviderStart { provider: Text, allowance: Positive }

// This is the allowance that it lists for the provider, or else its general one.
pub spec fn Ramp.starts_at(self, provider: Str, allowance: Int) -> Bool {
  if any each in @provider_starts { each.provider == provider } {
    any each in @provider_starts { each.provider == provider and each.allowance == allowance }
  } else {
    allowance == @starting_allowance
  }
}

pub fn Ramp.start_for(self, provider: Str) -> Positive {
  claim @starts_at(provider, result)

  @provider_starts.first_where(each => each.provider == provider)?.allowance
    else @starting_allowance
}

// How an allowance moves.
pub data Policy {
  lowest: Positive,
  highest: Positive,
  // The share that it gains after a good day on which some hour used all of it.
  growth: Fraction,
  // The share that it loses in a step back.
  cut: Fraction,
  // It steps back if more than this share of a day's taken newsletters bounce.
  bounce_limit: Fraction,
  // For how many days it can't grow, after the day of a step back.
  rest_days: Count,
}

pub fn Policy.allows(self, allowance: Int) -> Bool { @lowest <= allowance <= @highest }

// From `minute` on, the route has this allowance.
pub data Step { minute: Minute, allowance: Positive, reason: Reason }

pub type Reason = start | growth | deferral | bounces

// What a route has done in the present clock hour. The counts here and below are of newsletters.
type Hour { taken: Size = 0, has_offered: Bool = false, is_paused: Bool = false }

type Day { taken: Size = 0, bounced: Size = 0, most_in_an_hour: Size = 0 }

// The part of an allowance that lasts from day to day.
type Level {
  hourly: Positive,
  // The start, and then each change of `hourly`.
  steps: List<Step>,
  // The first day that can earn growth. The days before it had a step back, or are its rest.
  grows_from: Size = 0,
}

spec fn Level.course(self) -> Course {
  Course { allowance: @hourly, grows_from: @grows_from, moves: moves_of(@steps) }
}

spec fn Level.is_within(self, policy: Policy) -> Bool {
  policy.lowest <= @hourly <= policy.highest
    and every step in @steps { policy.lowest <= step.allowance <= policy.highest }
}

// The ramp of one route during a run.
pub type Allowance {
  pub readonly policy: Policy,
  level: Level,
  this_hour: Hour = Hour {},
  today: Day = Day {},
  pub readonly start: ProofOnly<Positive>,
  // Every reply that it has heard in this run.
  pub readonly heard: ProofOnly<List<Heard>> = proof_only([]),
  // How many minutes have started.
  pub readonly clock: ProofOnly<Size> = proof_only(0),
}
  claim every each in @heard { each.minute < @clock }
  // It's what its settings, the clock and those replies make it, and the route has kept to that.
  claim @level.course() == course_at(@policy, @start, @heard, @now())
  claim kept_allowance(@policy, @start, @heard)
  // Whatever the replies, it's never outside the lowest and the highest.
  claim @level.is_within(@policy)
  // Nor does any hour go over the highest, or have two batches of newsletters deferred.
  claim every hour: Int { newsletters_in(@heard, hour) <= @policy.highest }
  claim every hour: Int { deferred_newsletters_in(@heard, hour) <= 1 }
  claim @this_hour.is_paused or deferred_newsletters_in(@heard, @now() / 60) == 0
  // The counts are those of the latest hour and day.
  claim @this_hour.taken == newsletters_in(@heard, @now() / 60)
  claim @this_hour.has_offered == has_offered_in(@heard, @now() / 60)
  claim @this_hour.is_paused == is_paused_in(@heard, @now() / 60)
  claim @today.taken == newsletters_on(@heard, @now() / 1440)
  claim @today.bounced == bounced_on(@heard, @now() / 1440)
  claim @today.most_in_an_hour == busiest_hour_on(@heard, @now() / 1440)
  claim @this_hour.is_paused or @this_hour.taken <= @level.hourly

// The latest minute that has started, or 0 if none has.
spec fn Allowance.now(self) -> Int { max(@clock - 1, 0) }

// How many more newsletters its settings, the clock and its replies allow in this minute.
pub spec fn Allowance.room_at(self, now: Int) -> Int { room_at(@policy, @start, @heard, now) }

pub fn Allowance.new(policy: Policy, start: Positive) -> Allowance {
  require policy.allows(start)

  claim result.policy == policy and result.start == start
  claim result.heard.size == 0 and result.clock == 0

  steps: List<Step> = [Step { minute: 0, allowance: start, reason: :start }]
  Allowance { policy, level: Level { hourly: start, steps }, start: proof_only(start) }
}

pub fn Allowance.steps(self) -> [Step] {
  claim moves_of(result) == course_at(@policy, @start, @heard, @now()).moves
  claim every step in result { @policy.lowest <= step.allowance <= @policy.highest }

  @level.steps
}

// Returns how many more newsletters may be offered in this hour.
pub fn Allowance.room(self) -> Size {
  claim result == @room_at(@now())

  if @this_hour.is_paused { 0 } else { @level.hourly - @this_hour.taken }
}

// Call this for each minute in turn, before its mail.
pub fn Allowance.start_minute(edit self, now: Minute) {
  proved require now == @clock

  claim @clock == now + 1 and @heard == old @heard
  claim @policy == old @policy and @start == old @start

  if now % minutes_per_hour == 0 { @this_hour = Hour {} }
  if now > 0 and now % minutes_per_day == 0 {
    @level.judge(@policy, @today, now)
    @today = Day {}
  }

  @clock = proof_only(now + 1)
}

// Takes in the reply to a batch of any kind.
pub fn Allowance.hear(edit self, kind: Kind, now: Minute, reply: Reply) {
  proved require now + 1 == @clock
  proved require if kind is :newsletter { 0 < offered(reply) <= @room() }

  claim @heard == old @heard + [Heard { minute: now, kind, reply }] and @clock == old @clock
  claim @policy == old @policy and @start == old @start

  if kind is :newsletter {
    @this_hour.has_offered = true
    @this_hour.taken += reply.taken()
    @today.taken += reply.taken()
    @today.bounced += reply.bounced
    @today.most_in_an_hour = max(@today.most_in_an_hour, @this_hour.taken)
  }

  if reply.deferred > 0 and @this_hour.has_offered and not @this_hour.is_paused {
    @this_hour.is_paused = true
    @level.step_back(@policy, now, now / minutes_per_day, :deferral)
  }

  @heard = proof_only(@heard + [Heard { minute: now, kind, reply }])
}

fn Level.judge(edit self, policy: Policy, ended: Day, midnight: Minute) {
  proved require @is_within(policy) and midnight > 0 and midnight % 1440 == 0

  claim @is_within(policy)
  claim @course() == (old self).course()
    .judged(policy, midnight / 1440 - 1, ended.taken, ended.bounced, ended.most_in_an_hour)

  day = midnight / minutes_per_day - 1
  if ended.bounced * whole > ended.taken * policy.bounce_limit {
    @step_back(policy, midnight, day, :bounces)
  } else if ended.most_in_an_hour >= @hourly and day >= @grows_from {
    grown = (@hourly * (whole + policy.growth)).ceil_div(whole)
    @move_to(min(grown, policy.highest), midnight, :growth)
  }
}

// The rest follows `day`, which is the day that the step belongs to.
fn Level.step_back(edit self, policy: Policy, now: Minute, day: Size, reason: Reason) {
  proved require @is_within(policy)

  claim @course() == (old self).course().stepped_back(policy, now, day, reason)
  claim @is_within(policy) and @hourly <= old @hourly

  @grows_from = day + 1 + policy.rest_days
  @move_to(max(@hourly * (whole - policy.cut) / whole, policy.lowest), now, reason)
}

fn Level.move_to(edit self, allowance: Positive, now: Minute, reason: Reason) {
  if allowance != @hourly { @steps.push(Step { minute: now, allowance, reason }) }
  @hourly = allowance
}

// The allowance that follows from one route's replies and the clock, for the claims on ramps. None
// of this runs.

import ./allowance { Policy, Reason, Step }
import ./history { Heard, newsletters_on, offered }

spec fn is_newsletter_in(each: Heard, hour: Int) -> Bool {
  each.kind is :newsletter and each.minute / 60 == hour
}

// The newsletters that were delivered or bounced in one clock hour.
pub spec fn newsletters_in(heard: [Heard], hour: Int) -> Int {
  heard.sum(each => if is_newsletter_in(each, hour) {
    each.reply.delivered + each.reply.bounced
  } else {
    0
  })
}

pub spec fn bounced_on(heard: [Heard], day: Int) -> Int {
  heard.sum(each => if each.kind is :newsletter and each.minute / 1440 == day {
    each.reply.bounced
  } else {
    0
  })
}

// The most newsletters that were taken in any one hour of this day.
pub spec fn busiest_hour_on(heard: [Heard], day: Int) -> Int {
  claim if every each in heard { each.minute / 1440 != day } { result == 0 }

  latest = heard.last() else return 0
  earlier = busiest_hour_on(heard[..heard.size - 1], day)
  if latest.minute / 1440 != day or latest.kind is not :newsletter { return earlier }
  max(earlier, newsletters_in(heard, latest.minute / 60))
}

pub spec fn has_offered_in(heard: [Heard], hour: Int) -> Bool {
  heard.count(each => is_newsletter_in(each, hour)) > 0
}

// The batches of newsletters that were deferred in this hour, wholly or partly.
pub spec fn deferred_newsletters_in(heard: [Heard], hour: Int) -> Int {
  heard.count(each => is_newsletter_in(each, hour) and each.reply.deferred > 0)
}

// Some mail was deferred in this hour, with or after the hour's first newsletter.
pub spec fn is_paused_in(heard: [Heard], hour: Int) -> Bool {
  claim if every each in heard { each.minute / 60 != hour } { not result }

  latest = heard.last() else return false
  is_paused_in(heard[..heard.size - 1], hour)
    or (latest.minute / 60 == hour and latest.reply.deferred > 0 and has_offered_in(heard, hour))
}

pub spec data Move { minute: Int, allowance: Int, reason: Reason }

// Where a ramp stands, and how it got there. No day before `grows_from` can earn growth.
pub spec data Course { allowance: Int, grows_from: Int, moves: [Move] }

pub spec fn moves_of(steps: [Step]) -> [Move] {
  steps.map(step => Move { minute: step.minute, allowance: step.allowance, reason: step.reason })
}

pub spec fn Course.moved(self, allowance: Int, minute: Int, reason: Reason) -> Course {
  if allowance == @allowance { return self }
  Course { ..self, allowance, moves: @moves + [Move { minute, allowance, reason }] }
}

pub spec fn Course.stepped_back(
  self,
  policy: Policy,
  minute: Int,
  day: Int,
  reason: Reason,
) -> Course {
  allowance = max(@allowance * (1_000_000 - policy.cut) / 1_000_000, policy.lowest)
  Course { ..@moved(allowance, minute, reason), grows_from: day + policy.rest_days + 1 }
}

// What the midnight that ends this day does, given the day's newsletters.
pub spec fn Course.judged(
  self,
  policy: Policy,
  day: Int,
  taken: Int,
  bounced: Int,
  busiest_hour: Int,
) -> Course {
  midnight = (day + 1) * 1440
  if bounced * 1_000_000 > taken * policy.bounce_limit {
    return @stepped_back(policy, midnight, day, :bounces)
  }

  if busiest_hour < @allowance or day < @grows_from { return self }
  grown = (@allowance * (1_000_000 + policy.growth) + 999_999) / 1_000_000
  @moved(min(grown, policy.highest), midnight, :growth)
}

// The course in minute `now`, after these replies. This is given nothing else of the provider's,
// and nothing of any other route's.
pub spec fn course_at(policy: Policy, start: Int, heard: [Heard], now: Int) -> Course {
  decreases heard.size + max(now, 0)

  if heard.last() is some(latest) and latest.minute >= now {
    earlier = heard[..heard.size - 1]
    before = course_at(policy, start, earlier, now)
    if is_paused_in(earlier, now / 60) or not is_paused_in(heard, now / 60) { return before }
    return before.stepped_back(policy, now, now / 1440, :deferral)
  }

  if now <= 0 {
    return Course {
      allowance: start,
      grows_from: 0,
      moves: [Move { minute: 0, allowance: start, reason: :start }],
    }
  }

  previous = course_at(policy, start, heard, now - 1)
  if now % 1440 != 0 { return previous }

  day = now / 1440 - 1
  previous.judged(
    policy,
    day,
    newsletters_on(heard, day),
    bounced_on(heard, day),
    busiest_hour_on(heard, day),
  )
}

// How many more newsletters may be offered in minute `now`, after these replies.
pub spec fn room_at(policy: Policy, start: Int, heard: [Heard], now: Int) -> Int {
  if is_paused_in(heard, now / 60) { return 0 }
  course_at(policy, start, heard, now).allowance - newsletters_in(heard, now / 60)
}

// Each batch of newsletters was within the room that the replies before it had left.
pub spec fn kept_allowance(policy: Policy, start: Int, heard: [Heard]) -> Bool {
  latest = heard.last() else return true
  earlier = heard[..heard.size - 1]
  kept_allowance(policy, start, earlier)
    and if latest.kind is :newsletter {
      offered(latest.reply) <= room_at(policy, start, earlier, latest.minute)
    }
}

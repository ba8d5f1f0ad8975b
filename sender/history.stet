// The replies that one address has had from one provider, and the pacing that follows from them,
// for the claims on whole runs. None of this runs.

import ../units { Count, Kind, Minute, Reply }
import ./pacer { Pacing }

// A reply, with when it came and the kind of mail that it was for.
pub data Heard { minute: Minute, kind: Kind, reply: Reply }

pub spec fn offered(reply: Reply) -> Int { reply.delivered + reply.bounced + reply.deferred }

// All that a pacer remembers. `sent` is how many messages went in `minute`.
pub spec data Stance { pace: Int, backoff: Int, silent_until: Int, minute: Int, sent: Int }

pub spec fn Stance.room(self, now: Int) -> Int {
  if now < @silent_until { 0 } else if now == @minute { @pace - @sent } else { @pace }
}

pub spec fn Stance.after(self, pacing: Pacing, now: Int, reply: Reply) -> Stance {
  if reply.deferred > 0 {
    backoff = min(max(2 * @backoff, pacing.first_backoff), pacing.max_backoff)
    pace = if @backoff == 0 { @pace - @pace / 2 } else { @pace }
    return Stance { pace, backoff, silent_until: now + backoff, minute: now, sent: 0 }
  }

  left = @room(now) - offered(reply)
  if left > 0 {
    return Stance { ..self, backoff: 0, minute: now, sent: @pace - left }
  }

  raised = min(@pace + pacing.pace_step, pacing.max_pace)
  Stance { pace: raised, backoff: 0, silent_until: now + 1, minute: now, sent: 0 }
}

// This is given nothing of the provider's but its replies.
pub spec fn stance_after(pacing: Pacing, heard: [Heard]) -> Stance {
  latest = heard.last() else return Stance {
    pace: pacing.starting_pace,
    backoff: 0,
    silent_until: 0,
    minute: 0,
    sent: 0,
  }

  stance_after(pacing, heard[..heard.size - 1]).after(pacing, latest.minute, latest.reply)
}

// Each batch was within the room that the replies before it had left.
pub spec fn kept_pace(pacing: Pacing, heard: [Heard]) -> Bool {
  latest = heard.last() else return true
  earlier = heard[..heard.size - 1]
  kept_pace(pacing, earlier)
    and offered(latest.reply) <= stance_after(pacing, earlier).room(latest.minute)
}

pub spec fn delivered_of(heard: [Heard], kind: Kind) -> Int {
  heard.sum(each => if each.kind == kind { each.reply.delivered } else { 0 })
}

pub spec fn offered_in(heard: [Heard], minute: Int) -> Int {
  heard.sum(each => if each.minute == minute { offered(each.reply) } else { 0 })
}

// Nothing was offered within this many minutes of a deferral.
pub spec fn kept_backoff(heard: [Heard], minutes: Int) -> Bool {
  every later in 0..heard.size {
    every earlier in 0..later {
      heard[earlier].reply.deferred == 0 or heard[later].minute >= heard[earlier].minute + minutes
    }
  }
}

// The newsletters that were delivered or bounced on one day.
pub spec fn newsletters_on(heard: [Heard], day: Int) -> Int {
  heard.sum(each => if each.kind is :newsletter and each.minute / 1440 == day {
    each.reply.delivered + each.reply.bounced
  } else {
    0
  })
}

// The last of the limits goes on for the days after it.
pub spec fn warm_up_limit(limits: [Count], day: Int) -> Int? {
  if limits.size == 0 { none } else { limits[min(max(day, 0), limits.size - 1)] }
}

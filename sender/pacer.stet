// Decides how fast one address sends to one provider, from that provider's replies.

import ../units { Count, Minute, Positive, Reply }
import ./history { Stance, stance_after }

// How an address finds the speed that a provider will bear. A pace is in messages a minute.
pub data Pacing {
  starting_pace: Positive,
  max_pace: Positive,
  // What the pace gains after a minute in which all of it was used and nothing was deferred.
  pace_step: Count,
  // The minutes of silence after a deferral. They double while the deferrals go on.
  first_backoff: Positive,
  max_backoff: Positive,
}

pub fn Pacing.is_valid(self) -> Bool {
  @starting_pace <= @max_pace and @first_backoff <= @max_backoff
}

pub type Pacer {
  pub readonly pacing: Pacing,
  pub readonly pace: Positive,
  // The length of the latest backoff, or 0 if the latest batch was taken whole.
  backoff: Count = 0,
  resumes_at: Size = 0,
  last_sent_at: Minute = 0,
  sent_in_that_minute: Count = 0,
}
  claim @pacing.is_valid() and @pace <= @pacing.max_pace and @sent_in_that_minute < @pace

pub spec fn Pacer.stance(self) -> Stance {
  Stance {
    pace: @pace,
    backoff: @backoff,
    silent_until: @resumes_at,
    minute: @last_sent_at,
    sent: @sent_in_that_minute,
  }
}

pub fn Pacer.new(pacing: Pacing) -> Pacer {
  require pacing.is_valid()

  claim result.pacing == pacing and result.stance() == stance_after(pacing, [])

  Pacer { pacing, pace: pacing.starting_pace }
}

// Returns how many more messages may be sent in this minute.
pub fn Pacer.room(self, now: Minute) -> Count {
  claim result <= @pace and result == @stance().room(now)

  if now < @resumes_at { 0 } else { @pace - @sent_in(now) }
}

fn Pacer.sent_in(self, minute: Minute) -> Count {
  if minute == @last_sent_at { @sent_in_that_minute } else { 0 }
}

// What a reply does to a pacer that was `before`.
pub spec fn Pacer.has_heeded(self, before: Pacer, now: Minute, reply: Reply) -> Bool {
  // What was offered uses up this minute's room, even if the pace then rises.
  uses_room = @room(now) <= before.room(now) - reply.taken() - reply.deferred

  // A deferral never speeds the sender up, and is followed by silence.
  moves_pace = if reply.deferred > 0 { @pace <= before.pace } else { @pace >= before.pace }
  backs_off = every later: Minute {
    if reply.deferred > 0 and later < now + @pacing.first_backoff { @room(later) == 0 }
  }

  // The sender always tries again.
  resumes = every later: Minute {
    if later >= now + @pacing.max_backoff { @room(later) == @pace }
  }

  @pacing == before.pacing and uses_room and moves_pace and backs_off and resumes
}

// This is the only method that changes a pacer.
pub fn Pacer.hear(edit self, now: Minute, reply: Reply) {
  require reply.taken() + reply.deferred > 0
  require reply.taken() + reply.deferred <= @room(now)

  claim @has_heeded(old self, now, reply)
  claim @stance() == (old self).stance().after(@pacing, now, reply)

  sent = @sent_in(now) + reply.taken()
  @last_sent_at = now
  @sent_in_that_minute = 0

  if reply.deferred > 0 {
    // A run of deferrals is one piece of bad news, so only the first halves the pace.
    if @backoff == 0 { @pace = @pace.ceil_div(2) }
    @backoff = (@backoff * 2).clamp(@pacing.first_backoff, @pacing.max_backoff)
    @resumes_at = now + @backoff
    return
  }

  @backoff = 0
  if sent < @pace {
    @sent_in_that_minute = sent
  } else {
    @pace = min(@pace + @pacing.pace_step, @pacing.max_pace)
    @resumes_at = now + 1
  }
}

// One campaign's mail for one queue, and the minutes in which it's due.

import ../units { Count, Minute, Positive, is_cut_off_before }
import ./queue { Batch }

// A campaign's messages to one provider, which are spread evenly over its minutes.
pub data Mailing {
  campaign: Size,
  start: Minute,
  minutes: Positive,
  messages: Count,
  cutoff: Minute? = none,
} where if cutoff is some(minute) { minute > start }

// Returns the next minute in which it queues any of the messages that it has left after this one.
internal fn Mailing.next_minute(self, now: Minute, left: Count) -> Size {
  proved require now >= @start and left == @left_at(now + 1) and left > 0

  claim result > now and @left_at(result) == left and @left_at(result + 1) < left

  // Most mailings have mail in every minute, and this saves them a division.
  if @messages >= @minutes { return now + 1 }

  minute = @start + (@messages - left) * @minutes / @messages
  min(minute, @cutoff else minute)
}

// This rounds down, so a mailing's first message is always queued in its first minute.
internal fn Mailing.left_after(self, now: Minute) -> Count {
  claim if @start + @minutes <= now + 1 { result == 0 }
  claim result == @left_at(now + 1)

  // All that's left falls due at the cutoff, only to expire at once. So it's still counted.
  if @cutoff is some(cutoff) and cutoff <= now { return 0 }

  minutes_left = (@start + @minutes - (now + 1)).clamp(0, @minutes)
  @messages * minutes_left / @minutes
}

// How many messages are still to come, of some that are spread evenly over these minutes.
pub spec fn left_of_spread(messages: Count, minutes: Positive, elapsed: Int) -> Int {
  opaque

  claim 0 <= result <= messages
  claim if elapsed <= 0 { result == messages }
  claim if elapsed >= minutes { result == 0 }

  messages * min(max(minutes - elapsed, 0), minutes) / minutes
}

proof fn left_only_falls(messages: Count, minutes: Positive, earlier: Int, later: Int) {
  about left_of_spread(messages, minutes, earlier), left_of_spread(messages, minutes, later)
  claim if earlier <= later {
    left_of_spread(messages, minutes, later) <= left_of_spread(messages, minutes, earlier)
  }
}

// The batch has the campaign and the cutoff of one of these mailings.
pub spec fn is_from(batch: Batch, mailings: [Mailing]) -> Bool {
  any mailing in mailings {
    mailing.campaign == batch.campaign and mailing.cutoff == batch.cutoff
  }
}

// How many of its messages are still to come when this minute begins.
internal spec fn Mailing.left_at(self, minute: Int) -> Int {
  if is_cut_off_before(@cutoff, minute) { return 0 }
  left_of_spread(@messages, @minutes, minute - @start)
}

// How many messages these mailings queue before this minute.
pub spec fn due_before(mailings: [Mailing], end: Int) -> Int {
  mailings.sum(mailing => mailing.messages - mailing.left_at(end))
}

// The batches that these mailings queue in this minute, in their order.
pub spec fn due_in(mailings: [Mailing], minute: Minute) -> [Batch] {
  opaque
  mailings.flat_map(mailing => mailing.batch_in(minute))
}

// The one batch that it queues in this minute, or nothing.
internal spec fn Mailing.batch_in(self, minute: Minute) -> [Batch] {
  messages = @left_at(minute) - @left_at(minute + 1)
  if messages <= 0 { return [] }

  [
    Batch {
      campaign: @campaign,
      queued_at: u32(minute),
      messages: u32(messages),
      cutoff: @cutoff.map(cutoff => u32(cutoff)),
    },
  ]
}

internal proof fn due_in_adds_up(mailings: [Mailing], now: Minute) {
  claim due_in(mailings, now).sum(batch => batch.messages)
    == due_before(mailings, now + 1) - due_before(mailings, now)
  claim every batch in due_in(mailings, now) { batch.queued_at == now and is_from(batch, mailings) }

  if mailings.size > 0 { due_in_adds_up(mailings[..mailings.size - 1], now) }
}

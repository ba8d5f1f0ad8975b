// The mail that's still to come for one queue.

part proofs/schedule

import ../units { Count, Minute, Positive }
import ./queue { Batch, Queue, Tally, queued_before }

// A campaign's messages to one provider, which are spread evenly over its minutes.
pub data Mailing {
  campaign: Size,
  start: Minute,
  minutes: Positive,
  messages: Count,
  cutoff: Minute? = none,
} where if cutoff is some(minute) { minute > start }

// A mailing that has started, and how much of it hasn't been queued yet.
type Running { mailing: Mailing, left: Count }

pub type Schedule {
  // In order of their starts. Those before `started` are running or over.
  pub readonly mailings: List<Mailing>,
  started: Size = 0,
  running: List<Running> = [],
  // How many minutes have been released.
  pub readonly clock: ProofOnly<Size> = proof_only(0),
}
  claim @started <= @mailings.size
  claim every running in @running { @mailings.has(running.mailing) }
  claim are_in_order(@mailings)
  claim every mailing in @mailings[@started..] { mailing.start >= @clock }
  claim every running in @running { running.left == running.mailing.left_at(@clock) }
  claim @to_come() == total_of(@mailings) - due_before(@mailings, @clock)
  // The mailings that have been dropped from `running` had nothing left.
  claim every end: Int {
    if end >= @clock {
      left_in(@running, end) == left_of(@mailings[..@started], end)
    }
  }

// How many messages are still to come, of some that are spread evenly over these minutes.
pub spec fn left_of_spread(messages: Count, minutes: Positive, elapsed: Int) -> Int {
  opaque

  claim 0 <= result <= messages
  claim if elapsed <= 0 { result == messages }
  claim if elapsed >= minutes { result == 0 }

  messages * min(max(minutes - elapsed, 0), minutes) / minutes
}

pub spec fn Mailing.is_cut_off_before(self, minute: Int) -> Bool {
  @cutoff is some(cutoff) and cutoff < minute
}

// The batch has the campaign and the cutoff of one of these mailings.
pub spec fn is_from(batch: Batch, mailings: [Mailing]) -> Bool {
  any mailing in mailings { mailing.has_made(batch) }
}

spec fn Mailing.has_made(self, batch: Batch) -> Bool {
  @campaign == batch.campaign
    and (@cutoff else -1) == (batch.cutoff.map(minute => Int(minute)) else -1)
}

// How many of its messages are still to come when this minute begins.
spec fn Mailing.left_at(self, minute: Int) -> Int {
  if @is_cut_off_before(minute) { return 0 }
  left_of_spread(@messages, @minutes, minute - @start)
}

// How many messages these mailings queue before this minute.
pub spec fn due_before(mailings: [Mailing], end: Int) -> Int {
  mailings.sum(mailing => mailing.messages - mailing.left_at(end))
}

// The messages that haven't been queued yet.
pub spec fn Schedule.to_come(self) -> Int {
  @mailings[@started..].sum(mailing => mailing.messages) + @running.sum(running => running.left)
}

pub spec fn total_of(mailings: [Mailing]) -> Int { mailings.sum(mailing => mailing.messages) }

pub spec fn all_end_by(mailings: [Mailing], end: Int) -> Bool {
  every mailing in mailings { mailing.start + mailing.minutes <= end }
}

pub fn Schedule.new(mailings: [Mailing]) -> Schedule {
  claim is_permutation(result.mailings, mailings)
  claim result.to_come() == total_of(mailings) and total_of(result.mailings) == total_of(mailings)

  claim result.clock == 0

  Schedule { mailings: mailings.sorted_by(mailing => mailing.start) }
}

// Queues the mail that's due by the end of this minute.
pub fn Schedule.release(edit self, now: Minute, edit queue: Queue) {
  proved require now == @clock and queue.is_all_before(now + 1) and queue.clock() <= now

  claim queue.has_grown_from(old queue)
  claim every batch in queue.arrivals_since(old queue) { is_from(batch, @mailings) }

  // Each message is queued in the minute that it's due, and is marked with that minute.
  claim @clock == now + 1 and queue.is_all_before(now + 1)
  claim every end: Int {
    if end <= now {
      queued_before(queue.arrivals, end) == queued_before(old queue.arrivals, end)
    }
  }

  claim queue.tally == Tally { ..old queue.tally, queued: queue.tally.queued }
  claim identical(queue.delays, old queue.delays)

  // Each message moves from here to the queue, and all of them have when the last mailing ends.
  claim @to_come() + queue.tally.total() == old @to_come() + old queue.tally.total()
  claim if all_end_by(@mailings, now + 1) { @to_come() == 0 }
  claim identical(@mailings, old @mailings)
  claim queue.tally.bounced == old queue.tally.bounced

  while @mailings.get(@started) is some(mailing) and mailing.start <= now {
    @running.push(Running { mailing, left: mailing.messages })
    @started += 1
  }

  // Most queues get nothing in most minutes, and skipping the call saves much of a run's time.
  if not @running.is_empty() { queue_due(edit @running, now, edit queue) }
  @clock = proof_only(now + 1)

  prove @running.sum(each => each.left) == left_in(@running, now + 1)
  proof due_and_left(@mailings, @started, now + 1)
}

// Queues this minute's share of each running mailing, and drops those that have nothing left.
fn queue_due(edit mailings: List<Running>, now: Minute, edit queue: Queue) {
  proved require queue.is_all_before(now + 1) and queue.clock() <= now
  proved require every each in mailings { each.left == each.mailing.left_at(now) }

  claim every each in mailings { each.left == each.mailing.left_at(now + 1) }
  claim every each in mailings {
    any was in old mailings { was.mailing == each.mailing }
  }

  claim every end: Int {
    if end > now { left_in(mailings, end) == left_in(old mailings, end) }
  }

  claim queue.has_grown_from(old queue)
  claim every batch in queue.arrivals_since(old queue) {
    any each in old mailings { each.mailing.has_made(batch) }
  }

  claim queue.tally.total() + mailings.sum(each => each.left)
    == old queue.tally.total() + (old mailings).sum(each => each.left)
  claim queue.tally == Tally { ..old queue.tally, queued: queue.tally.queued }
  claim queue.is_all_before(now + 1) and identical(queue.delays, old queue.delays)
  claim every end: Int {
    if end <= now {
      queued_before(queue.arrivals, end) == queued_before(old queue.arrivals, end)
    }
  }

  for edit running in mailings {
    left = running.mailing.left_after(now)
    if left < running.left {
      queue.add(Batch {
        campaign: running.mailing.campaign,
        queued_at: u32(now),
        messages: u32(running.left - left),
        cutoff: running.mailing.cutoff.map(minute => u32(minute)),
      })

      running.left = left
    }
  }

  spec all = mailings
  mailings.retain(running => running.left > 0)
  prove every end: Int {
    if end > now { left_in(mailings, end) == left_in(old mailings, end) }
  } by {
    finished_have_nothing_left(all, now + 1, end)
  }
}

// This rounds down, so a mailing's first message is always queued in its first minute.
fn Mailing.left_after(self, now: Minute) -> Count {
  claim if @start + @minutes <= now + 1 { result == 0 }
  claim result == @left_at(now + 1)

  // All that's left falls due at the cutoff, only to expire at once. So it's still counted.
  if @cutoff is some(cutoff) and cutoff <= now { return 0 }

  minutes_left = (@start + @minutes - (now + 1)).clamp(0, @minutes)
  @messages * minutes_left / @minutes
}

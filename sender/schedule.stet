// The mail that's still to come for one queue.

import ../units { Count, Minute, Positive }
import ./queue { Batch, Queue }

// A campaign's messages to one provider, which are spread evenly over its minutes.
pub data Mailing { campaign: Size, start: Minute, minutes: Positive, messages: Count }

// A mailing that has started, and how much of it hasn't been queued yet.
type Running { mailing: Mailing, left: Count }

pub type Schedule {
  // In order of their starts. Those before `started` are running or over.
  pub readonly mailings: List<Mailing>,
  started: Size = 0,
  running: List<Running> = [],
}
  claim @started <= @mailings.size
  claim every running in @running { @mailings.has(running.mailing) }

// The messages that haven't been queued yet.
pub spec fn Schedule.to_come(self) -> Int {
  @mailings[@started..].sum(mailing => mailing.messages) + @running.sum(running => running.left)
}

pub spec fn total_of(mailings: [Mailing]) -> Int { mailings.sum(mailing => mailing.messages) }

pub spec fn all_end_by(mailings: [Mailing], end: Int) -> Bool {
  every mailing in mailings { mailing.start + mailing.minutes <= end }
}

pub fn Schedule.new(mailings: [Mailing]) -> Schedule {
  claim is_permutation(result.mailings, mailings)
  claim result.to_come() == total_of(mailings) and total_of(result.mailings) == total_of(mailings)

  Schedule { mailings: mailings.sorted_by(mailing => mailing.start) }
}

// Queues the mail that's due by the end of this minute.
pub fn Schedule.release(edit self, now: Minute, edit queue: Queue) {
  // Each message moves from here to the queue, and all of them have when the last mailing ends.
  claim @to_come() + queue.tally.total() == old @to_come() + old queue.tally.total()
  claim if all_end_by(@mailings, now + 1) { @to_come() == 0 }
  claim identical(@mailings, old @mailings)
  claim queue.tally.bounced == old queue.tally.bounced

  while @mailings.get(@started) is some(mailing) and mailing.start <= now {
    @running.push(Running { mailing, left: mailing.messages })
    @started += 1
  }

  for edit running in @running {
    left = running.mailing.left_after(now)
    if left < running.left {
      messages = running.left - left
      queue.add(Batch { campaign: running.mailing.campaign, queued_at: now, messages })
      running.left = left
    }
  }

  @running.retain(running => running.left > 0)
}

// This rounds down, so a mailing's first message is always queued in its first minute.
fn Mailing.left_after(self, now: Minute) -> Count {
  claim if @start + @minutes <= now + 1 { result == 0 }

  minutes_left = (@start + @minutes - (now + 1)).clamp(0, @minutes)
  @messages * minutes_left / @minutes
}

// The mail that's still to come for one queue.

import ../units { Count, Minute, Positive }
import ./queue { Batch, Queue }

// A campaign's messages to one provider, which are spread evenly over its minutes.
pub data Mailing { campaign: Size, start: Minute, minutes: Positive, messages: Count }

// A mailing that has started, and how much of it hasn't been queued yet.
type Running { mailing: Mailing, left: Count }

pub type Schedule {
  // In order of their starts. Those before `started` are running or over.
  mailings: List<Mailing>,
  started: Size = 0,
  running: List<Running> = [],
}
  claim @started <= @mailings.size

pub fn Schedule.new(mailings: [Mailing]) -> Schedule {
  Schedule { mailings: mailings.sorted_by(mailing => mailing.start) }
}

// Queues the mail that's due by the end of this minute.
pub fn Schedule.release(edit self, now: Minute, edit queue: Queue) {
  while @mailings.get(@started) is some(mailing) and mailing.start <= now {
    @running.push(Running { mailing, left: mailing.messages })
    @started += 1
  }

  for edit running in @running {
    left = running.mailing.left_after(now)
    if left < running.left {
      messages = running.left - left
      queue.add(Batch { campaign: running.mailing.campaign, queued_at: now, messages })
      running.left = left
    }
  }

  @running.retain(running => running.left > 0)
}

// This rounds down, so a mailing's first message is always queued in its first minute.
fn Mailing.left_after(self, now: Minute) -> Count {
  minutes_left = (@start + @minutes - (now + 1)).clamp(0, @minutes)
  @messages * minutes_left / @minutes
}

// Finds the delays that are the newsletters' doing, by comparing a run with one that has none.

import ./link { Link }
import ./units { Kind, Minute }

// The minutes in which newsletters held up one kind of urgent mail on one route. Such a minute ends
// with a message still waiting that would have gone by then, had the plan had no newsletters.
pub data Holdup {
  provider: Text,
  address: Text,
  kind: Kind,
  first_minute: Minute,
  last_minute: Minute,
  // How many such minutes there were. They needn't be consecutive.
  minutes: Size,
  // The most messages that were held up at once.
  peak_messages: Size,
}

// Watches one kind of mail from the address at position `at`.
pub type Watch { at: Size, holdup: Holdup }

pub fn Watch.new(provider: Str, address: Str, at: Size, kind: Kind) -> Watch {
  holdup = Holdup {
    provider,
    address,
    kind,
    first_minute: 0,
    last_minute: 0,
    minutes: 0,
    peak_messages: 0,
  }

  Watch { at, holdup }
}

// Call this at the end of every minute. `control` is the run without newsletters.
pub fn Watch.compare(edit self, now: Minute, actual: Link, control: Link) {
  // Both queues get the same messages, let them go in the same order and expire them at the same
  // age. So the longer one holds all that the shorter one does, and the difference is held up.
  held_up = @queued_in(actual) - @queued_in(control)
  if held_up <= 0 { return }

  if @holdup.minutes == 0 { @holdup.first_minute = now }
  @holdup.last_minute = now
  @holdup.minutes += 1
  @holdup.peak_messages = max(@holdup.peak_messages, held_up)
}

fn Watch.queued_in(self, link: Link) -> Int {
  link.sender.outboxes[@at].queue(@holdup.kind).tally.queued
}

pub fn Watch.finding(self) -> Holdup? {
  if @holdup.minutes > 0 { @holdup } else { none }
}

// How long delivered messages waited.

import ../units { Minute }

// The minutes from being queued to being delivered. A percentile is the shortest delay that at
// least that share of the messages didn't exceed.
pub data Delay { mean: F64, median: Minute, p95: Minute, p99: Minute, longest: Minute }

// `counts[n]` messages waited n minutes.
pub type Delays { counts: List<Size> = [] }

// No message waited for this long.
pub spec fn Delays.are_under(self, minutes: Int) -> Bool { @counts.size <= minutes }

// At least this share of the messages waited no longer, which isn't so of any shorter delay.
spec fn Delays.has_percentile(self, percent: Int, minutes: Int) -> Bool {
  0 <= minutes < @counts.size
    and @counts[..minutes].sum() * 100
      < @counts.sum() * percent
      <= @counts[..minutes + 1].sum() * 100
}

pub fn Delays.new() -> Delays { Delays {} }

pub fn Delays.add(edit self, minutes: Minute, messages: Size) {
  claim every limit: Int {
    if (old self).are_under(limit) and minutes < limit { @are_under(limit) }
  }

  if messages == 0 { return }
  @counts.grow_to(minutes + 1, 0)
  @counts[minutes] += messages
}

pub fn Delays.add_all(edit self, other: Delays) {
  claim every limit: Int {
    if (old self).are_under(limit) and other.are_under(limit) { @are_under(limit) }
  }

  for minutes, messages in other.counts { @add(minutes, messages) }
}

// Returns none if nothing was delivered.
pub fn Delays.summary(self) -> Delay? {
  claim if result is some(delay) { not @are_under(delay.longest) }
  claim (result is none) == (@counts.sum() == 0)
  claim if result is some(delay) {
    @has_percentile(50, delay.median)
      and @has_percentile(95, delay.p95)
      and @has_percentile(99, delay.p99)
      and @has_percentile(100, delay.longest)
  }

  total = @counts.sum()
  if total == 0 { return none }

  var minutes_waited = 0.0
  for minutes, messages in @counts { minutes_waited += F64(minutes) * F64(messages) }

  Delay {
    mean: minutes_waited / F64(total),
    median: @percentile(50, total),
    p95: @percentile(95, total),
    p99: @percentile(99, total),
    longest: @percentile(100, total),
  }
}

fn Delays.percentile(self, percent: Int, total: Size) -> Minute {
  claim if total == @counts.sum() and total * percent > 0 { @has_percentile(percent, result) }

  var seen = 0
  for minutes, messages in @counts {
    invariant seen == @counts[..minutes].sum()

    seen += messages
    if seen * 100 >= total * percent { return minutes }
  }

  panic("the counts add up to the total")
}

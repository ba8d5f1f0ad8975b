// The batches that wait in one queue, in the order that they came.
//
// A cutoff can take batches from anywhere in the queue. Searching for them would cost the length of
// the queue at each cutoff, so they're only counted out then, and dropped when they reach the
// front.

import ../units { Count, Minute, is_cut_off_before }
import ./queue { Batch }

pub type Backlog {
  // The first is still waiting, but others may have been cut off.
  batches: Deque<Batch> = Deque(),
  // For each cutoff that's still to come, how many of the waiting messages have it.
  by_cutoff: Map<Int, Size> = Map(),
  // The cutoffs before this minute have passed.
  pub readonly clock: Size = 0,
}
  claim if @batches.first() is some(batch) { not is_cut_off_before(batch.cutoff, @clock) }
  claim every cutoff: Int {
    if cutoff >= @clock {
      (@by_cutoff.get(cutoff) else 0) == with_cutoff(@batches.items(), cutoff)
    }
  }

pub spec fn with_cutoff(batches: [Batch], minute: Int) -> Int {
  batches.sum(batch => if batch.cutoff is some(cutoff) and cutoff == minute {
    batch.messages
  } else {
    0
  })
}

pub spec fn uncut(batches: [Batch], clock: Int) -> [Batch] {
  batches.filter(batch => not is_cut_off_before(batch.cutoff, clock))
}

// The batches that are still waiting.
pub spec fn Backlog.items(self) -> [Batch] {
  opaque

  claim every batch in result { not is_cut_off_before(batch.cutoff, @clock) }

  uncut(@batches.items(), @clock)
}

pub fn Backlog.new() -> Backlog {
  claim result.items().size == 0 and result.clock == 0

  Backlog {}
}

pub fn Backlog.first(self) -> Batch? {
  claim result == @items().first()

  @batches.first()
}

pub fn Backlog.push(edit self, batch: Batch) {
  proved require not is_cut_off_before(batch.cutoff, @clock)

  claim @items() == old @items() + [batch] and @clock == old @clock

  @batches.push_back(batch)
  if batch.cutoff is some(cutoff) { @by_cutoff.get_or_insert(cutoff, 0) += batch.messages }
}

// They're the earlier batches, without this many of the first one's messages.
pub spec fn are_left_after(batches: [Batch], earlier: [Batch], messages: Int) -> Bool {
  first = earlier.first() else return false
  if messages == first.messages { return batches == earlier[1..] }

  batches.first() is some(rest)
    and rest.messages == first.messages - messages
    and rest == Batch { ..first, messages: rest.messages }
    and batches == earlier.with_item_at(0, rest)
}

// Removes some or all of the first batch's messages. The rest keep their place.
pub fn Backlog.remove_first(edit self, messages: Count) {
  require @first() is some(batch) and messages <= batch.messages

  claim are_left_after(@items(), old @items(), messages) and @clock == old @clock

  first = @batches.pop_front() else never
  if first.cutoff is some(cutoff) { @by_cutoff[cutoff] -= messages }

  left = first.messages - messages
  if left > 0 {
    @batches.push_front(Batch { ..first, messages: u32(left) })
  } else {
    drop_cut_off(edit @batches, @clock)
  }
}

// Call this for each minute in turn. Removes the messages whose cutoff it is, and returns how many.
pub inline fn Backlog.cut_off(edit self, now: Minute) -> Size {
  proved require now == @clock

  claim @clock == now + 1 and result == with_cutoff(old @items(), now)
  claim @items() == uncut(old @items(), now + 1)

  proof one_more_cutoff(@batches.items(), now)
  @clock = now + 1

  // Most queues have no cutoffs, and this saves them a hash in every minute.
  if @by_cutoff.is_empty() { return 0 }

  messages = @by_cutoff.swap_remove(now) else return 0
  drop_cut_off(edit @batches, @clock)
  messages
}

fn drop_cut_off(edit batches: Deque<Batch>, clock: Size) {
  claim if batches.first() is some(batch) { not is_cut_off_before(batch.cutoff, clock) }
  claim uncut(batches.items(), clock) == uncut(old batches.items(), clock)
  claim every cutoff: Int {
    if cutoff >= clock {
      with_cutoff(batches.items(), cutoff) == with_cutoff(old batches.items(), cutoff)
    }
  }

  while batches.first() is some(batch) and batch.cutoff is some(cutoff) and cutoff < clock {
    decreases batches.size

    batches.pop_front()
  }
}

proof fn one_more_cutoff(batches: [Batch], now: Int) {
  claim uncut(uncut(batches, now), now + 1) == uncut(batches, now + 1)
  claim with_cutoff(uncut(batches, now), now) == with_cutoff(batches, now)
  claim if with_cutoff(batches, now) == 0 {
    every batch in batches {
      is_cut_off_before(batch.cutoff, now + 1) == is_cut_off_before(batch.cutoff, now)
    }
  }
}

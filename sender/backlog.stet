// The batches that wait in one queue, in the order that they came.
//
// A cutoff can take batches from anywhere in the queue. Searching for them would cost the length of
// the queue at each cutoff, so they're only counted out then, and dropped when they reach the
// front.

import ../units { Count, Minute }
import ./queue { Batch }

pub type Backlog {
  // The first is still waiting, but others may have been cut off.
  batches: Deque<Batch> = Deque(),
  // For each cutoff that's still to come, how many of the waiting messages have it.
  by_cutoff: Map<Int, Size> = Map(),
  // The cutoffs before this minute have passed.
  pub readonly clock: Size = 0,
}

// The batches that are still waiting.
pub spec fn Backlog.items(self) -> [Batch] {
  @batches.items().filter(batch => not batch.is_cut_off_before(@clock))
}

pub fn Backlog.new() -> Backlog { Backlog {} }

pub fn Backlog.first(self) -> Batch? { @batches.first() }

pub fn Backlog.push(edit self, batch: Batch) {
  @batches.push_back(batch)
  if batch.cutoff is some(cutoff) { @by_cutoff.get_or_insert(cutoff, 0) += batch.messages }
}

// Removes some or all of the first batch's messages. The rest keep their place.
pub fn Backlog.remove_first(edit self, messages: Count) {
  require @first() is some(batch) and messages <= batch.messages

  first = @batches.pop_front() else never
  if first.cutoff is some(cutoff) { @by_cutoff[cutoff] -= messages }

  left = first.messages - messages
  if left > 0 {
    @batches.push_front(Batch { ..first, messages: u32(left) })
  } else {
    drop_cut_off(edit @batches, @clock)
  }
}

// Call this for each minute in turn. Removes the messages whose cutoff it is, and returns how many.
pub fn Backlog.cut_off(edit self, now: Minute) -> Size {
  @clock = now + 1

  // Most queues have no cutoffs, and this saves them a hash in every minute.
  if @by_cutoff.is_empty() { return 0 }

  messages = @by_cutoff.swap_remove(now) else return 0
  drop_cut_off(edit @batches, @clock)
  messages
}

fn drop_cut_off(edit batches: Deque<Batch>, clock: Size) {
  while batches.first() is some(batch) and batch.is_cut_off_before(clock) { batches.pop_front() }
}

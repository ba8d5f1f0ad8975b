// The mail that's still to come for one queue.
//
// This file has the code that runs. The terms and lemmas about a mailing are in mailing.stet, and
// those about a schedule's own fields are in proofs/schedule.stet.

part proofs/schedule

import ../units { Count, Minute }
import ./mailing { Mailing, due_before, due_in, due_in_adds_up, is_from }
import ./queue { Batch, Queue, Tally, queued_before }

// How far a mailing has got, and when its next batch is due.
type Cursor {
  // The mailing's position in the schedule.
  at: Size,
  // The minute of its next batch.
  minute: Size,
  // How much of the mailing hasn't been queued yet.
  left: Count,
}

// A mailing rests if its next batch is further off than this. Passing over it for this many minutes
// costs less than a trip through the heap.
const short_gap = 16

pub type Schedule {
  // In order of their starts, which is also the order in which they queue a minute's mail.
  pub readonly mailings: List<Mailing>,
  // These cursors are looked at in each minute, and are in the order of their mailings.
  running: List<Cursor> = [],
  // These cost nothing until their minute comes.
  resting: Heap<Cursor>,
  // How many minutes have been released.
  pub readonly clock: ProofOnly<Size> = proof_only(0),
}
  claim are_in_start_order(@mailings)
    and are_in_mailing_order(@running)
    and is_heap(@resting.items(), is_sooner)
  // Each mailing that has mail left has one cursor, at the next minute that it has any due.
  claim mark_next_batches(@running, @mailings, @clock)
    and mark_next_batches(@resting.items(), @mailings, @clock)
  claim (every cursor in @running { cursor.left > 0 })
    and every cursor in @resting.items() { cursor.left > 0 }
  claim every at in 0..@mailings.size {
    cursors_of(@running, at) + cursors_of(@resting.items(), at)
      == if @mailings[at].left_at(@clock) > 0 { 1 } else { 0 }
  }

fn is_sooner(one: Cursor, other: Cursor) -> Bool { one.minute < other.minute }

pub fn Schedule.new(mailings: [Mailing]) -> Schedule {
  claim is_permutation(result.mailings, mailings)
  claim result.clock == 0

  sorted = mailings.sorted_by(mailing => mailing.start)
  var resting = Heap<Cursor>()
  for at, mailing in sorted {
    invariant is_heap(resting.items(), is_sooner) and mark_next_batches(resting.items(), sorted, 0)
    invariant every n in 0..sorted.size {
      cursors_of(resting.items(), n) == if n < at and sorted[n].messages > 0 { 1 } else { 0 }
    }

    if mailing.messages == 0 { continue }
    resting.push(Cursor { at, minute: mailing.start, left: mailing.messages }, is_sooner)
  }

  Schedule { mailings: sorted, resting }
}

// Queues the mail that's due by the end of this minute.
pub inline fn Schedule.release(edit self, now: Minute, edit queue: Queue) {
  proved require now == @clock and queue.is_all_before(now + 1) and queue.clock() <= now

  // Each mailing queues just its share of the minute, in one batch, and they go in their order.
  claim queue.arrivals == old queue.arrivals + due_in(@mailings, now)

  claim queue.has_grown_from(old queue)
  claim every batch in queue.arrivals_since(old queue) { is_from(batch, @mailings) }

  // Each message is queued in the minute that it's due, and is marked with that minute.
  claim @clock == now + 1 and queue.is_all_before(now + 1)
  claim every end: Int {
    if end <= now {
      queued_before(queue.arrivals, end) == queued_before(old queue.arrivals, end)
    }
  }

  claim queue.tally == Tally { ..old queue.tally, queued: queue.tally.queued }
  claim identical(queue.delays, old queue.delays)

  // Each message moves from here to the queue.
  claim queue.tally.total() - old queue.tally.total()
    == due_before(@mailings, now + 1) - due_before(@mailings, now)
  claim queued_before(queue.arrivals, now + 1) == queue.tally.total()
  claim identical(@mailings, old @mailings)
  claim queue.tally.bounced == old queue.tally.bounced

  // Most queues get nothing in most minutes, and most cursors stay where they are. Skipping the
  // calls then saves much of a run's time.
  if @resting.peek() is some(first) and first.minute <= now {
    wake(edit @running, edit @resting, now)
  }

  proof resting_have_nothing_due(@running, @resting.items(), @mailings, now)
  proof cursors_queue_all(@running, @mailings, @mailings.size, now)
  proof due_in_adds_up(@mailings, now)

  if not @running.is_empty() {
    queue_due(@mailings, edit @running, now, edit queue)
    proof finished_have_no_cursor(@running, @mailings, now + 1)
    if not @running.all(cursor => cursor.is_soon(now)) {
      set_aside(edit @running, edit @resting, now)
    }
  }

  @clock = proof_only(now + 1)
}

// Puts the resting cursors whose minute has come in their places among the running ones.
fn wake(edit running: List<Cursor>, edit resting: Heap<Cursor>, now: Minute) {
  proved require is_heap(resting.items(), is_sooner)

  claim are_in_mailing_order(running) and is_heap(resting.items(), is_sooner)
  claim every cursor in resting.items() {
    cursor.minute > now and (old resting).items().has(cursor)
  }

  claim every cursor in running {
    (old running).has(cursor) or (old resting).items().has(cursor)
  }

  claim every at: Int {
    cursors_of(running, at) + cursors_of(resting.items(), at)
      == cursors_of(old running, at) + cursors_of((old resting).items(), at)
  }

  while resting.peek() is some(first) and first.minute <= now {
    decreases resting.size

    running.push(first)
    resting.pop(is_sooner)
  }

  running.sort_by_int(cursor => cursor.at)
}

// Queues the mail of each cursor whose minute has come, and moves that cursor on.
fn queue_due(mailings: [Mailing], edit cursors: List<Cursor>, now: Minute, edit queue: Queue) {
  proved require queue.is_all_before(now + 1) and queue.clock() <= now
  proved require mark_next_batches(cursors, mailings, now)
    and every cursor in cursors { cursor.left > 0 }

  claim mark_next_batches(cursors, mailings, now + 1)
  claim cursors.size == old cursors.size
    and every n, cursor in cursors { cursor.at == (old cursors)[n].at }
  claim every at: Int { cursors_of(cursors, at) == cursors_of(old cursors, at) }
  claim queue.arrivals == old queue.arrivals + queued_by(old cursors, mailings, now)
  claim queue.has_grown_from(old queue)
  claim queue.tally == Tally { ..old queue.tally, queued: queue.tally.queued }
  claim queue.is_all_before(now + 1) and identical(queue.delays, old queue.delays)

  for edit cursor in cursors { cursor.queue_due(mailings[cursor.at], now, edit queue) }
}

fn Cursor.queue_due(edit self, mailing: Mailing, now: Minute, edit queue: Queue) {
  proved require queue.is_all_before(now + 1) and queue.clock() <= now
  proved require @marks_next_batch(mailing, now) and @left > 0

  claim @marks_next_batch(mailing, now + 1) and @at == old @at
  claim queue.arrivals == old queue.arrivals + mailing.batch_in(now)
  claim queue.has_grown_from(old queue)
  claim queue.tally == Tally { ..old queue.tally, queued: queue.tally.queued }
  claim queue.is_all_before(now + 1) and identical(queue.delays, old queue.delays)

  if @minute > now { return }

  left = mailing.left_after(now)
  queue.add(Batch {
    campaign: mailing.campaign,
    queued_at: u32(now),
    messages: u32(@left - left),
    cutoff: mailing.cutoff.map(minute => u32(minute)),
  })

  @left = left
  if left > 0 { @minute = mailing.next_minute(now, left) }
}

fn Cursor.is_soon(self, now: Minute) -> Bool { @left > 0 and @minute <= now + short_gap }

// Drops the cursors that have nothing left, and rests those that are a long way off.
fn set_aside(edit running: List<Cursor>, edit resting: Heap<Cursor>, now: Minute) {
  proved require are_in_mailing_order(running) and is_heap(resting.items(), is_sooner)

  claim are_in_mailing_order(running) and is_heap(resting.items(), is_sooner)
  claim every cursor in running { cursor.left > 0 and (old running).has(cursor) }
  claim every cursor in resting.items() {
    (old resting).items().has(cursor) or cursor.left > 0 and (old running).has(cursor)
  }

  claim every at: Int {
    cursors_of(running, at) + cursors_of(resting.items(), at)
      == cursors_of(unfinished(old running), at) + cursors_of((old resting).items(), at)
  }

  for n, cursor in running {
    invariant every at: Int {
      cursors_of(resting.items(), at)
        == cursors_of((old resting).items(), at) + running[..n].count(
          each => each.at == at and each.left > 0 and each.minute > now + short_gap
        )
    }

    if cursor.left > 0 and not cursor.is_soon(now) { resting.push(cursor, is_sooner) }
  }

  running.retain(cursor => cursor.is_soon(now))
}

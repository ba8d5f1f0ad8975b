// Terms and lemmas about a schedule's own fields, which no other module sees. None of this runs.

part of schedule

spec fn are_in_start_order(mailings: [Mailing]) -> Bool {
  every later in 0..mailings.size {
    every earlier in 0..later { mailings[earlier].start <= mailings[later].start }
  }
}

spec fn are_in_mailing_order(cursors: [Cursor]) -> Bool {
  every later in 0..cursors.size {
    every earlier in 0..later { cursors[earlier].at <= cursors[later].at }
  }
}

spec fn cursors_of(cursors: [Cursor], at: Int) -> Int { cursors.count(cursor => cursor.at == at) }

spec fn unfinished(cursors: [Cursor]) -> [Cursor] { cursors.filter(cursor => cursor.left > 0) }

// Unless the mailing is finished, it has nothing due before the cursor's minute, and some in it.
spec fn Cursor.marks_next_batch(self, mailing: Mailing, clock: Int) -> Bool {
  @left == mailing.left_at(clock)
    and if @left > 0 {
      @minute >= clock
        and @minute >= mailing.start
        and mailing.left_at(@minute) == @left
        and mailing.left_at(@minute + 1) < @left
    }
}

spec fn mark_next_batches(cursors: [Cursor], mailings: [Mailing], clock: Int) -> Bool {
  every cursor in cursors {
    cursor.at < mailings.size and cursor.marks_next_batch(mailings[cursor.at], clock)
  }
}

spec fn queued_by(cursors: [Cursor], mailings: [Mailing], now: Minute) -> [Batch] {
  cursors.flat_map(cursor => if mailings.get(cursor.at) is some(mailing) {
    mailing.batch_in(now)
  } else {
    []
  })
}

proof fn resting_have_nothing_due(
  running: [Cursor],
  resting: [Cursor],
  mailings: [Mailing],
  now: Minute,
) {
  require mark_next_batches(resting, mailings, now)
    and every cursor in resting { cursor.minute > now }
  require every at in 0..mailings.size {
    cursors_of(running, at) + cursors_of(resting, at)
      == if mailings[at].left_at(now) > 0 { 1 } else { 0 }
  }

  claim mark_next_batches(resting, mailings, now + 1)
  claim every at in 0..mailings.size {
    cursors_of(running, at) == 1
      or cursors_of(running, at) == 0 and mailings[at].left_at(now + 1) == mailings[at].left_at(now)
  }
}

// Cursors that are in order, and leave out no mailing with mail due, queue just what's due.
proof fn cursors_queue_all(cursors: [Cursor], mailings: [Mailing], end: Int, now: Minute) {
  require 0 <= end <= mailings.size
    and are_in_mailing_order(cursors)
    and every cursor in cursors { cursor.at < end }
  require every at in 0..end {
    cursors_of(cursors, at) == 1
      or cursors_of(cursors, at) == 0 and mailings[at].left_at(now + 1) == mailings[at].left_at(now)
  }

  claim queued_by(cursors, mailings, now) == due_in(mailings[..end], now)

  decreases end

  if end == 0 { return }
  if cursors.last() is some(last) and last.at == end - 1 {
    cursors_queue_all(cursors[..cursors.size - 1], mailings, end - 1, now)
  } else {
    cursors_queue_all(cursors, mailings, end - 1, now)
  }
}

proof fn finished_have_no_cursor(cursors: [Cursor], mailings: [Mailing], clock: Int) {
  require mark_next_batches(cursors, mailings, clock)

  claim every at in 0..mailings.size {
    cursors_of(unfinished(cursors), at)
      == if mailings[at].left_at(clock) > 0 { cursors_of(cursors, at) } else { 0 }
  }
}

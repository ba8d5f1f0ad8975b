// Terms and lemmas for the proofs about a schedule. None of this runs.

part of schedule

spec fn are_in_order(mailings: [Mailing]) -> Bool {
  every later in 0..mailings.size {
    every earlier in 0..later { mailings[earlier].start <= mailings[later].start }
  }
}

proof fn left_only_falls(messages: Count, minutes: Positive, earlier: Int, later: Int) {
  about left_of_spread(messages, minutes, earlier), left_of_spread(messages, minutes, later)
  claim if earlier <= later {
    left_of_spread(messages, minutes, later) <= left_of_spread(messages, minutes, earlier)
  }
}

spec fn are_in_place(turns: [Turn]) -> Bool {
  every later in 0..turns.size {
    every earlier in 0..later { turns[earlier].at <= turns[later].at }
  }
}

spec fn turns_of(turns: [Turn], at: Int) -> Int { turns.count(turn => turn.at == at) }

spec fn unfinished(turns: [Turn]) -> [Turn] { turns.filter(turn => turn.left > 0) }

// Unless the mailing is finished, it has nothing due before the turn's minute, and some in it.
spec fn Turn.is_right(self, mailing: Mailing, clock: Int) -> Bool {
  @left == mailing.left_at(clock)
    and if @left > 0 {
      @minute >= clock
        and @minute >= mailing.start
        and mailing.left_at(@minute) == @left
        and mailing.left_at(@minute + 1) < @left
    }
}

spec fn are_right(turns: [Turn], mailings: [Mailing], clock: Int) -> Bool {
  every turn in turns {
    turn.at < mailings.size and turn.is_right(mailings[turn.at], clock)
  }
}

spec fn queued_by(turns: [Turn], mailings: [Mailing], now: Minute) -> [Batch] {
  turns.flat_map(turn => if mailings.get(turn.at) is some(mailing) {
    mailing.due_in(now)
  } else {
    []
  })
}

proof fn resting_have_nothing_due(
  running: [Turn],
  resting: [Turn],
  mailings: [Mailing],
  now: Minute,
) {
  require are_right(resting, mailings, now) and every turn in resting { turn.minute > now }
  require every at in 0..mailings.size {
    turns_of(running, at) + turns_of(resting, at)
      == if mailings[at].left_at(now) > 0 { 1 } else { 0 }
  }

  claim are_right(resting, mailings, now + 1)
  claim every at in 0..mailings.size {
    turns_of(running, at) == 1
      or turns_of(running, at) == 0 and mailings[at].left_at(now + 1) == mailings[at].left_at(now)
  }
}

// Turns that are in order, and leave out no mailing with mail due, queue just what's due.
proof fn turns_queue_all(turns: [Turn], mailings: [Mailing], end: Int, now: Minute) {
  require 0 <= end <= mailings.size
    and are_in_place(turns)
    and every turn in turns { turn.at < end }
  require every at in 0..end {
    turns_of(turns, at) == 1
      or turns_of(turns, at) == 0 and mailings[at].left_at(now + 1) == mailings[at].left_at(now)
  }

  claim queued_by(turns, mailings, now) == due_in(mailings[..end], now)

  decreases end

  if end == 0 { return }
  if turns.last() is some(last) and last.at == end - 1 {
    turns_queue_all(turns[..turns.size - 1], mailings, end - 1, now)
  } else {
    turns_queue_all(turns, mailings, end - 1, now)
  }
}

proof fn due_in_adds_up(mailings: [Mailing], now: Minute) {
  claim due_in(mailings, now).sum(batch => batch.messages)
    == due_before(mailings, now + 1) - due_before(mailings, now)
  claim every batch in due_in(mailings, now) { batch.queued_at == now and is_from(batch, mailings) }

  if mailings.size > 0 { due_in_adds_up(mailings[..mailings.size - 1], now) }
}

proof fn finished_have_no_turn(turns: [Turn], mailings: [Mailing], clock: Int) {
  require are_right(turns, mailings, clock)

  claim every at in 0..mailings.size {
    turns_of(unfinished(turns), at)
      == if mailings[at].left_at(clock) > 0 { turns_of(turns, at) } else { 0 }
  }
}

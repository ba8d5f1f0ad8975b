// Terms and lemmas for the proofs about a schedule. None of this runs.

part of schedule

spec fn are_in_order(mailings: [Mailing]) -> Bool {
  every later in 0..mailings.size {
    every earlier in 0..later { mailings[earlier].start <= mailings[later].start }
  }
}

spec fn left_in(running: [Running], end: Int) -> Int {
  running.sum(each => each.mailing.left_at(end))
}

spec fn left_of(mailings: [Mailing], end: Int) -> Int { mailings.sum(each => each.left_at(end)) }

proof fn left_only_falls(messages: Count, minutes: Positive, earlier: Int, later: Int) {
  about left_of_spread(messages, minutes, earlier), left_of_spread(messages, minutes, later)
  claim if earlier <= later {
    left_of_spread(messages, minutes, later) <= left_of_spread(messages, minutes, earlier)
  }
}

proof fn finished_have_nothing_left(running: [Running], now: Int, end: Int) {
  require now <= end and every each in running { each.left == each.mailing.left_at(now) }

  claim left_in(running.filter(each => each.left > 0), end) == left_in(running, end)
}

// What isn't due is what the started mailings have left, and the whole of the others.
proof fn due_and_left(mailings: [Mailing], started: Int, end: Int) {
  require 0 <= started <= mailings.size and every each in mailings[started..] { each.start >= end }

  claim total_of(mailings) - due_before(mailings, end)
    == left_of(mailings[..started], end) + mailings[started..].sum(each => each.messages)
}

fn two_batches() -> Queue {
  var queue = Queue.new()
  queue.add(Batch { campaign: 0, queued_at: 0, messages: 10 })
  queue.add(Batch { campaign: 1, queued_at: 3, messages: 5 })
  queue
}

test "what a provider didn't take keeps its place and its age" {
  var queue = two_batches()
  queue.settle(now: 3, delivered: 6, bounced: 1)
  expect queue.oldest() == Batch { campaign: 0, queued_at: 0, messages: 3 }
  expect queue.tally == Tally { queued: 8, delivered: 6, bounced: 1 }

  queue.settle(now: 9, delivered: 3, bounced: 0)
  expect queue.oldest() == Batch { campaign: 1, queued_at: 3, messages: 5 }
  expect queue.delays.summary()?.mean == 5.0
}

test "mail expires in the minute that its lifetime is up" {
  var queue = two_batches()
  queue.expire(now: 29, lifetime: 30)
  expect queue.tally == Tally { queued: 15 }

  queue.expire(now: 30, lifetime: 30)
  expect queue.tally == Tally { queued: 5, expired: 10 }

  queue.expire(now: 500, lifetime: 30)
  expect queue.tally == Tally { expired: 15 } and queue.oldest() is none
}

test "a cutoff expires what's left of its own mail, at the front and behind other mail" {
  var queue = Queue.new()
  queue.add(Batch { campaign: 0, queued_at: 0, messages: 10, cutoff: 1 })
  queue.add(Batch { campaign: 1, queued_at: 0, messages: 5, cutoff: 2 })
  queue.add(Batch { campaign: 2, queued_at: 0, messages: 20, cutoff: 1 })
  queue.cut_off(0)
  queue.settle(now: 0, delivered: 6, bounced: 1)
  expect queue.tally == Tally { queued: 28, delivered: 6, bounced: 1 }

  queue.cut_off(1)
  expect queue.tally == Tally { queued: 5, delivered: 6, bounced: 1, expired: 23 }
  expect queue.oldest() == Batch { campaign: 1, queued_at: 0, messages: 5, cutoff: 2 }

  // Mail expires only once, whether its lifetime or its cutoff comes first.
  queue.expire(now: 1, lifetime: 1)
  queue.cut_off(2)
  expect queue.tally == Tally { delivered: 6, bounced: 1, expired: 28 } and queue.oldest() is none
}

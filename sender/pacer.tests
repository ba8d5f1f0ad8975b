const pacing = Pacing {
  starting_pace: 10,
  max_pace: 14,
  pace_step: 3,
  first_backoff: 2,
  max_backoff: 5,
}

fn accepted(messages: Count) -> Reply { Reply { delivered: messages, bounced: 0, deferred: 0 } }

const deferral = Reply { delivered: 0, bounced: 0, deferred: 1 }

test "the pace rises after each minute that used all of it, up to its limit" {
  var pacer = Pacer.new(pacing)
  pacer.hear(0, accepted(4))
  expect pacer.room(0) == 6 and pacer.room(1) == 10

  pacer.hear(0, Reply { delivered: 5, bounced: 1, deferred: 0 })
  expect pacer.room(0) == 0 and pacer.room(1) == 13

  pacer.hear(1, accepted(13))
  expect pacer.room(2) == 14
}

test "a run of deferrals halves the pace once, and doubles the backoff up to its limit" {
  var pacer = Pacer.new(pacing)
  for (now, resumes_at) in [(0, 2), (2, 6), (6, 11), (11, 16)] {
    pacer.hear(now, deferral)
    expect pacer.room(resumes_at - 1) == 0 and pacer.room(resumes_at) == 5
  }
}

test "a batch that's taken whole ends a run of deferrals" {
  var pacer = Pacer.new(pacing)
  pacer.hear(0, deferral)
  pacer.hear(2, accepted(1))
  pacer.hear(2, deferral)
  expect pacer.room(3) == 0 and pacer.room(4) == 3
}

test "the pace never falls to nothing" {
  var pacer = Pacer.new(Pacing { ..pacing, starting_pace: 1 })
  pacer.hear(0, deferral)
  expect pacer.room(2) == 1
}

fn delays_of(entries: [(Minute, Size)]) -> Delays {
  var delays = Delays.new()
  for (minutes, messages) in entries { delays.add(minutes, messages) }
  delays
}

expect delays_of([]).summary() is none
expect delays_of([(7, 0)]).summary() is none

test "each percentile is a delay that some message had" {
  expect delays_of([(0, 50), (2, 45), (10, 4), (70, 1), (99, 0)]).summary()
    == Delay { mean: 2.0, median: 0, p95: 2, p99: 10, longest: 70 }

  expect delays_of([(0, 49), (2, 45), (10, 4), (35, 2)]).summary()
    == Delay { mean: 2.0, median: 2, p95: 10, p99: 35, longest: 35 }
}

test "two routes' delays are weighed by their messages" {
  var delays = delays_of([(1, 3)])
  delays.add_all(delays_of([(9, 1)]))
  expect delays.summary() == Delay { mean: 3.0, median: 1, p95: 9, p99: 9, longest: 9 }
}

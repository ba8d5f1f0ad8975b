// Returns how many messages are queued in each of the first six minutes.
fn arrivals(mailings: [Mailing]) -> List<Int> {
  var schedule = Schedule.new(mailings), counts = List<Int>()
  for now in 0..6 {
    var queue = Queue.new()
    schedule.release(now, edit queue)
    counts.push(queue.tally.queued)
  }

  counts
}

const ten = Mailing { campaign: 0, start: 1, minutes: 4, messages: 10 }

expect arrivals([]) == [0, 0, 0, 0, 0, 0]
expect arrivals([ten]) == [0, 3, 2, 3, 2, 0]
expect arrivals([Mailing { ..ten, minutes: 1 }]) == [0, 10, 0, 0, 0, 0]
expect arrivals([Mailing { ..ten, messages: 1 }]) == [0, 1, 0, 0, 0, 0]
expect arrivals([Mailing { ..ten, messages: 0 }]) == [0, 0, 0, 0, 0, 0]

test "mailings can overlap, and be given in any order" {
  expect arrivals([Mailing { ..ten, start: 2 }, Mailing { ..ten, start: 0 }]) == [3, 2, 6, 4, 3, 2]
}

test "the largest mailing doesn't overflow" {
  most = 2_147_483_647
  expect arrivals([Mailing { ..ten, minutes: most, messages: most }]) == [0, 1, 1, 1, 1, 1]
}

import random

// Returns how many messages are queued in each of the first six minutes.
fn arrivals(mailings: [Mailing]) -> List<Int> {
  var schedule = Schedule.new(mailings), counts = List<Int>()
  for now in 0..6 {
    var queue = Queue.new()
    schedule.release(now, edit queue)
    counts.push(queue.tally.queued)
  }

  counts
}

const ten = Mailing { campaign: 0, start: 1, minutes: 4, messages: 10 }

expect arrivals([]) == [0, 0, 0, 0, 0, 0]
expect arrivals([ten]) == [0, 3, 2, 3, 2, 0]
expect arrivals([Mailing { ..ten, minutes: 1 }]) == [0, 10, 0, 0, 0, 0]
expect arrivals([Mailing { ..ten, messages: 1 }]) == [0, 1, 0, 0, 0, 0]
expect arrivals([Mailing { ..ten, messages: 0 }]) == [0, 0, 0, 0, 0, 0]

test "mailings can overlap, and be given in any order" {
  expect arrivals([Mailing { ..ten, start: 2 }, Mailing { ..ten, start: 0 }]) == [3, 2, 6, 4, 3, 2]
}

test "the largest mailing doesn't overflow" {
  most = 2_147_483_647
  expect arrivals([Mailing { ..ten, minutes: most, messages: most }]) == [0, 1, 1, 1, 1, 1]
}

// Some queue mail in each minute, and others wait for hours. Round numbers make many of them tie.
fn random_mailings(seed: Int) -> List<Mailing> {
  var rng = random.new(seed)
  List.filled_by(rng.below(20), campaign => {
    start = rng.below(10) * [1, 20][rng.below(2)]
    Mailing {
      campaign,
      start,
      minutes: [rng.between(1, 400), 60, 120, 240, 400][rng.below(5)],
      messages: rng.below([7, 40, 900][rng.below(3)]),
      cutoff: if rng.below(3) == 0 { start + rng.between(1, 400) } else { none },
    }
  })
}

// Returns each message's minute, campaign and cutoff. What a cutoff stops is due in that minute.
fn messages_of(mailing: Mailing) -> List<(Int, Int, Int?)> {
  List.filled_by(mailing.messages, n => {
    minute = mailing.start + n * mailing.minutes / mailing.messages
    (
      min(minute, mailing.cutoff else minute),
      Int(mailing.campaign),
      mailing.cutoff.map(at => Int(at)),
    )
  })
}

test "each message is queued in its minute, and ties go by start and then by place" (seed: Int) {
  mailings = random_mailings(seed)
  var schedule = Schedule.new(mailings), queue = Queue.new()
  for now in 0..600 { schedule.release(now, edit queue) }

  var queued = List<(Int, Int, Int?)>()
  while queue.oldest() is some(batch) {
    queued.grow_by(
      batch.messages,
      (Int(batch.queued_at), Int(batch.campaign), batch.cutoff.map(at => Int(at))),
    )
    queue.settle(600, batch.messages, 0)
  }

  expect queued == mailings.flat_map(messages_of)
    .sorted_by(((minute, at, _)) => (minute, mailings[at].start, at))
}

import ../provider { StartingScore }

const wary = Provider {
  name: "wary",
  cold_hourly_limit: 100,
  warm_hourly_limit: 1100,
  full_trust: 1000,
  starting_scores: [StartingScore { address: "known", score: 500 }],
  bounce_cost: 4,
  complaint_cost: 50,
  shared_complaint_cost: 10,
  complaint_delay: 90,
  daily_fade: 100_000,
}

// The addresses.
const stranger = 0
const known = 1

// The mailing lists.
const clean = ListQuality { bounce_rate: 0, complaint_rate: 0 }
const stale = ListQuality { bounce_rate: 100_000, complaint_rate: 0 }
const annoying = ListQuality { bounce_rate: 0, complaint_rate: 20_000 }

fn receiver_of(provider: Provider) -> Receiver {
  var receiver = Receiver.new(provider, ["stranger", "known"])
  receiver.start_minute(0)
  receiver
}

// Starts each of the minutes after `from`, up to and including `to`.
fn Receiver.wait(edit self, from: Minute, to: Minute) {
  for now in from + 1..=to { @start_minute(now) }
}

test "a stranger gets the cold limit, and earns more by delivering" {
  var receiver = receiver_of(wary)
  expect receiver.hourly_limit(stranger) == 100 and receiver.hourly_limit(known) == 600
  expect receiver.receive(0, stranger, :newsletter, clean, 130)
    == Reply { delivered: 100, bounced: 0, deferred: 30 }
  expect receiver.hourly_limit(stranger) == 200 and receiver.reputation(stranger) == 0.1
}

test "the addresses share the warm limit until the hour is over" {
  var receiver = receiver_of(wary)
  _ = receiver.receive(0, known, :newsletter, clean, 600)
  _ = receiver.receive(0, known, :newsletter, clean, 470)
  expect receiver.reputation(known) == 1.0

  receiver.wait(from: 0, to: 59)
  expect receiver.receive(59, stranger, :newsletter, clean, 50).delivered == 30
  receiver.start_minute(60)
  expect receiver.receive(60, stranger, :newsletter, clean, 50).delivered == 50
}

test "bounces cost at once, even in batches of one" {
  var receiver = receiver_of(wary), bounced = 0
  for _ in 0..50 {
    bounced += receiver.receive(0, known, :newsletter, stale, 1).bounced
  }

  expect bounced == 5 and receiver.standings[known].score == 500 + 45 - 5 * 4
}

test "a complaint counts once, after its delay, and costs the other addresses less" {
  var receiver = receiver_of(wary)
  _ = receiver.receive(0, stranger, :newsletter, annoying, 100)
  receiver.wait(from: 0, to: 89)
  expect receiver.standings.map(each => each.score) == [100, 500]
  expect receiver.complaints(stranger) == 0

  for now in 90..92 {
    receiver.start_minute(now)
    expect receiver.standings.map(each => each.score) == [0, 480]
    expect receiver.complaints(stranger) == 2 and receiver.complaints(known) == 0
  }
}

test "an address whose limit falls below what it has sent is deferred" {
  var receiver = receiver_of(Provider { ..wary, complaint_cost: 1000, complaint_delay: 1 })
  _ = receiver.receive(0, known, :newsletter, annoying, 300)
  receiver.start_minute(1)
  expect receiver.reputation(known) == 0.0
  expect receiver.receive(1, known, :newsletter, clean, 5)
    == Reply { delivered: 0, bounced: 0, deferred: 5 }
}

test "trust fades at midnight" {
  var receiver = receiver_of(wary)
  receiver.wait(from: 0, to: 1439)
  expect receiver.reputation(known) == 0.5
  receiver.start_minute(1440)
  expect receiver.reputation(known) == 0.45
}

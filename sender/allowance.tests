import ../units { max_count }

const policy = Policy {
  lowest: 10,
  highest: 200,
  growth: 250_000,
  cut: 500_000,
  bounce_limit: 50_000,
  rest_days: 1,
}

fn reply(delivered: Count = 0, bounced: Count = 0, deferred: Count = 0) -> Reply {
  Reply { delivered, bounced, deferred }
}

// Returns an allowance in its first minute.
fn started(rules: Policy, start: Positive) -> Allowance {
  var allowance = Allowance.new(rules, start)
  allowance.start_minute(0)
  allowance
}

// Starts each minute after `now`, up to and including `end`.
fn Allowance.wait(edit self, now: Minute, end: Minute) {
  for minute in now + 1..=end { @start_minute(minute) }
}

// Sends all that the day's first hour allows, and waits for the next midnight.
fn Allowance.use_day(edit self, day: Int) {
  @hear(:newsletter, day * 1440, reply(delivered: @room()))
  @wait(day * 1440, (day + 1) * 1440)
}

fn Allowance.changes(self) -> List<(Int, Int, Reason)> {
  @steps()[1..].map(step => (step.minute, step.allowance, step.reason))
}

test "the newsletters that are taken use up the clock hour's room, and urgent mail doesn't" {
  var allowance = started(policy, 100)
  allowance.hear(:receipt, 0, reply(delivered: 500))
  allowance.hear(:newsletter, 0, reply(delivered: 60, bounced: 1))
  allowance.wait(0, 59)
  expect allowance.room() == 39

  allowance.wait(59, 60)
  expect allowance.room() == 100
  expect allowance.steps() == [Step { minute: 0, allowance: 100, reason: :start }]
}

test "a deferral steps back once, and only in an hour in which a newsletter was offered" {
  var allowance = started(policy, 101)
  allowance.hear(:receipt, 0, reply(deferred: 1))
  expect allowance.room() == 101

  allowance.hear(:newsletter, 0, reply(delivered: 1))
  for _ in 0..2 {
    allowance.hear(each(Kind.all[..2]), 0, reply(delivered: 5, deferred: 1))
  }

  expect allowance.room() == 0

  allowance.wait(0, 60)
  allowance.hear(:receipt, 60, reply(deferred: 1))
  expect allowance.room() == 50 and allowance.changes() == [(0, 50, :deferral)]
}

test "a step back that changes nothing isn't listed, but pauses the hour and starts the rest" {
  var allowance = started(policy, 10)
  allowance.hear(:newsletter, 0, reply(deferred: 1))
  expect allowance.room() == 0

  allowance.wait(0, 1440)
  for day in 1..3 { allowance.use_day(day) }
  expect allowance.changes() == [(4320, 13, :growth)]
}

test "bounces step back on top of a deferral, and the rest follows the day that they were on" {
  rest_days = each(0, 1, 3)
  var allowance = started(Policy { ..policy, rest_days }, 100)
  allowance.hear(:newsletter, 0, reply(delivered: 18, bounced: 1, deferred: 1))
  allowance.wait(0, 1440)
  for day in 1..2 + rest_days { allowance.use_day(day) }

  expect allowance.changes()
    == [(0, 50, :deferral), (1440, 25, :bounces), ((2 + rest_days) * 1440, 32, :growth)]
}

test "a day earns growth only if one hour used the whole allowance" {
  var allowance = started(policy, 100)
  allowance.hear(:newsletter, 0, reply(delivered: 99))
  allowance.wait(0, 60)
  allowance.hear(:newsletter, 60, reply(delivered: 99))
  allowance.wait(60, 2879)
  allowance.hear(:newsletter, 2879, reply(delivered: 95, bounced: 5))
  allowance.wait(2879, 4320)

  expect allowance.changes() == [(2880, 125, :growth)]
}

test "the largest numbers don't overflow" {
  widest = Policy {
    lowest: 1,
    highest: max_count,
    growth: whole,
    cut: whole,
    bounce_limit: whole - 1,
    rest_days: max_count,
  }

  var allowance = started(widest, max_count - 1)
  allowance.use_day(0)
  for hour in 24..48 {
    allowance.hear(:newsletter, hour * 60, reply(bounced: max_count))
    allowance.wait(hour * 60, (hour + 1) * 60)
  }

  allowance.use_day(2)
  expect allowance.changes() == [(1440, max_count, :growth), (2880, 1, :bounces)]
}

// A score's fade carries its fraction of a point from one midnight to the next.

import ../plan { Plan }
import ../provider { Provider, StartingScore }
import ../samples { address_named, burst, plan_with, provider_named, traced_plan }
import ../units { Count, Fraction, Positive, minutes_per_day }
import ../warmup { play }

// It has no mail and an address for each score, and ends with its last midnight's minute.
fn idle_plan(days: Int, scores: [Count], full_trust: Positive, daily_fade: Fraction) -> Plan {
  names = ["mail", "shop"][..scores.size]
  provider = Provider {
    ..provider_named("inbox"),
    warm_hourly_limit: 10_000,
    full_trust,
    starting_scores: List.filled_by(scores.size, at => StartingScore {
      address: names[at],
      score: scores[at],
    }),
    daily_fade,
  }

  Plan {
    ..plan_with([]),
    minutes: days * minutes_per_day + 1,
    sample_minutes: 1,
    addresses: names.map(name => address_named(name)),
    providers: [provider],
  }
}

// Returns each route's reputation after each midnight.
fn after_midnights(plan: Plan) -> List<List<F64>> {
  play(plan).routes.map(route => {
    route.timeline[minutes_per_day..].chunks(minutes_per_day).map(day => day[0].reputation)
  })
}

test "a small score loses a point only when its fade adds up to one" {
  timeline = play(idle_plan(28, [100], full_trust: 100, daily_fade: 1000)).routes[0].timeline

  expect timeline.find_where(sample => sample.reputation < 1.0) == 10 * minutes_per_day
  expect timeline.find_where(sample => sample.reputation < 0.99) == 21 * minutes_per_day
  expect timeline.last()?.reputation == 0.98 and timeline.last()?.hourly_limit == 9802
}

test "a large score carries its fraction too" {
  plan = idle_plan(28, [100_000], full_trust: 100_000, daily_fade: 1000)
  expect after_midnights(plan)[0][..3] == [0.999, 0.99801, 0.99701]

  timeline = play(plan).routes[0].timeline
  expect timeline.last()?.reputation == 0.97238 and timeline.last()?.hourly_limit == 9726
}

test "each address has a total of its own with each provider" {
  var plan = idle_plan(3, [3, 1], full_trust: 10, daily_fade: 500_000)
  plan.providers.push(Provider { ..plan.providers[0], name: "post" })
  expect after_midnights(plan)
    == [[0.2, 0.1, 0.0], [0.1, 0.0, 0.0], [0.2, 0.1, 0.0], [0.1, 0.0, 0.0]]
}

test "a fade of 1 takes the whole score" {
  plan = idle_plan(3, [3, 1], full_trust: 10, daily_fade: 1_000_000)
  expect after_midnights(plan) == [[0.0, 0.0, 0.0], [0.0, 0.0, 0.0]]
}

test "the fraction outlasts a score of 0, and full trust" {
  // The first midnight leaves 0.6 of a point over. Then a bounce takes the whole score, and
  // deliveries bring it back to full trust, so the second midnight's 0.6 makes a point.
  var plan = idle_plan(2, [10], full_trust: 10, daily_fade: 60_000)
  plan.providers[0].bounce_cost = 10
  plan.campaigns = [burst(:receipt, 1500, 1), burst(:receipt, 1600, 20)]
  plan.campaigns[0].quality.bounce_rate = 1_000_000
  expect after_midnights(plan) == [[1.0, 0.9]]
}

test "a midnight's fade comes before that minute's complaints" {
  var plan = traced_plan(1441, [burst(:receipt, 0, 10)])
  plan.campaigns[0].quality.complaint_rate = 100_000
  plan.providers[0] = Provider {
    ..plan.providers[0],
    starting_scores: [StartingScore { address: "mail", score: 500 }],
    complaint_cost: 100,
    complaint_delay: 1440,
    daily_fade: 100_000,
  }

  after = play(plan).routes[0].timeline.last()
  expect after?.complaints == 1 and after?.reputation == 0.359

  plan.minutes = 1440
  before = play(plan).routes[0].timeline.last()
  expect before?.complaints == 0 and before?.reputation == 0.51
}

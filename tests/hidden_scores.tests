// Plays each plan against providers that think differently of the sender, but reply alike.

import ../plan { Plan }
import ../provider { Provider, StartingScore }
import ../report { Report }
import ../units { Count, Positive, max_count, whole }
import ../warmup { play }
import ./random_plans { random_long_plan, random_plan, random_ramped_plan }

type Trust = stranger | partial(Count) | full

// All that goes into a provider's scores.
data Opinion { full_trust: Positive, trust: Trust, cost: Count, complaint_delay: Positive }

fn holding(opinion: Opinion, plan: Plan) -> Plan {
  score = match opinion.trust {
    :stranger => 0
    :partial(points) => points % opinion.full_trust
    :full => opinion.full_trust
  }

  providers = plan.providers.map(provider => Provider {
    ..provider,
    full_trust: opinion.full_trust,
    starting_scores: plan.addresses.map(address => StartingScore { address: address.name, score }),
    bounce_cost: opinion.cost,
    complaint_cost: opinion.cost,
    shared_complaint_cost: opinion.cost / 2,
    complaint_delay: opinion.complaint_delay,
  })

  Plan { ..plan, providers }
}

// Returns the report without the parts that show the providers' side.
fn senders_side(plan: Plan) -> Report {
  var report = play(plan)
  for edit route in report.routes {
    for edit sample in route.timeline {
      (sample.reputation, sample.hourly_limit, sample.complaints) = (0.0, 0, 0)
    }
  }

  report
}

// Each plan is also tried at both ends of a large scale, which a drawn opinion seldom reaches.
fn expect_no_effect(drawn: Opinion, plan: Plan) {
  expected = senders_side(plan)
  large = Opinion { ..drawn, full_trust: 200_000 }
  for opinion in [drawn, Opinion { ..large, trust: :stranger }, Opinion { ..large, trust: :full }] {
    expect senders_side(holding(opinion, plan)) == expected
  }
}

fn with_flat_limits(take plan: Plan) -> Plan {
  for edit provider in plan.providers { provider.warm_hourly_limit = provider.cold_hourly_limit }
  plan
}

test "scores that move no limit change nothing that the sender does" (seed: Int, opinion: Opinion) {
  expect_no_effect(opinion, with_flat_limits(random_plan(seed)))
}

test "scores that move no limit change nothing over weeks" (seed: Int, opinion: Opinion) {
  set_time_limit(120s)
  expect_no_effect(opinion, with_flat_limits(random_long_plan(seed)))
}

test "scores and complaints that move no limit change no ramp" (seed: Int, opinion: Opinion) {
  set_time_limit(120s)
  var plan = with_flat_limits(random_ramped_plan(seed))
  expect_no_effect(opinion, plan)

  expected = senders_side(plan)
  for edit campaign in plan.campaigns {
    campaign.quality.complaint_rate = whole - campaign.quality.complaint_rate
  }

  expect senders_side(plan) == expected
}

test "limits that move but are never reached change nothing" (seed: Int, opinion: Opinion) {
  var plan = random_plan(seed)
  for edit provider in plan.providers {
    (provider.cold_hourly_limit, provider.warm_hourly_limit) = (1000, max_count)
  }

  expect_no_effect(opinion, plan)
}

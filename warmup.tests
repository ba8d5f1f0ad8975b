import ./holdup { Holdup }
import ./plan { Campaign, Recipients }
import ./provider { Provider, StartingScore }
import ./samples { address_named, burst, plan_with, provider_named, traced_plan }
import ./sender/address { Address }
import ./sender/delays { Delay }
import ./sender/queue { Tally }
import ./tests/readings { deferral_minutes, delay_of, tally_of }
import ./units { Kind }

test "a newsletter that uses up the hour leaves resets to expire, and receipts to wait" {
  var newsletter = burst(:newsletter, 0, 500)
  newsletter.quality.bounce_rate = 100_000
  report = play(plan_with([newsletter, burst(:password_reset, 10, 3), burst(:receipt, 10, 20)]))

  expect tally_of(report.outcomes, :password_reset) == Tally { expired: 3 }
  expect tally_of(report.outcomes, :receipt) == Tally { delivered: 20 }
  expect tally_of(report.outcomes, :newsletter)
    == Tally { queued: 320, delivered: 162, bounced: 18 }

  // The sender backs off for 5 minutes at a time from minute 2, so it finds the new hour at 62.
  expect delay_of(report.outcomes, :password_reset) is none
  expect delay_of(report.outcomes, :receipt)
    == Delay { mean: 52.0, median: 52, p95: 52, p99: 52, longest: 52 }
}

test "each provider and address has a route of its own" {
  var plan = plan_with([burst(:receipt, 0, 1), burst(:receipt, 0, 2)])
  plan.addresses.push(address_named("shop"))
  plan.providers.push(provider_named("post"))
  plan.campaigns[1].address = "shop"
  plan.campaigns[1].recipients.push(Recipients { provider: "post", messages: 4 })

  report = play(plan)
  expect tally_of(report.outcomes, :receipt) == Tally { delivered: 7 }
  expect report.routes.map(
    route => "{route.provider} {route.address} {tally_of(route.outcomes, :receipt).delivered}"
  ) == ["inbox mail 1", "inbox shop 2", "post mail 0", "post shop 4"]
}

test "a bad plan isn't played" {
  expect play(plan_with([burst(:receipt, 120, 1)])) fails PlanError { fault: :ends_after_plan, .. }
}

test "the timeline has the queues' ages, with the peaks between samples" {
  var plan = plan_with([burst(:newsletter, 0, 500), burst(:receipt, 10, 20)])
  plan.sample_minutes = 50
  timeline = play(plan).routes[0].timeline

  expect timeline.map(sample => sample.minute) == [50, 100, 120]
  expect timeline.map(sample => sample.queues[1].oldest_age) == [40, 0, 0]
  expect timeline.map(sample => sample.queues[1].peak_age) == [40, 52, 0]
  expect timeline.map(sample => sample.queues[2].oldest_age) == [50, 100, 120]
  expect timeline[0].pace == 25 and timeline[0].deferrals == 10
}

test "a run of deferrals halves the pace once, and doubles the backoff up to the longest" {
  var plan = traced_plan(120, [burst(:receipt, 0, 5)])
  plan.providers[0].cold_hourly_limit = 0

  route = play(plan).routes[0]
  expect deferral_minutes(route) == [0, 2, 6, 14, 30, 60, 90]
  expect tally_of(route.outcomes, :receipt) == Tally { queued: 5 }
  expect route.timeline.last()?.pace == 50
}

test "reputation rises with deliveries, and falls when their complaints come in" {
  var plan = plan_with([burst(:newsletter, 0, 50)])
  plan.sample_minutes = 1
  plan.campaigns[0].quality.complaint_rate = 40_000
  plan.providers[0].complaint_cost = 20
  plan.providers[0].warm_hourly_limit = 1100

  timeline = play(plan).routes[0].timeline
  (before, after) = (timeline[29], timeline[30])
  expect (before.reputation, before.hourly_limit, before.complaints) == (0.05, 150, 0)
  expect (after.reputation, after.hourly_limit, after.complaints) == (0.01, 110, 2)
}

test "a complaint that takes days counts in the minute that it's due, and only then" {
  delay = each(1441, 3 * 1440, 30 * 1440 + 7)
  var plan = plan_with([burst(:newsletter, 10, 50)])
  (plan.minutes, plan.sample_minutes) = (delay + 2000, 1)
  plan.campaigns[0].quality.complaint_rate = 40_000
  (plan.providers[0].complaint_cost, plan.providers[0].complaint_delay) = (20, delay)

  timeline = play(plan).routes[0].timeline.map(sample => (sample.complaints, sample.reputation))
  expect timeline[10..10 + delay].all(sample => sample == (0, 0.05))
  expect timeline[10 + delay..].all(sample => sample == (2, 0.01))
}

test "holdups say when newsletters began to delay urgent mail, earliest first" {
  report = play(plan_with([
    burst(:newsletter, 0, 500),
    burst(:password_reset, 20, 3),
    burst(:receipt, 10, 20),
  ]))

  receipts = Holdup {
    provider: "inbox",
    address: "mail",
    kind: :receipt,
    first_minute: 10,
    last_minute: 61,
    minutes: 52,
    peak_messages: 20,
  }

  resets = Holdup {
    ..receipts,
    kind: :password_reset,
    first_minute: 20,
    last_minute: 34,
    minutes: 15,
    peak_messages: 3,
  }

  expect report.holdups == [receipts, resets]
  expect report.without_newsletters.map(outcome => outcome.tally.delivered) == [3, 20, 0]
}

fn to_post_and_inbox(kind: Kind, address: Str, start: Int, messages: Int) -> Campaign {
  recipients = ["post", "inbox"].map(provider => Recipients { provider, messages })
  Campaign { ..burst(kind, start, messages), address, recipients }
}

test "holdups that begin together are in the plan's order of providers and addresses, by kind" {
  var plan = traced_plan(20, [
    to_post_and_inbox(:newsletter, "shop", 0, 100),
    to_post_and_inbox(:receipt, "mail", 10, 1),
    to_post_and_inbox(:password_reset, "mail", 10, 1),
    to_post_and_inbox(:receipt, "shop", 10, 1),
    to_post_and_inbox(:password_reset, "shop", 10, 1),
  ])

  plan.providers.insert(0, Provider { ..plan.providers[0], name: "post" })
  plan.addresses.insert(0, Address { ..plan.addresses[0], name: "shop" })

  holdups = play(plan).holdups
  expect holdups.all(
    each => (each.first_minute, each.last_minute, each.peak_messages) == (10, 19, 1)
  )
  expect holdups.map(each => "{each.provider} {each.address} {each.kind.name}") == [
    "post shop password_reset",
    "post shop receipt",
    "post mail password_reset",
    "post mail receipt",
    "inbox shop password_reset",
    "inbox shop receipt",
    "inbox mail password_reset",
    "inbox mail receipt",
  ]
}

test "newsletters aren't blamed for a delay that urgent mail causes itself" {
  report = play(plan_with([burst(:receipt, 0, 150), burst(:newsletter, 0, 500)]))

  // The 50 receipts that were deferred go at half the pace, in minutes 62 and 63.
  expect delay_of(report.outcomes, :receipt)?.longest == 63
  expect report.holdups == []
}

test "newsletters that warm an address up can shorten urgent mail's delay" {
  var plan = plan_with([burst(:newsletter, 0, 100), burst(:receipt, 60, 200)])
  plan.providers[0].warm_hourly_limit = 600

  report = play(plan)
  expect tally_of(report.outcomes, :receipt) == Tally { delivered: 200 }
  expect tally_of(report.without_newsletters, :receipt).queued > 0 and report.holdups == []
}

test "complaints about one address can hold up another's mail, long after the newsletter" {
  var plan = plan_with([burst(:newsletter, 0, 50), burst(:receipt, 70, 10)])
  plan.addresses.push(address_named("news"))
  plan.campaigns[0].address = "news"
  plan.campaigns[0].quality.complaint_rate = 100_000
  plan.providers[0].cold_hourly_limit = 0
  plan.providers[0].starting_scores =
    ["mail", "news"].map(address => StartingScore { address, score: 1000 })
  expect play(plan).holdups == []

  plan.providers[0].shared_complaint_cost = 200
  expect play(plan).holdups.map(holdup => "{holdup.address} {holdup.first_minute}") == ["mail 70"]
}

test "the sender is paced alike under any hidden score, until the replies differ" (score: u8) {
  var plan = plan_with([burst(:newsletter, 0, 90), burst(:newsletter, 70, 500)])
  plan.sample_minutes = 1
  plan.addresses[0].pacing.starting_pace = 1
  plan.addresses[0].pacing.pace_step = 1
  plan.providers[0].warm_hourly_limit = 400
  stranger = play(plan).routes[0].timeline

  plan.providers[0].starting_scores = [StartingScore { address: "mail", score: 500 + Int(score) }]
  trusted = play(plan).routes[0].timeline

  first_deferral = stranger.find_where(sample => sample.deferrals > 0) else panic("it's throttled")
  expect first_deferral > 70 and trusted[first_deferral].pace > stranger[first_deferral].pace
  for at in 0..first_deferral {
    expect trusted[at].reputation > stranger[at].reputation
    expect trusted[at].pace == stranger[at].pace and trusted[at].queues == stranger[at].queues
  }
}

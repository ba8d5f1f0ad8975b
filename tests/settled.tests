// Choices that SPEC.md left open, and that the owner has settled.

import ../plan { Campaign, Recipients }
import ../provider { Provider, StartingScore }
import ../samples { address_named, burst, plan_with, traced_plan }
import ../sender/address { Address }
import ../sender/queue { Tally }
import ../units { Kind }
import ../warmup { play }
import ./readings { delay_of, tally_of }

fn longest_wait_at_a_new_provider(receipts: [Campaign]) -> Int? {
  var plan = plan_with(receipts)
  (plan.addresses[0].pacing.starting_pace, plan.addresses[0].pacing.max_pace) = (1000, 1000)
  plan.providers[0].warm_hourly_limit = 1100
  delay_of(play(plan).outcomes, :receipt)?.longest
}

test "a limit is worked out once for each batch, so a large one waits where small ones don't" {
  expect longest_wait_at_a_new_provider([burst(:receipt, 0, 1000)]) == 45
  expect longest_wait_at_a_new_provider(List.filled(10, burst(:receipt, 0, 100))) == 0
}

test "a score is worked out once for each batch, so at full trust its deliveries hide its bounces" {
  (campaigns, reputation) = each((1, 1.0), (100, 0.995))
  var receipts = burst(:receipt, 0, 100 / campaigns)
  receipts.quality.bounce_rate = 100_000
  var plan = traced_plan(1, List.filled(campaigns, receipts))
  plan.providers[0].starting_scores = [StartingScore { address: "mail", score: 1000 }]
  plan.providers[0].bounce_cost = 5

  route = play(plan).routes[0]
  expect route.timeline[0].reputation == reputation
  expect tally_of(route.outcomes, :receipt) == Tally { delivered: 90, bounced: 10 }
}

test "resets that wait for their own address's pace don't hold back another's newsletters" {
  newsletters = Campaign { ..burst(:newsletter, 0, 5000), address: "news" }
  var plan = traced_plan(60, [burst(:password_reset, 0, 50), newsletters], pace: 10)
  plan.addresses.push(Address { ..plan.addresses[0], name: "news" })
  (plan.addresses[1].pacing.starting_pace, plan.addresses[1].pacing.max_pace) = (1000, 1000)

  apart = play(plan)
  expect tally_of(apart.outcomes, :password_reset) == Tally { delivered: 10, expired: 40 }
  expect tally_of(apart.outcomes, :newsletter).delivered == 90
  expect apart.holdups.map(each => (each.first_minute, each.last_minute, each.peak_messages))
    == [(1, 29, 40)]

  plan.campaigns[1].address = "mail"
  together = play(plan)
  expect tally_of(together.outcomes, :password_reset) == Tally { delivered: 50 }
  expect tally_of(together.outcomes, :newsletter).delivered == 50 and together.holdups == []
}

test "an address has its whole pace with each provider" {
  names = ["inbox", "post", "letters"]
  var plan = traced_plan(1, [burst(:receipt, 0, 50)], pace: 20)
  plan.providers = names.map(name => Provider { ..plan.providers[0], name })
  plan.campaigns[0].recipients = names.map(provider => Recipients { provider, messages: 50 })

  report = play(plan)
  expect report.routes.map(route => tally_of(route.outcomes, :receipt).delivered) == [20, 20, 20]
  expect tally_of(report.outcomes, :receipt) == Tally { queued: 90, delivered: 60 }
}

test "addresses don't take turns in a tie" {
  resets = burst(:password_reset, 0, 100)
  var plan = plan_with([Campaign { ..resets, address: "shop" }, resets])
  (plan.addresses[0].pacing.starting_pace, plan.addresses[0].pacing.max_pace) = (100, 100)
  plan.addresses.push(address_named("shop"))

  expect play(plan).routes.map(route => tally_of(route.outcomes, :password_reset).delivered)
    == [100, 0]
}

test "of two campaigns that tie, the one that started first goes first" {
  var late = Campaign { ..burst(:newsletter, 300, 6), minutes: 360 }
  late.quality.bounce_rate = 1_000_000
  var plan = plan_with([late, Campaign { ..burst(:newsletter, 0, 11), minutes: 660 }])
  (plan.minutes, plan.lifetimes[Int(Kind.newsletter)]) = (660, 1)
  (plan.providers[0].cold_hourly_limit, plan.providers[0].warm_hourly_limit) = (1, 1)

  expect tally_of(play(plan).outcomes, :newsletter) == Tally { delivered: 11, expired: 6 }
}

// Choices that SPEC.md left open, and that the owner has settled.

import ../plan { Campaign }
import ../samples { address_named, burst, plan_with }
import ../sender/queue { Tally }
import ../units { Kind }
import ../warmup { play }
import ./readings { delay_of, tally_of }

fn longest_wait_at_a_new_provider(receipts: [Campaign]) -> Int? {
  var plan = plan_with(receipts)
  (plan.addresses[0].pacing.starting_pace, plan.addresses[0].pacing.max_pace) = (1000, 1000)
  plan.providers[0].warm_hourly_limit = 1100
  delay_of(play(plan).outcomes, :receipt)?.longest
}

test "a limit is worked out once for each batch, so a large one waits where small ones don't" {
  expect longest_wait_at_a_new_provider([burst(:receipt, 0, 1000)]) == 45
  expect longest_wait_at_a_new_provider(List.filled(10, burst(:receipt, 0, 100))) == 0
}

test "addresses don't take turns in a tie" {
  resets = burst(:password_reset, 0, 100)
  var plan = plan_with([Campaign { ..resets, address: "shop" }, resets])
  (plan.addresses[0].pacing.starting_pace, plan.addresses[0].pacing.max_pace) = (100, 100)
  plan.addresses.push(address_named("shop"))

  expect play(plan).routes.map(route => tally_of(route.outcomes, :password_reset).delivered)
    == [100, 0]
}

test "of two campaigns that tie, the one that started first goes first" {
  var late = Campaign { ..burst(:newsletter, 300, 6), minutes: 360 }
  late.quality.bounce_rate = 1_000_000
  var plan = plan_with([late, Campaign { ..burst(:newsletter, 0, 11), minutes: 660 }])
  (plan.minutes, plan.lifetimes[Int(Kind.newsletter)]) = (660, 1)
  (plan.providers[0].cold_hourly_limit, plan.providers[0].warm_hourly_limit) = (1, 1)

  expect tally_of(play(plan).outcomes, :newsletter) == Tally { delivered: 11, expired: 6 }
}

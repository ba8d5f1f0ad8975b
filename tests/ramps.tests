// Whole plans in which an address has a ramp.

import ../plan { Campaign, Plan, Recipients }
import ../report { Route }
import ../samples { burst, provider_named, ramp_from, traced_plan }
import ../sender/address { Address }
import ../sender/allowance { Reason }
import ../sender/queue { Tally }
import ../units { Count, minutes_per_day }
import ../warmup { play }
import ./readings { deferral_minutes, delay_of, deliveries, tally_of }

fn ramped_plan(days: Int, campaigns: [Campaign], hourly_limit: Count = 1000) -> Plan {
  traced_plan(days * minutes_per_day, campaigns, pace: 1000, hourly_limit, ramp: ramp_from(100))
}

// Returns a newsletter campaign at the start of each day.
fn daily(messages: [Count]) -> List<Campaign> {
  List.filled_by(messages.size, day => burst(:newsletter, day * minutes_per_day, messages[day]))
}

fn Route.moves(self) -> List<(Int, Int, Reason)> {
  @steps.map(step => (step.minute, step.allowance, step.reason))
}

test "the allowance grows after each day that reached it, up to the highest" {
  route = play(ramped_plan(6, daily([250, 250, 150, 250, 250]))).routes[0]

  expect tally_of(route.outcomes, :newsletter) == Tally { delivered: 1150 }
  expect delay_of(route.outcomes, :newsletter)?.longest == 120
  expect route.moves() == [
    (0, 100, :start),
    (1440, 125, :growth),
    (2880, 157, :growth),
    (5760, 197, :growth),
    (7200, 200, :growth),
  ]
}

test "the daily limit still applies, and the midnight that ends a plan isn't judged" {
  var plan = ramped_plan(2, [burst(:receipt, 0, 500), burst(:newsletter, 0, 150)])
  plan.addresses[0].daily_newsletters = [120]

  route = play(plan).routes[0]
  expect deliveries(route, :receipt) == [(0, 500)]
  expect deliveries(route, :newsletter) == [(0, 100), (60, 20)]
  expect tally_of(route.outcomes, :newsletter) == Tally { delivered: 120, expired: 30 }
  expect route.moves() == [(0, 100, :start), (1440, 125, :growth)]

  plan.minutes = minutes_per_day
  shorter = play(plan).routes[0]
  expect tally_of(shorter.outcomes, :newsletter) == Tally { delivered: 120, queued: 30 }
  expect shorter.moves() == [(0, 100, :start)]
}

test "a deferral cuts the allowance, which rests before it grows" {
  route = play(ramped_plan(4, daily([200, 200, 200]), hourly_limit: 80)).routes[0]

  expect tally_of(route.outcomes, :newsletter) == Tally { delivered: 600 }
  expect delay_of(route.outcomes, :newsletter)?.longest == 180 and deferral_minutes(route) == [0]
  expect route.moves() == [(0, 100, :start), (0, 50, :deferral), (4320, 63, :growth)]
}

test "deferred resets step the route back only if it has offered a newsletter in that hour" {
  mail = [burst(:newsletter, 0, 10), burst(:password_reset, 5, 100), burst(:newsletter, 10, 10)]

  route = play(ramped_plan(1, mail, hourly_limit: 80)).routes[0]
  expect deferral_minutes(route) == [5, 7, 11, 19]
    and tally_of(route.outcomes, :password_reset).expired == 30
  expect deliveries(route, :newsletter) == [(0, 10), (60, 10)]
  expect route.moves() == [(0, 100, :start), (5, 50, :deferral)]

  later = play(ramped_plan(1, mail[1..], hourly_limit: 80)).routes[0]
  expect deferral_minutes(later) == [5, 7, 11, 19, 35]
  expect tally_of(later.outcomes, :password_reset).expired == 20
  expect deliveries(later, :newsletter) == [(65, 10)]
  expect later.moves() == [(0, 100, :start), (35, 50, :deferral)]
}

test "newsletters that bounce over the limit step the route back, and receipts don't" {
  var plan = ramped_plan(5, daily([100, 100, 100, 100]) + [burst(:receipt, 0, 50)])
  for at, rate in [50_000, 60_000, 0, 0, 1_000_000] {
    plan.campaigns[at].quality.bounce_rate = rate
  }

  route = play(plan).routes[0]
  expect tally_of(route.outcomes, :newsletter) == Tally { delivered: 389, bounced: 11 }
  expect route.moves()
    == [(0, 100, :start), (1440, 125, :growth), (2880, 62, :bounces), (5760, 78, :growth)]
}

test "each route has its own allowance, and an address without a ramp has none" {
  var plan = ramped_plan(2, [burst(:newsletter, 0, 100), burst(:newsletter, 0, 300)])
  plan.providers.push(provider_named("post", hourly_limit: 5))
  plan.addresses.push(Address { ..plan.addresses[0], name: "shop", ramp: none })
  plan.addresses[0].ramp = ramp_from(100, [("post", 12)])
  plan.campaigns[0].recipients.push(Recipients { provider: "post", messages: 12 })
  plan.campaigns[1].address = "shop"

  [mail_to_inbox, shop_to_inbox, mail_to_post, shop_to_post] = play(plan).routes else panic("four")
  expect mail_to_inbox.moves() == [(0, 100, :start), (1440, 125, :growth)]
  expect mail_to_post.moves() == [(0, 12, :start), (0, 10, :deferral)]
  expect deliveries(mail_to_post, :newsletter) == [(0, 5), (60, 5), (120, 2)]
  expect deferral_minutes(mail_to_post) == [0, 60]
  expect deliveries(shop_to_inbox, :newsletter) == [(0, 300)]
  expect shop_to_inbox.steps == [] and shop_to_post.steps == []
}

test "a midnight's step comes before its mail, whose deferral belongs to the new day" {
  plan = ramped_plan(5, daily([100, 125, 62, 62]), hourly_limit: 110)

  expect play(plan).routes[0].moves()
    == [(0, 100, :start), (1440, 125, :growth), (1440, 62, :deferral), (5760, 78, :growth)]
}

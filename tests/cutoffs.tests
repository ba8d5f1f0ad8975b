// Whole plans in which a newsletter campaign has a cutoff.

import ../holdup { Holdup }
import ../plan { Campaign, Plan, Recipients }
import ../provider { Provider }
import ../samples { burst, ramp_from, traced_plan }
import ../sender/address { Address }
import ../sender/queue { Tally }
import ../units { Count, Kind, Minute, max_count, minutes_per_day }
import ../warmup { play }
import ./readings { complaints, delay_of, deliveries, expiries, tally_of }

fn newsletters(start: Minute, messages: Count, cutoff: Minute? = none) -> Campaign {
  Campaign { ..burst(:newsletter, start, messages), cutoff }
}

// Lasts a day, and its ramp sends 100 newsletters an hour.
fn steady_plan(campaigns: [Campaign]) -> Plan {
  var ramp = ramp_from(100)
  (ramp.policy.lowest, ramp.policy.highest) = (100, 100)

  var plan = traced_plan(minutes_per_day, campaigns, pace: 1000, hourly_limit: 1000, ramp)
  plan.providers[0].complaint_delay = 360
  plan
}

// Lasts a day and has no ramp, and its provider takes 100 messages an hour.
fn crowded_plan(campaigns: [Campaign]) -> Plan {
  traced_plan(minutes_per_day, campaigns, pace: 1000, hourly_limit: 100)
}

test "waiting mail expires at the start of the cutoff's minute, before any is offered" {
  route = play(steady_plan([newsletters(0, 350, cutoff: 120)])).routes[0]
  expect tally_of(route.outcomes, :newsletter) == Tally { delivered: 200, expired: 150 }
  expect expiries(route, :newsletter) == [(120, 150)]

  later = play(steady_plan([newsletters(0, 350, cutoff: 121)])).routes[0]
  expect tally_of(later.outcomes, :newsletter) == Tally { delivered: 300, expired: 50 }
}

test "a cutoff takes mail from the middle of the queue, and the rest keeps its order and age" {
  mail = [newsletters(0, 250), newsletters(10, 100, cutoff: 90), newsletters(20, 100)]

  route = play(steady_plan(mail)).routes[0]
  expect expiries(route, :newsletter) == [(90, 100)]
  expect deliveries(route, :newsletter) == [(0, 100), (60, 100), (120, 100), (180, 50)]
  expect tally_of(route.outcomes, :newsletter) == Tally { delivered: 350, expired: 100 }
  expect delay_of(route.outcomes, :newsletter)?.longest == 160

  sample = route.timeline[119]
  queue = sample.queues[Int(Kind.newsletter)]
  expect sample.minute == 120 and queue.oldest_age == 120
  expect queue.tally == Tally { queued: 150, delivered: 200, expired: 100 }
}

test "mail whose lifetime is up before its cutoff expires then" {
  var plan = steady_plan([newsletters(0, 350, cutoff: 200)])
  plan.lifetimes[Int(Kind.newsletter)] = 90

  report = play(plan)
  expect tally_of(report.routes[0].outcomes, :newsletter) == Tally { delivered: 200, expired: 150 }
  expect expiries(report.routes[0], :newsletter) == [(90, 150)]

  plan.campaigns[0].cutoff = 90
  expect play(plan) == report
}

test "a cutoff at or after the plan's end does nothing" {
  var plan = Plan { ..steady_plan([newsletters(0, 350, cutoff: 179)]), minutes: 180 }
  expect tally_of(play(plan).routes[0].outcomes, :newsletter)
    == Tally { delivered: 300, expired: 50 }

  plan.campaigns[0].cutoff = each(180, 5000, max_count)
  report = play(plan)
  expect tally_of(report.routes[0].outcomes, :newsletter) == Tally { delivered: 300, queued: 50 }

  plan.campaigns[0].cutoff = none
  expect play(plan) == report
}

test "complaints still come in after the cutoff" {
  var sale = Campaign { ..newsletters(0, 240, cutoff: 90), minutes: 60 }
  sale.quality.complaint_rate = 10_000

  route = play(steady_plan([sale])).routes[0]
  expect tally_of(route.outcomes, :newsletter) == Tally { delivered: 200, expired: 40 }
  expect expiries(route, :newsletter) == [(90, 40)]
  expect complaints(route) == [(384, 1), (420, 1)]
}

test "a cutoff leaves the next hour to urgent mail" {
  var plan = crowded_plan([newsletters(0, 300), burst(:password_reset, 70, 10)])
  expect tally_of(play(plan).routes[0].outcomes, :password_reset) == Tally { expired: 10 }

  plan.campaigns[0].cutoff = 60
  report = play(plan)
  expect tally_of(report.routes[0].outcomes, :newsletter) == Tally { delivered: 100, expired: 200 }
  expect deliveries(report.routes[0], :password_reset) == [(70, 10)] and report.holdups == []
}

test "a cutoff doesn't end a backoff" {
  report = play(crowded_plan([newsletters(59, 300, cutoff: 60), burst(:password_reset, 60, 10)]))

  expect deliveries(report.routes[0], :password_reset) == [(61, 10)]
  expect tally_of(report.routes[0].outcomes, :newsletter) == Tally { delivered: 100, expired: 200 }
  expect report.holdups == [
    Holdup {
      provider: "inbox",
      address: "mail",
      kind: :password_reset,
      first_minute: 60,
      last_minute: 60,
      minutes: 1,
      peak_messages: 10,
    },
  ]
}

test "a cutoff doesn't end a paused hour, or restore the allowance or the pace" {
  mail = [newsletters(0, 200, cutoff: 10), newsletters(20, 60)]
  plan = traced_plan(minutes_per_day, mail, pace: 1000, hourly_limit: 80, ramp: ramp_from(100))

  route = play(plan).routes[0]
  expect deliveries(route, :newsletter) == [(0, 80), (60, 50), (120, 10)]
  expect expiries(route, :newsletter) == [(10, 120)]
  expect route.steps.map(step => step.allowance) == [100, 50]
  expect route.timeline.all(sample => sample.pace == 500 and sample.deferrals == 1)
}

test "mail that hasn't been queued by the cutoff expires then too, so that it's counted" {
  route = play(steady_plan([Campaign { ..newsletters(0, 240, cutoff: 30), minutes: 60 }])).routes[0]

  // Four a minute fill the hour's allowance in 25 minutes, so 20 are waiting and 120 are to come.
  expect deliveries(route, :newsletter) == List.filled_by(25, now => (now, 4))
  expect expiries(route, :newsletter) == [(30, 140)]
  expect route.timeline[29].queues[Int(Kind.newsletter)].tally.queued == 20
  expect route.timeline[30..].all(sample => sample.queues[Int(Kind.newsletter)].peak_age == 0)
  expect tally_of(route.outcomes, :newsletter) == Tally { delivered: 100, expired: 140 }
}

test "a cutoff doesn't hurry its campaign" {
  sale = Campaign { ..newsletters(0, 10, cutoff: 250), minutes: 1000 }

  route = play(traced_plan(1000, [sale])).routes[0]
  expect deliveries(route, :newsletter) == [(0, 1), (100, 1), (200, 1)]
  expect expiries(route, :newsletter) == [(250, 7)]
}

test "a campaign is over at every provider, and mail without a cutoff stays" {
  var plan = steady_plan([
    newsletters(0, 150, cutoff: 30),
    newsletters(0, 7),
    newsletters(5, 20, cutoff: 30),
    Campaign { ..newsletters(0, 150), address: "shop" },
  ])

  plan.addresses.push(Address { ..plan.addresses[0], name: "shop" })
  plan.providers.push(Provider { ..plan.providers[0], name: "post" })
  plan.campaigns[0].recipients.push(Recipients { provider: "post", messages: 400 })

  expect play(plan).routes.map(route => tally_of(route.outcomes, :newsletter)) == [
    Tally { delivered: 107, expired: 70 },
    Tally { delivered: 150 },
    Tally { delivered: 100, expired: 300 },
    Tally {},
  ]
}

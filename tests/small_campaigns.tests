// Campaigns that are each too small for a whole bounce or complaint.

import ../plan { Campaign, Plan, Recipients }
import ../provider { ListQuality, Provider }
import ../samples { burst, traced_plan }
import ../sender/address { Address }
import ../sender/queue { Tally }
import ../units { Count, Fraction, Kind, Minute, minutes_per_day }
import ../warmup { play }
import ./random_plans { random_plan }
import ./readings { bounces, complaints, tally_of }

// Lasts three hours, and its limits are too generous to hold any of these campaigns back.
fn roomy_plan(campaigns: [Campaign]) -> Plan {
  var plan = traced_plan(180, campaigns, pace: 20)
  (plan.addresses[0].pacing.max_pace, plan.addresses[0].pacing.pace_step) = (200, 2)
  plan.providers[0] = Provider {
    ..plan.providers[0],
    cold_hourly_limit: 2000,
    warm_hourly_limit: 12_000,
    full_trust: 200_000,
    complaint_cost: 300,
  }

  plan
}

fn campaign(
  kind: Kind,
  start: Minute,
  messages: Count,
  minutes: Count = 1,
  bounce_rate: Fraction = 0,
  complaint_rate: Fraction = 0,
) -> Campaign {
  quality = ListQuality { bounce_rate, complaint_rate }
  Campaign { ..burst(kind, start, messages), minutes, quality }
}

test "672 hourly campaigns have the same report as one campaign of all their mail" {
  hourly = List.filled_by(672, hour => {
    campaign(:newsletter, hour * 60, 300, minutes: 60, bounce_rate: 3000, complaint_rate: 3000)
  })

  var plan = roomy_plan(hourly)
  plan.minutes = 29 * minutes_per_day
  plan.sample_minutes = minutes_per_day

  report = play(plan)
  expect tally_of(report.outcomes, :newsletter) == Tally { delivered: 200_996, bounced: 604 }
  last = report.routes[0].timeline[28]
  expect (last.complaints, last.reputation) == (602, 0.10198)

  plan.campaigns = [
    campaign(
      :newsletter,
      0,
      201_600,
      28 * minutes_per_day,
      bounce_rate: 3000,
      complaint_rate: 3000,
    ),
  ]

  expect play(plan) == report
}

test "the thousandth delivery draws a complaint, though it's in a second campaign" {
  report = play(roomy_plan([
    campaign(:newsletter, 0, 600, minutes: 60, complaint_rate: 1000),
    campaign(:newsletter, 60, 600, minutes: 60, complaint_rate: 1000),
  ]))

  expect complaints(report.routes[0]) == [(159, 1)]
  last = report.routes[0].timeline[179]
  expect (last.complaints, last.reputation) == (1, 0.0045)
}

test "each message adds its own campaign's rate, and one with a rate of 0 doesn't bounce" {
  report = play(roomy_plan([
    campaign(:receipt, 0, 1, bounce_rate: 500_000),
    campaign(:receipt, 1, 10),
    campaign(:receipt, 2, 2, bounce_rate: 250_000),
  ]))

  expect tally_of(report.outcomes, :receipt) == Tally { delivered: 12, bounced: 1 }
  expect bounces(report.routes[0], :receipt) == [(2, 1)]
}

test "a message that bounces adds nothing toward a complaint" {
  report = play(roomy_plan(List.filled_by(4, start => {
    campaign(:newsletter, start, 1, bounce_rate: 500_000, complaint_rate: 500_000)
  })))

  expect tally_of(report.outcomes, :newsletter) == Tally { delivered: 2, bounced: 2 }
  expect bounces(report.routes[0], :newsletter) == [(1, 1), (3, 1)]
  expect complaints(report.routes[0]) == [(62, 1)]
}

test "the totals last across midnights, and mail that expires adds nothing" {
  var plan = roomy_plan(List.filled_by(3, day => {
    campaign(:newsletter, day * minutes_per_day, 10, bounce_rate: 400_000)
  }))

  plan.minutes = 3 * minutes_per_day
  plan.lifetimes[Int(Kind.newsletter)] = 60
  plan.addresses[0].daily_newsletters = [1]

  report = play(plan)
  expect tally_of(report.outcomes, :newsletter) == Tally { delivered: 2, bounced: 1, expired: 27 }
  expect bounces(report.routes[0], :newsletter) == [(2 * minutes_per_day, 1)]
}

test "nothing carries between kinds, addresses or providers, or to the run without newsletters" {
  kinds = [Kind.password_reset, Kind.receipt, Kind.newsletter, Kind.newsletter, Kind.newsletter]
  var plan = roomy_plan(kinds.map(kind => campaign(kind, 0, 1, bounce_rate: 500_000)))
  plan.addresses.push(Address { ..plan.addresses[0], name: "shop" })
  plan.providers.push(Provider { ..plan.providers[0], name: "post" })
  plan.campaigns[3].address = "shop"
  plan.campaigns[4].recipients[0].provider = "post"

  report = play(plan)
  expect report.outcomes.map(outcome => outcome.tally.delivered) == [1, 1, 3]
  expect report.without_newsletters.map(outcome => outcome.tally.delivered) == [1, 1, 0]
}

// Returns a campaign for each of this one's minutes, with the mail that it queues in that minute.
fn cut_by_minute(campaign: Campaign) -> List<Campaign> {
  List.filled_by(campaign.minutes, minute => Campaign {
    ..campaign,
    start: campaign.start + minute,
    minutes: 1,
    recipients: campaign.recipients.map(each => Recipients {
      ..each,
      messages: (each.messages * (minute + 1)).ceil_div(campaign.minutes)
        - (each.messages * minute).ceil_div(campaign.minutes),
    }),
  })
}

test "the same mail in the same minutes has the same report, in smaller campaigns" (seed: Int) {
  plan = random_plan(seed)

  // A tie goes to the campaign that started first, so sorting keeps each queue in the same order.
  pieces = plan.campaigns.sorted_by(campaign => campaign.start).flat_map(cut_by_minute)
  expect play(Plan { ..plan, campaigns: pieces }) == play(plan)
}

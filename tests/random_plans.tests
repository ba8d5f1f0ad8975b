// Makes up random plans for the other tests, and checks that they reach the cases that matter.

import random { Rng }
import ../plan { Campaign, Plan, Recipients }
import ../provider { ListQuality, Provider, StartingScore }
import ../sender/address { Address }
import ../sender/allowance { Policy, ProviderStart, Ramp, Reason, Step }
import ../sender/pacer { Pacing }
import ../units { Kind, by_kind, minutes_per_day }
import ../warmup { play }
import ./model { Model }

// The limits are tight and the campaigns are close together, so that they get in each other's way.
// In some plans they gather around the first midnight.
pub fn random_plan(seed: Int) -> Plan {
  var rng = random.new(seed)
  busy_from = if rng.below(4) == 0 { 1400 } else { 0 }
  addresses = List.filled_by(rng.between(1, 3), n => random_address(edit rng, "a{n}"))
  providers = List.filled_by(rng.between(1, 2), n => random_provider(edit rng, "p{n}", addresses))
  campaigns = List.filled_by(rng.between(2, 8), _ => Campaign {
    name: "",
    kind: Kind.all[min(rng.below(4), 2)],
    address: addresses[rng.below(addresses.size)].name,
    start: busy_from + rng.below(8) * 10,
    minutes: rng.between(1, 1 + 40 * rng.below(2)),
    quality: ListQuality {
      bounce_rate: random_rate(edit rng),
      complaint_rate: random_rate(edit rng),
    },
    recipients: providers.map(each => Recipients { provider: each.name, messages: rng.below(30) }),
  })

  Plan {
    minutes: busy_from + rng.between(111, 200),
    sample_minutes: rng.between(1, 50),
    lifetimes: by_kind(_ => rng.between(1, 120)),
    addresses,
    providers,
    campaigns,
  }
}

fn random_rate(edit rng: Rng) -> Int { [0, 0, 70_000, 333_333, 500_000, 1_000_000][rng.below(6)] }

fn random_address(edit rng: Rng, name: Str) -> Address {
  starting_pace = rng.between(1, 8)
  first_backoff = rng.between(1, 5)
  pacing = Pacing {
    starting_pace,
    max_pace: starting_pace + rng.below(10),
    pace_step: rng.below(4),
    first_backoff,
    max_backoff: first_backoff + rng.below(20),
  }

  Address { name, pacing, daily_newsletters: List.filled_by(rng.below(3), _ => rng.below(30)) }
}

fn random_provider(edit rng: Rng, name: Str, addresses: [Address]) -> Provider {
  cold_hourly_limit = rng.below(20)
  full_trust = rng.between(1, 100)
  known = addresses[rng.below(addresses.size + 1)..]
  Provider {
    name,
    cold_hourly_limit,
    warm_hourly_limit: cold_hourly_limit + rng.below(60),
    full_trust,
    starting_scores: known.map(each => StartingScore {
      address: each.name,
      score: rng.between(0, full_trust),
    }),
    bounce_cost: rng.below(5),
    complaint_cost: rng.below(20),
    shared_complaint_cost: rng.below(5),
    complaint_delay: rng.between(1, 60),
    daily_fade: random_rate(edit rng),
  }
}

// A mistake in putting a plan together: an entry that's there twice, or a name that's misspelled.
pub type Slip =
  | repeated_address
  | repeated_provider
  | repeated_score
  | repeated_campaign
  | repeated_recipients
  | misspelled_address
  | misspelled_provider

pub fn plan_with_slip(seed: Int, slip: Slip) -> Plan {
  var plan = random_plan(seed), rng = random.new(seed)
  campaign = rng.below(plan.campaigns.size)
  provider = rng.below(plan.providers.size)
  match slip {
    :repeated_address => repeat_one(edit rng, edit plan.addresses)
    :repeated_provider => repeat_one(edit rng, edit plan.providers)
    :repeated_score => repeat_one(edit rng, edit plan.providers[provider].starting_scores)
    :repeated_campaign => repeat_one(edit rng, edit plan.campaigns)
    :repeated_recipients => repeat_one(edit rng, edit plan.campaigns[campaign].recipients)
    :misspelled_address => plan.addresses[rng.below(plan.addresses.size)].name = "typo"
    :misspelled_provider => plan.providers[provider].name = "typo"
  }

  plan
}

fn repeat_one<T: Copy + Owned>(edit rng: Rng, edit items: List<T>) {
  item = rng.choice(items) else return
  items.push(item)
}

// Lasts as long as a warm-up. Its delays, lifetimes and backoffs can be minutes, hours or days.
pub fn random_long_plan(seed: Int) -> Plan {
  var rng = random.new(seed)
  days = [3, 8, 16, 40][rng.below(4)] + rng.below(5)
  addresses = List.filled_by(rng.between(1, 2), n => warming_address(edit rng, "a{n}", days))
  cold_hourly_limit = rng.below(6)
  provider = Provider {
    ..random_provider(edit rng, "p", addresses),
    cold_hourly_limit,
    warm_hourly_limit: cold_hourly_limit + rng.below(40),
    full_trust: rng.between(100, 400),
    complaint_delay: random_span(edit rng, days),
    daily_fade: [0, 10_000, 70_000, 333_333][rng.below(4)],
  }

  // Campaigns come in pairs that start together, so that they meet in spite of the empty weeks.
  var campaigns = List<Campaign>()
  for _ in 0..rng.between(2, 4) {
    start = rng.below(days - 1) * minutes_per_day + [0, 540, 1410][rng.below(3)]
    for kind in [Kind.newsletter, Kind.all[rng.below(2)]] {
      campaigns.push(Campaign {
        name: "",
        kind,
        address: addresses[rng.below(addresses.size)].name,
        start: start + rng.below(3) * 10,
        minutes: random_span(edit rng, days - 1 - start / minutes_per_day),
        quality: ListQuality {
          bounce_rate: [0, 70_000, 333_333][rng.below(3)],
          complaint_rate: random_rate(edit rng),
        },
        recipients: [Recipients { provider: provider.name, messages: rng.below(30) }],
      })
    }
  }

  Plan {
    minutes: days * minutes_per_day + rng.between(10, 200),
    sample_minutes: rng.between(60, 2000),
    lifetimes: by_kind(_ => random_span(edit rng, days)),
    addresses,
    providers: [provider],
    campaigns,
  }
}

// Returns up to an hour, up to a day, or up to that many days.
fn random_span(edit rng: Rng, days: Int) -> Int {
  rng.between(1, [60, minutes_per_day, days * minutes_per_day][rng.below(3)])
}

// Its warm-up may end before the plan does, or after it.
fn warming_address(edit rng: Rng, name: Str, days: Int) -> Address {
  var address = random_address(edit rng, name)
  address.pacing.first_backoff = random_span(edit rng, days)
  address.pacing.max_backoff = address.pacing.first_backoff - 1 + random_span(edit rng, days)
  address.daily_newsletters = List.filled_by(rng.below(days + 3), _ => rng.below(16))
  address
}

// Gives most of the addresses a ramp that's low enough to hold their newsletters back.
pub fn with_ramps(take plan: Plan, seed: Int) -> Plan {
  var rng = random.new(~seed)
  for edit address in plan.addresses {
    if rng.below(5) > 0 { address.ramp = random_ramp(edit rng, plan.providers) }
  }

  plan
}

fn random_ramp(edit rng: Rng, providers: [Provider]) -> Ramp {
  lowest = rng.between(1, 3)
  highest = lowest + rng.below(14)
  Ramp {
    starting_allowance: rng.between(lowest, highest),
    provider_starts: providers[rng.below(providers.size + 1)..].map(each => ProviderStart {
      provider: each.name,
      allowance: rng.between(lowest, highest),
    }),
    policy: Policy {
      lowest,
      highest,
      growth: [0, 1, 250_000, 333_333, 1_000_000][rng.below(5)],
      cut: [0, 1, 333_333, 500_000, 1_000_000][rng.below(5)],
      bounce_limit: [0, 70_000, 250_000, 500_000, 1_000_000][rng.below(5)],
      rest_days: rng.below(4),
    },
  }
}

// Has a newsletter on each of several days, often with urgent mail beside it, so that its ramps
// grow, fall and rest. Some start just before an hour or a day ends.
pub fn random_ramped_plan(seed: Int) -> Plan {
  var plan = random_plan(seed), rng = random.new(seed)
  days = rng.between(3, 7)
  plan.addresses.truncate(2)
  for edit address in plan.addresses {
    for edit limit in address.daily_newsletters { limit += 5 }
  }

  for edit provider in plan.providers {
    provider.starting_scores = []
    provider.cold_hourly_limit = rng.between(2, 14)
    provider.warm_hourly_limit = provider.cold_hourly_limit + rng.below(10)
  }

  plan.campaigns = []
  for day in 0..days {
    start = day * minutes_per_day + [0, 590, 1430][rng.below(3)]
    for kind in [Kind.newsletter, Kind.all[rng.below(3)]][..rng.between(1, 2)] {
      plan.campaigns.push(Campaign {
        name: "",
        kind,
        address: plan.addresses[rng.below(2 * plan.addresses.size - 1) / 2].name,
        start: start + rng.below(3) * 5,
        minutes: rng.between(1, 1 + 40 * rng.below(2)),
        quality: ListQuality {
          bounce_rate: [0, 0, 0, 70_000, 250_000, 500_000][rng.below(6)],
          complaint_rate: random_rate(edit rng),
        },
        recipients: plan.providers.map(each => Recipients {
          provider: each.name,
          messages: rng.below(20),
        }),
      })
    }
  }

  plan.minutes = days * minutes_per_day + rng.between(50, 200)
  plan.sample_minutes = rng.between(60, 2000)
  plan.lifetimes = by_kind(_ => random_span(edit rng, 2))
  with_ramps(plan, seed)
}

// Gives most of the newsletters a cutoff. It may come while the campaign is still being queued, on
// the hour, at midnight, with another campaign's, as a lifetime ends, or after the plan has.
pub fn with_cutoffs(take plan: Plan, seed: Int) -> Plan {
  var rng = random.new(seed +% 1), previous = 0
  for edit campaign in plan.campaigns {
    if campaign.kind is not :newsletter or rng.below(3) == 0 { continue }

    start = campaign.start
    choices = [
      start + rng.between(1, campaign.minutes),
      start + rng.between(1, 20),
      (start + 1).round_up(60),
      (start + 1).round_up(minutes_per_day),
      max(previous, start + 1),
      start + plan.lifetimes[Int(Kind.newsletter)],
      rng.between(start + 1, plan.minutes),
    ]

    previous = choices[rng.below(choices.size)]
    campaign.cutoff = previous
  }

  plan
}

test "the random plans reach every fate, and holdups" {
  reports = List.filled_by(100, seed => play(random_plan(seed)))
  tallies = reports.flat_map(report => report.outcomes.map(outcome => outcome.tally))

  expect 20 <= reports.count(report => not report.holdups.is_empty()) <= 80
  expect tallies.count(tally => tally.queued > 0) >= 20
  expect tallies.count(tally => tally.bounced > 0) >= 20
  expect tallies.count(tally => tally.expired > 0) >= 20
}

test "the ramped plans reach every kind of step, and rests that matter" {
  set_time_limit(120s)
  var steps = List<Step>(), rested = 0
  for seed in 0..60 {
    var plan = random_ramped_plan(seed)
    report = play(plan)
    steps.extend(report.routes.flat_map(route => route.steps))
    for edit address in plan.addresses {
      if edit address.ramp is some(ramp) { ramp.policy.rest_days = 0 }
    }

    if play(plan) != report { rested += 1 }
  }

  for reason in Reason.all { expect steps.count(step => step.reason == reason) >= 20 }
  expect rested >= 5
}

test "the cutoffs reach mail that's first in line, behind other mail, and not queued yet" {
  var first = 0, behind = 0, unqueued = 0
  for seed in 0..100 {
    plan = with_cutoffs(random_plan(seed), seed)
    mail = Model.play(plan, plan.providers[0]).mail(0, :newsletter)
    for at, campaign in plan.campaigns {
      cutoff = campaign.cutoff else continue
      if cutoff >= plan.minutes { continue }

      waiting = mail.filter(each => each.is_waiting_after(cutoff - 1))
      place = waiting.find_where(each => each.campaign == at)
      if place == 0 { first += 1 } else if place is not none { behind += 1 }
      if mail.any(each => each.campaign == at and each.queued_at >= cutoff) { unqueued += 1 }
    }
  }

  expect first >= 10 and behind >= 10 and unqueued >= 10
}

// Returns how many of the first 60 long plans have another report after this change.
fn long_plans_changed_by(change: fn(edit Plan)) -> Int {
  var changed = 0
  for seed in 0..60 {
    var plan = random_long_plan(seed)
    report = play(plan)
    change(edit plan)
    if play(plan) != report { changed += 1 }
  }

  changed
}

test "the long plans reach what only happens after days" {
  set_time_limit(120s)
  days = 3 * minutes_per_day

  expect long_plans_changed_by(plan => {
    for edit each in plan.providers { each.complaint_delay = min(each.complaint_delay, days) }
  }) >= 5

  expect long_plans_changed_by(plan => {
    for edit lifetime in plan.lifetimes { lifetime = min(lifetime, days) }
  }) >= 5

  expect long_plans_changed_by(plan => {
    for edit each in plan.addresses {
      each.pacing.first_backoff = min(each.pacing.first_backoff, days)
      each.pacing.max_backoff = min(each.pacing.max_backoff, days)
    }
  }) >= 5

  expect long_plans_changed_by(plan => {
    for edit each in plan.addresses { each.daily_newsletters.truncate(7) }
  }) >= 5

  holdups = List.filled_by(60, seed => play(random_long_plan(seed)).holdups).flat_map(each => each)
  expect holdups.count(holdup => holdup.first_minute > 7 * minutes_per_day) >= 5
}

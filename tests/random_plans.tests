// Plays random plans, and compares each whole report with the model's.

import ../holdup { Holdup }
import ../plan { Campaign, Plan, Recipients }
import ../report { Outcome, Report, Route }
import ../sender/allowance { Reason, Step }
import ../sender/delays { Delay }
import ../timeline { QueueSample, Sample }
import ../units { Kind, by_kind, minutes_per_day }
import ../warmup { play }
import ./model { Message, Model, tally_after }
import ./plans {
  Slip, long_plan, plan_with_slip, ramped_plan, random_plan, with_cutoffs, with_ramps,
}

fn modeled_report(plan: Plan) -> Report {
  quiet_plan = Plan { ..plan, campaigns: plan.campaigns.filter(each => each.kind != :newsletter) }
  var routes = List<Route>(), holdups = List<Holdup>()
  var all_mail = List<Message>(), all_quiet_mail = List<Message>()

  for provider in plan.providers {
    model = Model.play(plan, provider)
    quiet = Model.play(quiet_plan, provider)
    all_mail.extend(model.messages)
    all_quiet_mail.extend(quiet.messages)

    for at, address in plan.addresses {
      holdups.extend(Kind.all[..2].filter_map(kind => modeled_holdup(model, quiet, at, kind)))
      routes.push(Route {
        provider: provider.name,
        address: address.name,
        outcomes: modeled_outcomes(model.messages.filter(each => each.address == at), plan),
        without_newsletters: modeled_outcomes(
          quiet.messages.filter(each => each.address == at),
          plan,
        ),
        timeline: modeled_timeline(model, at),
        steps: model.steps(at),
      })
    }
  }

  Report {
    outcomes: modeled_outcomes(all_mail, plan),
    without_newsletters: modeled_outcomes(all_quiet_mail, plan),
    holdups: holdups.sorted_by(holdup => holdup.first_minute),
    routes,
  }
}

fn modeled_outcomes(messages: [Message], plan: Plan) -> [Outcome; 3] {
  by_kind(kind => {
    mail = messages.filter(each => each.kind == kind)
    delays = mail.filter(each => each.fate is :delivered).map(each => each.left_at - each.queued_at)
    Outcome { tally: tally_after(mail, plan.minutes), delay: modeled_delay(delays.sorted()) }
  })
}

fn modeled_delay(sorted: [Int]) -> Delay? {
  longest = try sorted.last()
  Delay {
    mean: F64(sorted.sum()) / F64(sorted.size),
    median: sorted[sorted.size.ceil_div(2) - 1],
    p95: sorted[(sorted.size * 95).ceil_div(100) - 1],
    p99: sorted[(sorted.size * 99).ceil_div(100) - 1],
    longest,
  }
}

// This asks of each message whether it would have gone, where the library compares two counts.
fn modeled_holdup(model: Model, quiet: Model, at: Int, kind: Kind) -> Holdup? {
  mail = model.mail(at, kind)
  quiet_mail = quiet.mail(at, kind)
  held_up = List.filled_by(model.plan.minutes, now => {
    var count = 0
    for n, message in mail {
      if message.is_waiting_after(now) and not quiet_mail[n].is_waiting_after(now) { count += 1 }
    }

    count
  })

  Holdup {
    provider: model.provider.name,
    address: model.plan.addresses[at].name,
    kind,
    first_minute: try held_up.find_where(count => count > 0),
    last_minute: try held_up.find_last_where(count => count > 0),
    minutes: held_up.count(count => count > 0),
    peak_messages: try held_up.max(),
  }
}

fn modeled_timeline(model: Model, at: Int) -> List<Sample> {
  mail = by_kind(kind => model.mail(at, kind))
  var samples = List<Sample>(), from = 0
  while from < model.plan.minutes {
    to = min(from + model.plan.sample_minutes, model.plan.minutes)
    state = model.history[to - 1][at]
    samples.push(Sample {
      minute: to,
      reputation: F64(state.score) / F64(model.provider.full_trust),
      hourly_limit: model.hourly_limit(state.score),
      complaints: model.messages.count(each => {
        each.address == at
          and each.draws_complaint
          and each.left_at + model.provider.complaint_delay < to
      }),
      pace: state.pace,
      deferrals: state.deferrals,
      queues: by_kind(kind => modeled_queue(mail[Int(kind)], from, to)),
    })

    from = to
  }

  samples
}

fn modeled_queue(messages: [Message], from: Int, to: Int) -> QueueSample {
  var oldest_age = 0, peak_age = 0
  for now in from..to {
    oldest = messages.first_where(each => each.is_waiting_after(now))
    oldest_age = if oldest is some(message) { now + 1 - message.queued_at } else { 0 }
    peak_age = max(peak_age, oldest_age)
  }

  QueueSample { tally: tally_after(messages, to - 1), oldest_age, peak_age }
}

test "the report is the model's" (seed: Int) {
  plan = random_plan(seed)
  expect play(plan) == modeled_report(plan)
}

test "the report is the model's over weeks" (seed: Int) {
  set_time_limit(120s)
  plan = long_plan(seed)
  expect play(plan) == modeled_report(plan)
}

test "the report is the model's with ramps" (seed: Int) {
  plan = with_ramps(random_plan(seed), seed)
  expect play(plan) == modeled_report(plan)
}

test "the report is the model's over days of ramping" (seed: Int) {
  set_time_limit(120s)
  plan = ramped_plan(seed)
  expect play(plan) == modeled_report(plan)
}

test "the report is the model's with cutoffs" (seed: Int) {
  plan = with_cutoffs(random_plan(seed), seed)
  expect play(plan) == modeled_report(plan)

  ramped = with_ramps(plan, seed)
  expect play(ramped) == modeled_report(ramped)
}

test "the report is the model's with cutoffs over days of ramping" (seed: Int) {
  set_time_limit(120s)
  plan = with_cutoffs(ramped_plan(seed), seed)
  expect play(plan) == modeled_report(plan)
}

test "a plan with a slip in it is refused, or else its report is the model's" (seed: Int) {
  plan = plan_with_slip(seed, each(Slip.all))
  report = play(plan) catch _ { return }
  expect report == modeled_report(plan)
}

// Returns a campaign for each of this one's minutes, with the mail that it queues in that minute.
fn cut_by_minute(campaign: Campaign) -> List<Campaign> {
  List.filled_by(campaign.minutes, minute => Campaign {
    ..campaign,
    start: campaign.start + minute,
    minutes: 1,
    recipients: campaign.recipients.map(each => Recipients {
      ..each,
      messages: (each.messages * (minute + 1)).ceil_div(campaign.minutes)
        - (each.messages * minute).ceil_div(campaign.minutes),
    }),
  })
}

test "the same mail in the same minutes has the same report, in smaller campaigns" (seed: Int) {
  plan = random_plan(seed)

  // A tie goes to the campaign that started first, so sorting keeps each queue in the same order.
  pieces = plan.campaigns.sorted_by(campaign => campaign.start).flat_map(cut_by_minute)
  expect play(Plan { ..plan, campaigns: pieces }) == play(plan)
}

test "the random plans reach every fate, and holdups" {
  reports = List.filled_by(100, seed => play(random_plan(seed)))
  tallies = reports.flat_map(report => report.outcomes.map(outcome => outcome.tally))

  expect 20 <= reports.count(report => not report.holdups.is_empty()) <= 80
  expect tallies.count(tally => tally.queued > 0) >= 20
  expect tallies.count(tally => tally.bounced > 0) >= 20
  expect tallies.count(tally => tally.expired > 0) >= 20
}

test "the ramped plans reach every kind of step, and rests that matter" {
  set_time_limit(120s)
  var steps = List<Step>(), rested = 0
  for seed in 0..60 {
    var plan = ramped_plan(seed)
    report = play(plan)
    steps.extend(report.routes.flat_map(route => route.steps))
    for edit address in plan.addresses {
      if edit address.ramp is some(ramp) { ramp.policy.rest_days = 0 }
    }

    if play(plan) != report { rested += 1 }
  }

  for reason in Reason.all { expect steps.count(step => step.reason == reason) >= 20 }
  expect rested >= 5
}

test "the cutoffs reach mail that's first in line, behind other mail, and not queued yet" {
  var first = 0, behind = 0, unqueued = 0
  for seed in 0..100 {
    plan = with_cutoffs(random_plan(seed), seed)
    mail = Model.play(plan, plan.providers[0]).mail(0, :newsletter)
    for at, campaign in plan.campaigns {
      cutoff = campaign.cutoff else continue
      if cutoff >= plan.minutes { continue }

      waiting = mail.filter(each => each.is_waiting_after(cutoff - 1))
      place = waiting.find_where(each => each.campaign == at)
      if place == 0 { first += 1 } else if place is not none { behind += 1 }
      if mail.any(each => each.campaign == at and each.queued_at >= cutoff) { unqueued += 1 }
    }
  }

  expect first >= 10 and behind >= 10 and unqueued >= 10
}

// Returns how many of the first 60 long plans have another report after this change.
fn long_plans_changed_by(change: fn(edit Plan)) -> Int {
  var changed = 0
  for seed in 0..60 {
    var plan = long_plan(seed)
    report = play(plan)
    change(edit plan)
    if play(plan) != report { changed += 1 }
  }

  changed
}

test "the long plans reach what only happens after days" {
  set_time_limit(120s)
  days = 3 * minutes_per_day

  expect long_plans_changed_by(plan => {
    for edit each in plan.providers { each.complaint_delay = min(each.complaint_delay, days) }
  }) >= 5

  expect long_plans_changed_by(plan => {
    for edit lifetime in plan.lifetimes { lifetime = min(lifetime, days) }
  }) >= 5

  expect long_plans_changed_by(plan => {
    for edit each in plan.addresses {
      each.pacing.first_backoff = min(each.pacing.first_backoff, days)
      each.pacing.max_backoff = min(each.pacing.max_backoff, days)
    }
  }) >= 5

  expect long_plans_changed_by(plan => {
    for edit each in plan.addresses { each.daily_newsletters.truncate(7) }
  }) >= 5

  holdups = List.filled_by(60, seed => play(long_plan(seed)).holdups).flat_map(each => each)
  expect holdups.count(holdup => holdup.first_minute > 7 * minutes_per_day) >= 5
}

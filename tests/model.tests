// A slow, plain version of the rules, which follows every message by itself and keeps no running
// totals. It shares only types with the library.

import ../holdup { Holdup }
import ../plan { Plan }
import ../provider { Provider }
import ../report { Outcome, Report, Route }
import ../sender/allowance { Reason, Step }
import ../sender/delays { Delay }
import ../sender/queue { Tally }
import ../timeline { QueueSample, Sample }
import ../units { Kind, by_kind }

pub type Fate = waiting | delivered | bounced | expired

pub data Message {
  campaign: Int,
  address: Int,
  kind: Kind,
  queued_at: Int,
  fate: Fate = :waiting,
  // When it stopped waiting.
  left_at: Int = -1,
  draws_complaint: Bool = false,
}

pub fn Message.is_waiting_after(self, now: Int) -> Bool {
  @queued_at <= now and (@fate is :waiting or @left_at > now)
}

fn Message.is_taken(self) -> Bool { @fate is :delivered | :bounced }

pub data AddressState {
  score: Int,
  pace: Int,
  backoff: Int = 0,
  silent_until: Int = 0,
  deferrals: Int = 0,
}

// Where a ramp started or moved, even if that left its number as it was, and the day it belongs to.
pub data Move { address: Int, day: Int, step: Step }

// One provider's part of a run.
pub data Model {
  plan: Plan,
  provider: Provider,
  messages: List<Message>,
  addresses: List<AddressState>,
  // `addresses` at the end of each minute.
  history: List<List<AddressState>> = [],
  moves: List<Move> = [],
  // The address and the minute of each batch of newsletters that was offered.
  newsletter_offers: List<(Int, Int)> = [],
}

pub fn Model.play(plan: Plan, provider: Provider) -> Model {
  addresses = plan.addresses.map(address => AddressState {
    score: provider.starting_scores
      .filter(start => start.address == address.name)
      .sum(start => start.score),
    pace: address.pacing.starting_pace,
  })

  var model = Model { plan, provider, messages: all_messages(plan, provider), addresses }
  for now in 0..plan.minutes {
    model.update_scores(now)
    model.update_ramps(now)
    model.expire(now)
    model.send(now)
    model.history.push(model.addresses)
  }

  model
}

// Returns them in the order that they go when nothing holds any back.
fn all_messages(plan: Plan, provider: Provider) -> List<Message> {
  var messages = List<Message>()
  for at, campaign in plan.campaigns {
    address = plan.addresses.find_where(each => each.name == campaign.address) else panic("valid")
    count =
      campaign.recipients.filter(each => each.provider == provider.name).sum(each => each.messages)
    for n in 0..count {
      queued_at = campaign.start + n * campaign.minutes / count
      messages.push(Message { campaign: at, address, kind: campaign.kind, queued_at })
    }
  }

  messages.sorted_by(
    each => (Int(each.kind), each.queued_at, each.address, plan.campaigns[each.campaign].start)
  )
}

// What an address loses in this many midnights. Each finds the score that the minute before left.
fn Model.lost_to_fading(self, at: Int, midnights: Int) -> Int {
  scores = List.filled_by(midnights, day => @history[day * 1440 + 1439][at].score)
  scores.sum(score => score * @provider.daily_fade) / 1_000_000
}

fn Model.update_scores(edit self, now: Int) {
  if now > 0 and now % 1440 == 0 {
    for at in 0..@addresses.size {
      lost = @lost_to_fading(at, now / 1440) - @lost_to_fading(at, now / 1440 - 1)
      @addresses[at].score -= lost
    }
  }

  for at, edit address in @addresses {
    for message in @messages {
      if not message.draws_complaint or message.left_at + @provider.complaint_delay != now {
        continue
      }

      cost = if message.address == at {
        @provider.complaint_cost
      } else {
        @provider.shared_complaint_cost
      }

      address.score = max(address.score - cost, 0)
    }
  }
}

// A cutoff also takes the messages whose minute hasn't come, so they never wait.
fn Model.expire(edit self, now: Int) {
  for edit message in @messages {
    if message.fate is not :waiting { continue }

    is_too_old = now == message.queued_at + @plan.lifetimes[Int(message.kind)]
    if is_too_old or @plan.campaigns[message.campaign].cutoff == now {
      (message.fate, message.left_at) = (:expired, now)
    }
  }
}

fn Model.send(edit self, now: Int) {
  var room = @addresses.map(address => if now < address.silent_until { 0 } else { address.pace })
  for first in 0..@messages.size {
    lead = @messages[first]
    if lead.fate is not :waiting or lead.queued_at > now or room[lead.address] == 0 { continue }

    size = min(room[lead.address], min(@left_of_warm_up(lead, now), @left_of_allowance(lead, now)))
    if size == 0 {
      // A limit on newsletters is reached, and newsletters are all that the address has left.
      room[lead.address] = 0
      continue
    }

    batch = List
      .filled_by(@messages.size - first, n => first + n)
      .filter(
        at => @messages[at].campaign == lead.campaign and @messages[at].queued_at == lead.queued_at
      )

    offered = batch.first_items(size)
    is_deferred = @receive(offered, lead.address, now) < offered.size
    room[lead.address] = if is_deferred { 0 } else { room[lead.address] - offered.size }
    @adjust_pace(lead.address, now, is_deferred, is_full: room[lead.address] == 0)
    if lead.kind is :newsletter { @newsletter_offers.push((lead.address, now)) }
    if is_deferred { @heed_deferral(lead.address, now) }
  }
}

fn Model.left_of_warm_up(self, message: Message, now: Int) -> Int {
  limits = @plan.addresses[message.address].daily_newsletters
  if message.kind is not :newsletter or limits.is_empty() { return Int.max_value() }

  limits[min(now / 1440, limits.size - 1)] - @messages.count(each => {
    each.is_taken()
      and each.kind is :newsletter
      and each.address == message.address
      and each.left_at / 1440 == now / 1440
  })
}

fn Model.left_of_allowance(self, message: Message, now: Int) -> Int {
  at = message.address
  if message.kind is not :newsletter or @plan.addresses[at].ramp is none { return Int.max_value() }
  if @is_paused(at, now) { return 0 }

  @allowance(at) - @taken_newsletters(at).count(each => each.left_at / 60 == now / 60)
}

fn Model.taken_newsletters(self, at: Int) -> List<Message> {
  @mail(at, :newsletter).filter(each => each.is_taken())
}

fn Model.allowance(self, at: Int) -> Int {
  @moves.last_where(move => move.address == at)?.step.allowance else panic("it has a ramp")
}

fn Model.is_paused(self, at: Int, now: Int) -> Bool {
  @moves.any(move => {
    move.address == at and move.step.reason is :deferral and move.step.minute / 60 == now / 60
  })
}

fn Model.heed_deferral(edit self, at: Int, now: Int) {
  has_offered =
    @newsletter_offers.any(((address, minute)) => address == at and minute / 60 == now / 60)
  if has_offered and not @is_paused(at, now) { @move(at, now, now / 1440, :deferral) }
}

fn Model.update_ramps(edit self, now: Int) {
  if now % 1440 != 0 { return }

  for at in 0..@addresses.size {
    if now == 0 { @move(at, 0, 0, :start) } else { @judge_day(at, now / 1440 - 1) }
  }
}

fn Model.judge_day(edit self, at: Int, day: Int) {
  policy = @plan.addresses[at].ramp?.policy else return
  taken = @taken_newsletters(at).filter(each => each.left_at / 1440 == day)
  bounced = taken.count(each => each.fate is :bounced)
  is_reached = taken.any(one => {
    taken.count(other => other.left_at / 60 == one.left_at / 60) >= @allowance(at)
  })

  is_resting = @moves.any(move => {
    move.address == at
      and move.step.reason is :deferral | :bounces
      and day - policy.rest_days <= move.day <= day
  })

  if bounced * 1_000_000 > policy.bounce_limit * taken.size {
    @move(at, (day + 1) * 1440, day, :bounces)
  } else if is_reached and not is_resting {
    @move(at, (day + 1) * 1440, day, :growth)
  }
}

// This rounds what's gained or lost, where the library rounds the product.
fn Model.move(edit self, at: Int, minute: Int, day: Int, reason: Reason) {
  ramp = @plan.addresses[at].ramp else return
  allowance = match reason {
    :start => {
      own = ramp.provider_starts.filter(each => each.provider == @provider.name)
      if own.is_empty() { ramp.starting_allowance } else { own.sum(each => each.allowance) }
    }
    :growth => {
      gain = (@allowance(at) * ramp.policy.growth + 999_999) / 1_000_000
      min(@allowance(at) + gain, ramp.policy.highest)
    }
    :deferral | :bounces => {
      loss = (@allowance(at) * ramp.policy.cut + 999_999) / 1_000_000
      max(@allowance(at) - loss, ramp.policy.lowest)
    }
  }

  @moves.push(Move { address: at, day, step: Step { minute, allowance, reason } })
}

fn Model.steps(self, at: Int) -> List<Step> {
  var steps = @moves.filter(move => move.address == at).map(move => move.step)
  steps.dedup_by(step => step.allowance)
  steps
}

fn Model.hourly_limit(self, score: Int) -> Int {
  (
    @provider.cold_hourly_limit * (@provider.full_trust - score)
      + @provider.warm_hourly_limit * score
  ) / @provider.full_trust
}

// Returns how many of the messages at these positions the provider takes.
fn Model.receive(edit self, batch: [Int], address: Int, now: Int) -> Int {
  var taken = 0, points = 0
  for at in batch {
    this_hour = @messages.filter(each => each.is_taken() and each.left_at / 60 == now / 60)
    if this_hour.size >= @provider.warm_hourly_limit { break }
    if this_hour.count(each => each.address == address)
        >= @hourly_limit(@addresses[address].score) {
      break
    }

    @accept(at, now)
    taken += 1
    points += if @messages[at].fate is :bounced { -@provider.bounce_cost } else { 1 }
  }

  @addresses[address].score = (@addresses[address].score + points).clamp(0, @provider.full_trust)
  taken
}

// Each message adds its campaign's rates to those of the earlier mail of its address and kind.
fn Model.accept(edit self, at: Int, now: Int) {
  earlier = @mail(@messages[at].address, @messages[at].kind)
  bounce_total = earlier
    .filter(each => each.is_taken())
    .sum(each => @plan.campaigns[each.campaign].quality.bounce_rate)
  complaint_total = earlier
    .filter(each => each.fate is :delivered)
    .sum(each => @plan.campaigns[each.campaign].quality.complaint_rate)

  quality = @plan.campaigns[@messages[at].campaign].quality
  edit message = @messages[at]
  message.left_at = now
  if reaches_next_whole(bounce_total, quality.bounce_rate) {
    message.fate = :bounced
  } else {
    message.fate = :delivered
    message.draws_complaint = reaches_next_whole(complaint_total, quality.complaint_rate)
  }
}

fn reaches_next_whole(total: Int, rate: Int) -> Bool {
  total + rate >= (total / 1_000_000 + 1) * 1_000_000
}

fn Model.adjust_pace(edit self, at: Int, now: Int, is_deferred: Bool, is_full: Bool) {
  pacing = @plan.addresses[at].pacing
  edit address = @addresses[at]
  if not is_deferred {
    address.backoff = 0
    if is_full {
      address.pace = min(address.pace + pacing.pace_step, pacing.max_pace)
    }

    return
  }

  if address.backoff == 0 {
    address.pace -= address.pace / 2
    address.backoff = pacing.first_backoff
  } else {
    address.backoff = min(2 * address.backoff, pacing.max_backoff)
  }

  address.silent_until = now + address.backoff
  address.deferrals += 1
}

pub fn Model.mail(self, address: Int, kind: Kind) -> List<Message> {
  @messages.filter(each => each.address == address and each.kind == kind)
}

fn tally_after(messages: [Message], now: Int) -> Tally {
  gone = messages.filter(each => each.left_at <= now)
  Tally {
    queued: messages.count(each => each.is_waiting_after(now)),
    delivered: gone.count(each => each.fate is :delivered),
    bounced: gone.count(each => each.fate is :bounced),
    expired: gone.count(each => each.fate is :expired),
  }
}

// Returns the report that the library should give for a good plan.
pub fn modeled_report(plan: Plan) -> Report {
  control_plan = Plan { ..plan, campaigns: plan.campaigns.filter(each => each.kind != :newsletter) }
  var routes = List<Route>(), holdups = List<Holdup>()
  var all_mail = List<Message>(), all_control_mail = List<Message>()

  for provider in plan.providers {
    model = Model.play(plan, provider)
    control = Model.play(control_plan, provider)
    all_mail.extend(model.messages)
    all_control_mail.extend(control.messages)

    for at, address in plan.addresses {
      holdups.extend(Kind.all[..2].filter_map(kind => modeled_holdup(model, control, at, kind)))
      routes.push(Route {
        provider: provider.name,
        address: address.name,
        outcomes: modeled_outcomes(model.messages.filter(each => each.address == at), plan),
        without_newsletters: modeled_outcomes(
          control.messages.filter(each => each.address == at),
          plan,
        ),
        timeline: modeled_timeline(model, at),
        steps: model.steps(at),
      })
    }
  }

  Report {
    outcomes: modeled_outcomes(all_mail, plan),
    without_newsletters: modeled_outcomes(all_control_mail, plan),
    holdups: holdups.sorted_by(holdup => holdup.first_minute),
    routes,
  }
}

fn modeled_outcomes(messages: [Message], plan: Plan) -> [Outcome; 3] {
  by_kind(kind => {
    mail = messages.filter(each => each.kind == kind)
    delays = mail.filter(each => each.fate is :delivered).map(each => each.left_at - each.queued_at)
    Outcome { tally: tally_after(mail, plan.minutes), delay: modeled_delay(delays.sorted()) }
  })
}

fn modeled_delay(sorted: [Int]) -> Delay? {
  longest = try sorted.last()
  Delay {
    mean: F64(sorted.sum()) / F64(sorted.size),
    median: sorted[sorted.size.ceil_div(2) - 1],
    p95: sorted[(sorted.size * 95).ceil_div(100) - 1],
    p99: sorted[(sorted.size * 99).ceil_div(100) - 1],
    longest,
  }
}

// This asks of each message whether it would have gone, where the library compares two counts.
fn modeled_holdup(model: Model, control: Model, at: Int, kind: Kind) -> Holdup? {
  mail = model.mail(at, kind)
  control_mail = control.mail(at, kind)
  held_up = List.filled_by(model.plan.minutes, now => {
    var count = 0
    for n, message in mail {
      if message.is_waiting_after(now) and not control_mail[n].is_waiting_after(now) { count += 1 }
    }

    count
  })

  Holdup {
    provider: model.provider.name,
    address: model.plan.addresses[at].name,
    kind,
    first_minute: try held_up.find_where(count => count > 0),
    last_minute: try held_up.find_last_where(count => count > 0),
    minutes: held_up.count(count => count > 0),
    peak_messages: try held_up.max(),
  }
}

fn modeled_timeline(model: Model, at: Int) -> List<Sample> {
  mail = by_kind(kind => model.mail(at, kind))
  var samples = List<Sample>(), from = 0
  while from < model.plan.minutes {
    to = min(from + model.plan.sample_minutes, model.plan.minutes)
    state = model.history[to - 1][at]
    samples.push(Sample {
      minute: to,
      reputation: F64(state.score) / F64(model.provider.full_trust),
      hourly_limit: model.hourly_limit(state.score),
      complaints: model.messages.count(each => {
        each.address == at
          and each.draws_complaint
          and each.left_at + model.provider.complaint_delay < to
      }),
      pace: state.pace,
      deferrals: state.deferrals,
      queues: by_kind(kind => modeled_queue(mail[Int(kind)], from, to)),
    })

    from = to
  }

  samples
}

fn modeled_queue(messages: [Message], from: Int, to: Int) -> QueueSample {
  var oldest_age = 0, peak_age = 0
  for now in from..to {
    oldest = messages.first_where(each => each.is_waiting_after(now))
    oldest_age = if oldest is some(message) { now + 1 - message.queued_at } else { 0 }
    peak_age = max(peak_age, oldest_age)
  }

  QueueSample { tally: tally_after(messages, to - 1), oldest_age, peak_age }
}

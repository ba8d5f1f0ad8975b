// A slow, plain version of the rules, which follows every message by itself and keeps no running
// totals. It shares only types with the library.

import ../plan { Plan }
import ../provider { Provider }
import ../sender/allowance { Reason, Step }
import ../sender/queue { Tally }
import ../units { Kind }

pub type Fate = waiting | delivered | bounced | expired

pub data Message {
  campaign: Int,
  address: Int,
  kind: Kind,
  queued_at: Int,
  fate: Fate = :waiting,
  // When it stopped waiting.
  left_at: Int = -1,
  draws_complaint: Bool = false,
}

pub fn Message.is_waiting_after(self, now: Int) -> Bool {
  @queued_at <= now and (@fate is :waiting or @left_at > now)
}

fn Message.is_taken(self) -> Bool { @fate is :delivered | :bounced }

pub data AddressState {
  score: Int,
  pace: Int,
  backoff: Int = 0,
  silent_until: Int = 0,
  deferrals: Int = 0,
}

// Where a ramp started or moved, even if that left its number as it was, and the day it belongs to.
pub data Move { address: Int, day: Int, step: Step }

// One provider's part of a run.
pub data Model {
  plan: Plan,
  provider: Provider,
  messages: List<Message>,
  addresses: List<AddressState>,
  // `addresses` at the end of each minute.
  history: List<List<AddressState>> = [],
  moves: List<Move> = [],
  // The address and the minute of each batch of newsletters that was offered.
  newsletter_offers: List<(Int, Int)> = [],
}

pub fn Model.play(plan: Plan, provider: Provider) -> Model {
  addresses = plan.addresses.map(address => AddressState {
    score: provider.starting_scores
      .filter(start => start.address == address.name)
      .sum(start => start.score),
    pace: address.pacing.starting_pace,
  })

  var model = Model { plan, provider, messages: all_messages(plan, provider), addresses }
  for now in 0..plan.minutes {
    model.update_scores(now)
    model.update_ramps(now)
    model.expire(now)
    model.send(now)
    model.history.push(model.addresses)
  }

  model
}

// Returns them in the order that they go when nothing holds any back.
fn all_messages(plan: Plan, provider: Provider) -> List<Message> {
  var messages = List<Message>()
  for at, campaign in plan.campaigns {
    address = plan.addresses.find_where(each => each.name == campaign.address) else panic("valid")
    count =
      campaign.recipients.filter(each => each.provider == provider.name).sum(each => each.messages)
    for n in 0..count {
      queued_at = campaign.start + n * campaign.minutes / count
      messages.push(Message { campaign: at, address, kind: campaign.kind, queued_at })
    }
  }

  messages.sorted_by(
    each => (Int(each.kind), each.queued_at, each.address, plan.campaigns[each.campaign].start)
  )
}

// What an address loses in this many midnights. Each finds the score that the minute before left.
fn Model.lost_to_fading(self, at: Int, midnights: Int) -> Int {
  scores = List.filled_by(midnights, day => @history[day * 1440 + 1439][at].score)
  scores.sum(score => score * @provider.daily_fade) / 1_000_000
}

fn Model.update_scores(edit self, now: Int) {
  if now > 0 and now % 1440 == 0 {
    for at in 0..@addresses.size {
      lost = @lost_to_fading(at, now / 1440) - @lost_to_fading(at, now / 1440 - 1)
      @addresses[at].score -= lost
    }
  }

  for at, edit address in @addresses {
    for message in @messages {
      if not message.draws_complaint or message.left_at + @provider.complaint_delay != now {
        continue
      }

      cost = if message.address == at {
        @provider.complaint_cost
      } else {
        @provider.shared_complaint_cost
      }

      address.score = max(address.score - cost, 0)
    }
  }
}

// A cutoff also takes the messages whose minute hasn't come, so they never wait.
fn Model.expire(edit self, now: Int) {
  for edit message in @messages {
    if message.fate is not :waiting { continue }

    is_too_old = now == message.queued_at + @plan.lifetimes[Int(message.kind)]
    if is_too_old or @plan.campaigns[message.campaign].cutoff == now {
      (message.fate, message.left_at) = (:expired, now)
    }
  }
}

fn Model.send(edit self, now: Int) {
  var room = @addresses.map(address => if now < address.silent_until { 0 } else { address.pace })
  for first in 0..@messages.size {
    lead = @messages[first]
    if lead.fate is not :waiting or lead.queued_at > now or room[lead.address] == 0 { continue }

    size = min(room[lead.address], min(@left_of_warm_up(lead, now), @left_of_allowance(lead, now)))
    if size == 0 {
      // A limit on newsletters is reached, and newsletters are all that the address has left.
      room[lead.address] = 0
      continue
    }

    batch = List
      .filled_by(@messages.size - first, n => first + n)
      .filter(
        at => @messages[at].campaign == lead.campaign and @messages[at].queued_at == lead.queued_at
      )

    offered = batch.first_items(size)
    is_deferred = @receive(offered, lead.address, now) < offered.size
    room[lead.address] = if is_deferred { 0 } else { room[lead.address] - offered.size }
    @adjust_pace(lead.address, now, is_deferred, is_full: room[lead.address] == 0)
    if lead.kind is :newsletter { @newsletter_offers.push((lead.address, now)) }
    if is_deferred { @heed_deferral(lead.address, now) }
  }
}

fn Model.left_of_warm_up(self, message: Message, now: Int) -> Int {
  limits = @plan.addresses[message.address].daily_newsletters
  if message.kind is not :newsletter or limits.is_empty() { return Int.max_value() }

  limits[min(now / 1440, limits.size - 1)] - @messages.count(each => {
    each.is_taken()
      and each.kind is :newsletter
      and each.address == message.address
      and each.left_at / 1440 == now / 1440
  })
}

fn Model.left_of_allowance(self, message: Message, now: Int) -> Int {
  at = message.address
  if message.kind is not :newsletter or @plan.addresses[at].ramp is none { return Int.max_value() }
  if @is_paused(at, now) { return 0 }

  @allowance(at) - @taken_newsletters(at).count(each => each.left_at / 60 == now / 60)
}

fn Model.taken_newsletters(self, at: Int) -> List<Message> {
  @mail(at, :newsletter).filter(each => each.is_taken())
}

fn Model.allowance(self, at: Int) -> Int {
  @moves.last_where(move => move.address == at)?.step.allowance else panic("it has a ramp")
}

fn Model.is_paused(self, at: Int, now: Int) -> Bool {
  @moves.any(move => {
    move.address == at and move.step.reason is :deferral and move.step.minute / 60 == now / 60
  })
}

fn Model.heed_deferral(edit self, at: Int, now: Int) {
  has_offered =
    @newsletter_offers.any(((address, minute)) => address == at and minute / 60 == now / 60)
  if has_offered and not @is_paused(at, now) { @move(at, now, now / 1440, :deferral) }
}

fn Model.update_ramps(edit self, now: Int) {
  if now % 1440 != 0 { return }

  for at in 0..@addresses.size {
    if now == 0 { @move(at, 0, 0, :start) } else { @judge_day(at, now / 1440 - 1) }
  }
}

fn Model.judge_day(edit self, at: Int, day: Int) {
  policy = @plan.addresses[at].ramp?.policy else return
  taken = @taken_newsletters(at).filter(each => each.left_at / 1440 == day)
  bounced = taken.count(each => each.fate is :bounced)
  is_reached = taken.any(one => {
    taken.count(other => other.left_at / 60 == one.left_at / 60) >= @allowance(at)
  })

  is_resting = @moves.any(move => {
    move.address == at
      and move.step.reason is :deferral | :bounces
      and day - policy.rest_days <= move.day <= day
  })

  if bounced * 1_000_000 > policy.bounce_limit * taken.size {
    @move(at, (day + 1) * 1440, day, :bounces)
  } else if is_reached and not is_resting {
    @move(at, (day + 1) * 1440, day, :growth)
  }
}

// This rounds what's gained or lost, where the library rounds the product.
fn Model.move(edit self, at: Int, minute: Int, day: Int, reason: Reason) {
  ramp = @plan.addresses[at].ramp else return
  allowance = match reason {
    :start => {
      own = ramp.provider_starts.filter(each => each.provider == @provider.name)
      if own.is_empty() { ramp.starting_allowance } else { own.sum(each => each.allowance) }
    }
    :growth => {
      gain = (@allowance(at) * ramp.policy.growth + 999_999) / 1_000_000
      min(@allowance(at) + gain, ramp.policy.highest)
    }
    :deferral | :bounces => {
      loss = (@allowance(at) * ramp.policy.cut + 999_999) / 1_000_000
      max(@allowance(at) - loss, ramp.policy.lowest)
    }
  }

  @moves.push(Move { address: at, day, step: Step { minute, allowance, reason } })
}

pub fn Model.steps(self, at: Int) -> List<Step> {
  var steps = @moves.filter(move => move.address == at).map(move => move.step)
  steps.dedup_by(step => step.allowance)
  steps
}

pub fn Model.hourly_limit(self, score: Int) -> Int {
  (
    @provider.cold_hourly_limit * (@provider.full_trust - score)
      + @provider.warm_hourly_limit * score
  ) / @provider.full_trust
}

// Returns how many of the messages at these positions the provider takes.
fn Model.receive(edit self, batch: [Int], address: Int, now: Int) -> Int {
  var taken = 0, points = 0
  for at in batch {
    this_hour = @messages.filter(each => each.is_taken() and each.left_at / 60 == now / 60)
    if this_hour.size >= @provider.warm_hourly_limit { break }
    if this_hour.count(each => each.address == address)
        >= @hourly_limit(@addresses[address].score) {
      break
    }

    @accept(at, now)
    taken += 1
    points += if @messages[at].fate is :bounced { -@provider.bounce_cost } else { 1 }
  }

  @addresses[address].score = (@addresses[address].score + points).clamp(0, @provider.full_trust)
  taken
}

// Each message adds its campaign's rates to those of the earlier mail of its address and kind.
fn Model.accept(edit self, at: Int, now: Int) {
  earlier = @mail(@messages[at].address, @messages[at].kind)
  bounce_total = earlier
    .filter(each => each.is_taken())
    .sum(each => @plan.campaigns[each.campaign].quality.bounce_rate)
  complaint_total = earlier
    .filter(each => each.fate is :delivered)
    .sum(each => @plan.campaigns[each.campaign].quality.complaint_rate)

  quality = @plan.campaigns[@messages[at].campaign].quality
  edit message = @messages[at]
  message.left_at = now
  if reaches_next_whole(bounce_total, quality.bounce_rate) {
    message.fate = :bounced
  } else {
    message.fate = :delivered
    message.draws_complaint = reaches_next_whole(complaint_total, quality.complaint_rate)
  }
}

fn reaches_next_whole(total: Int, rate: Int) -> Bool {
  total + rate >= (total / 1_000_000 + 1) * 1_000_000
}

fn Model.adjust_pace(edit self, at: Int, now: Int, is_deferred: Bool, is_full: Bool) {
  pacing = @plan.addresses[at].pacing
  edit address = @addresses[at]
  if not is_deferred {
    address.backoff = 0
    if is_full {
      address.pace = min(address.pace + pacing.pace_step, pacing.max_pace)
    }

    return
  }

  if address.backoff == 0 {
    address.pace -= address.pace / 2
    address.backoff = pacing.first_backoff
  } else {
    address.backoff = min(2 * address.backoff, pacing.max_backoff)
  }

  address.silent_until = now + address.backoff
  address.deferrals += 1
}

pub fn Model.mail(self, address: Int, kind: Kind) -> List<Message> {
  @messages.filter(each => each.address == address and each.kind == kind)
}

pub fn tally_after(messages: [Message], now: Int) -> Tally {
  gone = messages.filter(each => each.left_at <= now)
  Tally {
    queued: messages.count(each => each.is_waiting_after(now)),
    delivered: gone.count(each => each.fate is :delivered),
    bounced: gone.count(each => each.fate is :bounced),
    expired: gone.count(each => each.fate is :expired),
  }
}

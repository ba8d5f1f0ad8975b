// All the mail from one address to one provider, and the limits on sending it.

import ../units { Count, Kind, Minute, Positive, Reply, is_cut_off_before, minutes_per_day }
import ./address { Address }
import ./allowance { Allowance, Step }
import ./backlog { are_left_after }
import ./course { course_at, moves_of }
import ./history {
  Heard, delivered_of, kept_backoff, kept_pace, newsletters_on, offered, offered_in, stance_after,
  warm_up_limit,
}
import ./lane { Lane }
import ./mailing { is_from }
import ./pacer { Pacer }
import ./queue { Batch, Queue }

pub type Outbox {
  // One for each kind, in Kind's order.
  pub readonly lanes: [Lane; 3],
  pub readonly pacer: Pacer,
  pub readonly daily_newsletters: List<Count>,
  newsletters_today: Size = 0,
  // This is none if the address has no ramp.
  pub readonly allowance: Allowance?,
  pub readonly deferrals: Size = 0,
  // Every reply that it has heard in this run.
  pub readonly heard: ProofOnly<List<Heard>> = proof_only([]),
  // How many minutes have started.
  pub readonly clock: ProofOnly<Size> = proof_only(0),
}
  claim every lane in @lanes { lane.clock() == @clock }
  claim every each in @heard { each.minute < @clock }
  // Each queue counts as delivered just what the provider said that it delivered.
  claim every kind: Kind {
    @lanes[Int(kind)].queue.tally.delivered == delivered_of(@heard, kind)
  }
  // Its pacing is what its settings and those replies make it, and it has always kept to that.
  claim @pacer.stance() == stance_after(@pacer.pacing, @heard)
  claim kept_pace(@pacer.pacing, @heard)
  // Whatever the replies, the provider is never flooded, or pestered after a deferral.
  claim every minute: Int { offered_in(@heard, minute) <= @pacer.pacing.max_pace }
  claim kept_backoff(@heard, @pacer.pacing.first_backoff)
  // The next batch won't break those either.
  claim @pacer.stance().minute == 0 or @pacer.stance().minute < @clock
  claim offered_in(@heard, @clock - 1) + @pacer.stance().room(@clock - 1) <= @pacer.pacing.max_pace
  claim every each in @heard {
    each.reply.deferred == 0
      or each.minute + @pacer.pacing.first_backoff <= @pacer.stance().silent_until
  }
  // No day's newsletters go over its warm-up limit, and the count is that of the latest day.
  claim every day: Size {
    if warm_up_limit(@daily_newsletters, day) is some(limit) {
      newsletters_on(@heard, day) <= limit
    }
  }
  claim @newsletters_today == newsletters_on(@heard, (@clock - 1) / 1440)
  // Its allowance has had each of its minutes and replies, and no others.
  claim if @allowance is some(allowance) { allowance.heard == @heard and allowance.clock == @clock }

pub fn Outbox.new(address: Address, provider: Str, take lanes: [Lane; 3]) -> Outbox {
  require address.pacing.is_valid()
  proved require every lane in lanes { lane.clock() == 0 }

  claim result.has_settings_of(address, provider) and result.heard.size == 0 and result.clock == 0

  Outbox {
    lanes,
    pacer: Pacer.new(address.pacing),
    daily_newsletters: address.daily_newsletters,
    allowance: address.ramp.map(ramp => Allowance.new(ramp.policy, ramp.start_for(provider))),
  }
}

// They're the steps that the ramp's settings and its replies make, up to the latest minute.
pub spec fn Outbox.has_steps(self, steps: [Step]) -> Bool {
  allowance = @allowance else return steps.size == 0
  moves_of(steps) == course_at(allowance.policy, allowance.start, @heard, max(@clock - 1, 0)).moves
    and every step in steps {
      allowance.policy.lowest <= step.allowance <= allowance.policy.highest
    }
}

pub fn Outbox.steps(self) -> List<Step> {
  claim @has_steps(result)

  if @allowance is some(allowance) { allowance.steps() } else { [] }
}

pub fn Outbox.queue(self, kind: Kind) -> read Queue { @lanes[Int(kind)].queue }

pub spec fn Outbox.has_settings_of(self, address: Address, provider: Str) -> Bool {
  @pacer.pacing == address.pacing
    and @daily_newsletters == address.daily_newsletters
    and if address.ramp is some(ramp) {
      @allowance is some(allowance)
        and allowance.policy == ramp.policy
        and ramp.starts_at(provider, allowance.start)
    } else {
      @allowance is none
    }
}

spec fn have_one_ramp(one: Allowance?, other: Allowance?) -> Bool {
  if one is some(first) {
    other is some(second) and first.policy == second.policy and first.start == second.start
  } else {
    other is none
  }
}

// It has the same mail and settings as the other.
pub spec fn Outbox.has_plan_of(self, other: Outbox) -> Bool {
  @pacer.pacing == other.pacer.pacing
    and @daily_newsletters == other.daily_newsletters
    and have_one_ramp(@allowance, other.allowance)
    and every at in 0..3 {
      identical(@lanes[at].mailings(), other.lanes[at].mailings())
        and @lanes[at].lifetime == other.lanes[at].lifetime
    }
}

pub spec fn Outbox.bounced(self, kind: Kind) -> Int { @lanes[Int(kind)].queue.tally.bounced }

// Queues the mail that's due, and drops what has expired.
pub fn Outbox.start_minute(edit self, now: Minute) {
  proved require now == @clock

  claim identical(@pacer, old @pacer) and @heard == old @heard and @clock == now + 1
  claim @has_plan_of(old self)
  claim every kind: Kind { @bounced(kind) == (old self).bounced(kind) }
  claim every at in 0..3 { @lanes[at].keeps_fresh_mail_of((old @lanes)[at]) }

  if now % minutes_per_day == 0 { @newsletters_today = 0 }
  if edit @allowance is some(allowance) { allowance.start_minute(now) }
  for edit lane in @lanes { lane.start_minute(now) }
  @clock = proof_only(now + 1)
}

// Returns as much of the oldest batch of this kind as may be sent now.
pub fn Outbox.ready(self, kind: Kind, now: Minute) -> Batch? {
  // Nothing but the pacer holds back urgent mail.
  claim if kind is not :newsletter { (result is not none) == @has_ready(kind, now) }

  claim if result is some(batch) { @queue(kind).leads_with(batch) }
  claim if result is some(batch) and @clock == now + 1 {
    0 <= now - batch.queued_at < @lanes[Int(kind)].lifetime
  }

  claim if result is some(batch) {
    is_from(batch, @lanes[Int(kind)].mailings()) and not is_cut_off_before(batch.cutoff, @clock)
  }

  claim if result is some(batch) { batch.messages <= @pacer.room(now) }
  claim if result is some(batch) and kind is :newsletter and @daily_limit(now) is some(limit) {
    @newsletters_today + batch.messages <= limit
  }

  // Nothing but the pacer, the warm-up and the ramp holds back any mail.
  claim if @clock == now + 1 and @queue(kind).oldest() is some(oldest) {
    spec paced = min(oldest.messages, @pacer.room(now))
    spec allowed = if kind is :newsletter and @allowance is some(allowance) {
      min(paced, allowance.room_at(now))
    } else {
      paced
    }

    (result?.messages else 0)
      == if kind is :newsletter and warm_up_limit(@daily_newsletters, now / 1440) is some(limit) {
        min(allowed, limit - newsletters_on(@heard, now / 1440))
      } else {
        allowed
      }
  }

  oldest = try @queue(kind).oldest()
  var messages: Int = min(oldest.messages, @pacer.room(now))
  if kind is :newsletter and @daily_limit(now) is some(limit) {
    messages = min(messages, limit - @newsletters_today)
  }

  if kind is :newsletter and @allowance is some(allowance) {
    messages = min(messages, allowance.room())
  }

  Batch { ..oldest, messages: u32(try Positive.of(messages)) }
}

// Mail of this kind is waiting, and the address is neither backing off nor out of pace.
pub spec fn Outbox.has_ready(self, kind: Kind, now: Minute) -> Bool {
  @lanes[Int(kind)].queue.tally.queued > 0 and @pacer.room(now) > 0
}

fn Outbox.daily_limit(self, now: Minute) -> Count? {
  @daily_newsletters.get(now / minutes_per_day) else @daily_newsletters.last()
}

// Takes in the reply to the batch that `ready` returned.
pub fn Outbox.hear(edit self, kind: Kind, now: Minute, reply: Reply) {
  proved require now + 1 == @clock
  proved require @ready(kind, now) is some(batch) and offered(reply) == batch.messages

  claim @heard == old @heard + [Heard { minute: now, kind, reply }] and @clock == old @clock
  claim @pacer.has_heeded(old @pacer, now, reply)
  claim @has_plan_of(old self)

  // Only what the provider took leaves a queue, and that's from the front.
  claim are_left_after(@queue(kind).waiting(), (old self).queue(kind).waiting(), reply.taken())
  claim every at in 0..3 { at == Int(kind) or identical(@lanes[at], (old @lanes)[at]) }

  claim every each: Kind {
    @bounced(each) == (old self).bounced(each) + if each == kind { reply.bounced } else { 0 }
  }

  @pacer.hear(now, reply)
  if edit @allowance is some(allowance) { allowance.hear(kind, now, reply) }
  @lanes[Int(kind)].settle(now, reply)
  if kind is :newsletter { @newsletters_today += reply.taken() }
  if reply.deferred > 0 { @deferrals += 1 }
  @heard = proof_only(@heard + [Heard { minute: now, kind, reply }])
}

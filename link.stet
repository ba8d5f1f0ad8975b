// The sender and one provider, minute by minute. This is the only place where the two meet.

import ./plan { Plan }
import ./provider { Provider }
import ./receiver/answers { replies_to }
import ./receiver/rates { bounces_in }
import ./receiver/receiver { Receiver }
import ./routing { Routing, are_planned }
import ./sender/address { Address }
import ./sender/lane { Lane }
import ./sender/outbox { Outbox }
import ./sender/sender { Sender }
import ./units { Kind, Minute, by_kind }

pub type Link {
  // Each batch's rates are looked up here, so that the sender never holds them.
  pub readonly plan: read Plan,
  pub readonly sender: Sender,
  pub readonly receiver: Receiver,
}
  claim agree_on_bounces(@sender, @receiver)
  claim @sender.is_at(@receiver.clock)
  claim agree_on_replies(@sender, @receiver)

// Each address has heard just the provider's replies to it, in order and in the minutes they came.
spec fn agree_on_replies(sender: Sender, receiver: Receiver) -> Bool {
  every at in 0..sender.outboxes.size {
    sender.outboxes[at].heard == replies_to(receiver.answers, at)
  }
}

// Each queue counts as bounced just what the provider bounced of its mail.
spec fn agree_on_bounces(sender: Sender, receiver: Receiver) -> Bool {
  every at in 0..sender.outboxes.size {
    every kind: Kind {
      sender.outboxes[at].bounced(kind) == bounces_in(receiver.answers, at, kind)
    }
  }
}

// It has played this many minutes of this plan against this provider.
pub spec fn Link.has_played(self, plan: Plan, provider: Provider, minutes: Int) -> Bool {
  identical(@plan, plan)
    and @carries(plan, provider.name)
    and identical(@receiver.provider, provider)
    and @receiver.clock == minutes
}

// Each outbox has its address's settings and all the mail that the plan gives it, and nothing else.
spec fn Link.carries(self, plan: Plan, provider: Str) -> Bool {
  @sender.outboxes.size == plan.addresses.size and every at in 0..plan.addresses.size {
    outbox_carries(@sender.outboxes[at], plan, provider, plan.addresses[at])
  }
}

spec fn outbox_carries(outbox: Outbox, plan: Plan, provider: Str, address: Address) -> Bool {
  outbox.has_settings_of(address, provider) and every kind: Kind {
    are_planned(outbox.lanes[Int(kind)].mailings(), plan, provider, address.name, kind)
      and outbox.lanes[Int(kind)].lifetime == plan.lifetimes[Int(kind)]
  }
}

// The plan has to have passed its check.
pub fn Link.new(routing: Routing, provider: Provider) -> Link {
  proved require provider.is_valid()

  claim result.has_played(routing.plan, provider, 0)
  claim every at, address in routing.plan.addresses {
    result.receiver.has_starting_score(at, address.name)
  }

  plan = routing.plan
  addresses = plan.addresses.map(address => address.name)
  outboxes = List.filled_by(
    plan.addresses.size,
    at => outbox_for(routing, plan.addresses[at], provider.name),
  )

  Link { plan, sender: Sender(outboxes), receiver: Receiver.new(provider, addresses) }
}

fn outbox_for(routing: Routing, address: Address, provider: Str) -> Outbox {
  claim outbox_carries(result, routing.plan, provider, address)
  claim result.heard.size == 0 and result.clock == 0

  lanes = by_kind(kind => {
    Lane.new(routing.mailings(provider, address.name, kind), routing.plan.lifetimes[Int(kind)])
  })

  Outbox.new(address, provider, lanes)
}

// Call this for each minute in turn, from 0.
pub fn Link.play_minute(edit self, now: Minute) {
  proved require now == @receiver.clock and @carries(@plan, @receiver.provider.name)

  claim @receiver.clock == now + 1 and identical(@receiver.provider, old @receiver.provider)
  claim identical(@plan, old @plan)

  // The provider gets only what the sender has just chosen, so it gets urgent mail first.
  claim before Receiver.receive(_, _, address, kind, _, messages) {
    last Sender.next_offer returned some(offer)
      and offer.address == address
      and offer.kind == kind
      and offer.batch.messages == messages
  }

  // Nothing is offered after it has expired.
  claim before Receiver.receive(_, minute, address, kind, _, _) {
    last Sender.next_offer returned some(offer)
      and minute - offer.batch.queued_at < (old @sender).outboxes[address].lanes[Int(kind)].lifetime
  }

  // A batch has the rates that the plan gives its campaign, and is only offered before its cutoff.
  claim before Receiver.receive(_, minute, _, _, quality, _) {
    last Sender.next_offer returned some(offer)
      and (old @plan).campaigns.get(offer.batch.campaign) is some(campaign)
      and quality == campaign.quality
      and if campaign.cutoff is some(cutoff) { minute < cutoff }
  }

  // The sender hears each of the provider's replies, as it was given.
  claim Sender.hear.calls.size == Receiver.receive.calls.size
  claim before Sender.hear(_, _, _, reply) {
    last Receiver.receive returned answer and answer == reply
  }

  // The sender's pacing stays as it was until it hears something.
  claim if Sender.hear never called { @sender.is_paced_as(old @sender) }

  // No minute ends with urgent mail that's ready and hasn't been offered.
  claim not @sender.has_ready(:password_reset, now) and not @sender.has_ready(:receipt, now)

  // The sender isn't stopped while it has anything else to offer, either.
  claim @sender.next_offer() is none

  // Each lane keeps its mailings, and its own claims say that it counts their mail exactly.
  claim @sender.has_plan_of(old @sender)

  @receiver.start_minute(now)
  @sender.start_minute(now)

  while @sender.next_offer() is some(offer) {
    invariant agree_on_bounces(@sender, @receiver)
    invariant agree_on_replies(@sender, @receiver)
    decreases @sender.room(now)

    quality = @plan.campaigns[offer.batch.campaign].quality
    reply = @receiver.receive(now, offer.address, offer.kind, quality, offer.batch.messages)
    @sender.hear(offer, now, reply)
  }
}

// Chooses what goes next to one provider, from all of the sender's addresses.
//
// Nothing in this folder imports the provider, so the sender can only know what replies tell it.

import ../units { Kind, Minute, Reply }
import ./history { Heard }
import ./outbox { Outbox }
import ./queue { Batch }

// A batch on its way to the provider. `address` is a position in the plan.
pub data Offer { address: Size, kind: Kind, batch: Batch }

// The more urgent kind goes first, then the older batch, and then the plan's earlier address.
spec fn Offer.is_no_later_than(self, address: Int, kind: Kind, batch: Batch) -> Bool {
  if @kind != kind {
    Int(@kind) < Int(kind)
  } else if @batch.queued_at != batch.queued_at {
    @batch.queued_at < batch.queued_at
  } else {
    @address <= address
  }
}

// There's an outbox for each address, in the plan's order.
pub data Sender { outboxes: List<Outbox> }

pub spec fn Sender.has_ready(self, kind: Kind, now: Minute) -> Bool {
  any outbox in @outboxes { outbox.has_ready(kind, now) }
}

pub spec fn Sender.is_paced_as(self, other: Sender) -> Bool {
  @outboxes.size == other.outboxes.size
    and every at in 0..@outboxes.size { identical(@outboxes[at].pacer, other.outboxes[at].pacer) }
}

pub spec fn Sender.has_plan_of(self, other: Sender) -> Bool {
  @outboxes.size == other.outboxes.size
    and every at in 0..@outboxes.size { @outboxes[at].has_plan_of(other.outboxes[at]) }
}

pub spec fn Sender.is_counted_by(self, end: Int) -> Bool {
  every outbox in @outboxes { outbox.is_counted_by(end) }
}

// This many minutes have started.
pub spec fn Sender.is_at(self, clock: Int) -> Bool {
  every outbox in @outboxes { outbox.clock == clock }
}

pub fn Sender.start_minute(edit self, now: Minute) {
  proved require @is_at(now)

  claim @is_at(now + 1)
  claim @is_paced_as(old self)
  claim every at in 0..@outboxes.size { @outboxes[at].heard == (old @outboxes)[at].heard }
  claim @has_plan_of(old self) and @is_counted_by(now + 1)
  claim every at in 0..@outboxes.size {
    every kind: Kind {
      @outboxes[at].bounced(kind) == (old @outboxes)[at].bounced(kind)
    }
  }

  for edit outbox in @outboxes { outbox.start_minute(now) }
}

// Returns the oldest batch of the most urgent kind that's ready, or none if nothing is.
pub fn Sender.next_offer(self, now: Minute) -> Offer? {
  // Urgent mail that's ready, on any address, goes ahead of newsletters and is never left behind.
  claim if result is none or result is some(Offer { kind: :newsletter, .. }) {
    not @has_ready(:password_reset, now) and not @has_ready(:receipt, now)
  }

  // A password reset goes ahead of a receipt.
  claim if result is some(Offer { kind: :receipt, .. }) { not @has_ready(:password_reset, now) }

  // An offer is mail of the kind that it says, and is within what its address's pacer allows.
  claim if result is some(offer) {
    offer.address < @outboxes.size
      and @outboxes[offer.address].queue(offer.kind).leads_with(offer.batch)
      and offer.batch.messages <= @outboxes[offer.address].pacer.room(now)
  }

  claim if result is some(offer) { @is_ready(offer, now) }

  // No mail that may go is passed over, whatever its kind or its address.
  claim every at, outbox in @outboxes {
    every kind: Kind {
      if outbox.ready(kind, now) is some(batch) {
        result is some(offer) and offer.is_no_later_than(at, kind, batch)
      }
    }
  }

  @oldest_ready(:password_reset, now)
    else @oldest_ready(:receipt, now)
    else @oldest_ready(:newsletter, now)
}

spec fn Sender.is_ready(self, offer: Offer, now: Minute) -> Bool {
  offer.address < @outboxes.size and @outboxes[offer.address].ready(offer.kind, now) == offer.batch
}

// A tie goes to the address that's first in the plan.
fn Sender.oldest_ready(self, kind: Kind, now: Minute) -> Offer? {
  claim if kind is not :newsletter { (result is not none) == @has_ready(kind, now) }
  claim if result is some(offer) { offer.kind == kind and @is_ready(offer, now) }
  claim every at, outbox in @outboxes {
    if outbox.ready(kind, now) is some(batch) {
      result is some(offer) and offer.is_no_later_than(at, kind, batch)
    }
  }

  var oldest: Offer? = none
  for address, outbox in @outboxes {
    invariant if oldest is some(offer) { offer.kind == kind and offer.address < address }
    invariant every at in 0..address {
      if @outboxes[at].ready(kind, now) is some(batch) {
        oldest is some(offer) and offer.is_no_later_than(at, kind, batch)
      }
    }

    batch = outbox.ready(kind, now) else continue
    if oldest is some(offer) and offer.batch.queued_at <= batch.queued_at { continue }
    oldest = Offer { address, kind, batch }
  }

  oldest
}

pub fn Sender.hear(edit self, offer: Offer, now: Minute, reply: Reply) {
  require reply.taken() + reply.deferred == offer.batch.messages
  proved require @is_at(now + 1) and @next_offer(now) == offer

  claim @is_at(now + 1)
  claim @outboxes[offer.address].heard
    == (old @outboxes)[offer.address].heard + [Heard { minute: now, kind: offer.kind, reply }]
  claim @has_plan_of(old self)
  claim if (old self).is_counted_by(now + 1) { @is_counted_by(now + 1) }

  // A reply changes only the address that it was for.
  claim @outboxes[offer.address].pacer.has_heeded((old @outboxes)[offer.address].pacer, now, reply)
  claim @outboxes.size == old @outboxes.size
  claim every at in 0..@outboxes.size {
    at == offer.address or identical(@outboxes[at], (old @outboxes)[at])
  }

  claim every kind: Kind {
    @outboxes[offer.address].bounced(kind)
      == (old @outboxes)[offer.address].bounced(kind)
        + if kind == offer.kind { reply.bounced } else { 0 }
  }

  @outboxes[offer.address].hear(offer.kind, now, reply)
}

// Chooses what goes next to one provider, from all of the sender's addresses.
//
// Nothing in this folder imports the provider, so the sender can only know what replies tell it.

import ../units { Kind, Minute, Reply }
import ./history { Heard }
import ./line { Line, Offer }
import ./outbox { Outbox }

pub type Sender {
  // One for each address, in the plan's order.
  pub readonly outboxes: List<Outbox>,
  // Keeps each address's first offer, so that finding the next one needn't ask them all.
  line: Line,
  // The latest minute that has started, or 0 if none has.
  pub readonly minute: ProofOnly<Minute> = proof_only(0),
}
  claim is_line_for(@line, @outboxes, @minute)

spec fn is_line_for(line: Line, outboxes: [Outbox], now: Minute) -> Bool {
  line.offers.size == outboxes.size
    and every at in 0..outboxes.size { line.offers[at] == first_offer(outboxes[at], at, now) }
}

pub fn Sender.new(take outboxes: List<Outbox>) -> Sender {
  claim identical(result.outboxes, outboxes) and result.minute == 0

  var line = Line.new()
  line_up(edit line, outboxes, 0)
  Sender { outboxes, line }
}

fn line_up(edit line: Line, outboxes: [Outbox], now: Minute) {
  claim is_line_for(line, outboxes, now)

  line.clear()
  for address, outbox in outboxes {
    // The line has the first offer of each address so far.
    invariant is_line_for(line, outboxes[..address], now)

    line.add(first_offer(outbox, address, now))
  }
}

// Returns the address's oldest batch of the most urgent kind that's ready.
fn first_offer(outbox: Outbox, address: Size, now: Minute) -> Offer? {
  claim if result is some(offer) {
    offer.address == address and outbox.ready(offer.kind, now) == offer.batch
  }

  claim every kind: Kind {
    if outbox.ready(kind, now) is not none {
      result is some(offer) and Int(offer.kind) <= Int(kind)
    }
  }

  for kind in Kind.all {
    if outbox.ready(kind, now) is some(batch) { return Offer { address, kind, batch } }
  }

  none
}

pub spec fn Sender.has_ready(self, kind: Kind, now: Minute) -> Bool {
  any outbox in @outboxes { outbox.has_ready(kind, now) }
}

// How many more messages the addresses' paces allow in this minute.
pub spec fn Sender.room(self, now: Minute) -> Int {
  @outboxes.sum(outbox => outbox.pacer.stance().room(now))
}

pub spec fn Sender.is_paced_as(self, other: Sender) -> Bool {
  @outboxes.size == other.outboxes.size
    and every at in 0..@outboxes.size { identical(@outboxes[at].pacer, other.outboxes[at].pacer) }
}

pub spec fn Sender.has_plan_of(self, other: Sender) -> Bool {
  @outboxes.size == other.outboxes.size
    and every at in 0..@outboxes.size { @outboxes[at].has_plan_of(other.outboxes[at]) }
}

// This many minutes have started.
pub spec fn Sender.is_at(self, clock: Int) -> Bool {
  @minute == max(clock - 1, 0) and every outbox in @outboxes { outbox.clock == clock }
}

pub fn Sender.start_minute(edit self, now: Minute) {
  proved require @is_at(now)

  claim @is_at(now + 1)
  claim @is_paced_as(old self)
  claim every at in 0..@outboxes.size { @outboxes[at].heard == (old @outboxes)[at].heard }
  claim @has_plan_of(old self)
  claim every at in 0..@outboxes.size {
    every kind: Kind {
      @outboxes[at].bounced(kind) == (old @outboxes)[at].bounced(kind)
    }
  }

  for edit outbox in @outboxes { outbox.start_minute(now) }
  line_up(edit @line, @outboxes, now)
  @minute = proof_only(now)
}

// Returns the oldest batch of the most urgent kind that's ready, or none if nothing is.
pub fn Sender.next_offer(self) -> Offer? {
  spec now = @minute

  // Urgent mail that's ready, on any address, goes ahead of newsletters and is never left behind.
  claim if result is none or result is some(Offer { kind: :newsletter, .. }) {
    not @has_ready(:password_reset, now) and not @has_ready(:receipt, now)
  }

  // A password reset goes ahead of a receipt.
  claim if result is some(Offer { kind: :receipt, .. }) { not @has_ready(:password_reset, now) }

  // An offer is mail of the kind that it says, and is within what its address's pacer allows.
  claim if result is some(offer) {
    offer.address < @outboxes.size
      and @outboxes[offer.address].queue(offer.kind).leads_with(offer.batch)
      and offer.batch.messages <= @outboxes[offer.address].pacer.room(now)
  }

  claim if result is some(offer) { @is_ready(offer, now) }

  // No mail that may go is passed over, whatever its kind or its address.
  claim every at, outbox in @outboxes {
    every kind: Kind {
      if outbox.ready(kind, now) is some(batch) {
        result is some(offer) and offer.is_no_later_than(at, kind, batch)
      }
    }
  }

  @line.first()
}

spec fn Sender.is_ready(self, offer: Offer, now: Minute) -> Bool {
  offer.address < @outboxes.size and @outboxes[offer.address].ready(offer.kind, now) == offer.batch
}

pub fn Sender.hear(edit self, offer: Offer, now: Minute, reply: Reply) {
  require reply.taken() + reply.deferred == offer.batch.messages
  proved require @is_at(now + 1) and @next_offer() == offer

  claim @is_at(now + 1)
  claim @outboxes[offer.address].heard
    == (old @outboxes)[offer.address].heard + [Heard { minute: now, kind: offer.kind, reply }]
  claim @has_plan_of(old self)

  // Each batch uses some of the minute up, so the minute ends.
  claim 0 <= @room(now) < (old self).room(now)

  // A reply changes only the address that it was for.
  claim @outboxes[offer.address].pacer.has_heeded((old @outboxes)[offer.address].pacer, now, reply)
  claim @outboxes.size == old @outboxes.size
  claim every at in 0..@outboxes.size {
    at == offer.address or identical(@outboxes[at], (old @outboxes)[at])
  }

  claim every kind: Kind {
    @outboxes[offer.address].bounced(kind)
      == (old @outboxes)[offer.address].bounced(kind)
        + if kind == offer.kind { reply.bounced } else { 0 }
  }

  @outboxes[offer.address].hear(offer.kind, now, reply)
  @line.advance(first_offer(@outboxes[offer.address], offer.address, now))
}

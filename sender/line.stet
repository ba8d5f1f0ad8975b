// The addresses that have mail ready for one provider, in the order that they get their turns.

import ../units { Kind }
import ./queue { Batch }

// A batch on its way to the provider. `address` is a position in the plan.
pub data Offer { address: Size, kind: Kind, batch: Batch }

// The more urgent kind goes first, then the older batch, and then the plan's earlier address.
pub spec fn Offer.is_no_later_than(self, address: Int, kind: Kind, batch: Batch) -> Bool {
  if @kind != kind {
    Int(@kind) < Int(kind)
  } else if @batch.queued_at != batch.queued_at {
    @batch.queued_at < batch.queued_at
  } else {
    @address <= address
  }
}

fn goes_before(one: Offer, other: Offer) -> Bool {
  (Int(one.kind), one.batch.queued_at, one.address)
    < (Int(other.kind), other.batch.queued_at, other.address)
}

pub type Line {
  heap: Heap<Offer> = Heap(),
  // Each address's offer, if it has one.
  pub readonly offers: ProofOnly<List<Offer?>> = proof_only([]),
}
  claim is_heap(@heap.items(), goes_before)
  claim every offer in @heap.items() {
    offer.address < @offers.size and @offers[offer.address] == offer
  }
  claim every at in 0..@offers.size {
    @heap.items().count(offer => offer.address == at) == if @offers[at] is none { 0 } else { 1 }
  }

pub fn Line.new() -> Line {
  claim result.offers.size == 0

  Line {}
}

pub fn Line.clear(edit self) {
  claim @offers.size == 0

  @heap.clear()
  @offers = proof_only([])
}

// Call this for each address in turn.
pub fn Line.add(edit self, offer: Offer?) {
  proved require if offer is some(each) { each.address == @offers.size }

  claim @offers == old @offers + [offer]

  if offer is some(each) { @heap.push(each, goes_before) }
  @offers = proof_only(@offers + [offer])
}

pub fn Line.first(self) -> Offer? {
  claim if result is some(first) {
    first.address < @offers.size and @offers[first.address] == first
  }

  claim every at in 0..@offers.size {
    if @offers[at] is some(other) {
      result is some(first) and first.is_no_later_than(at, other.kind, other.batch)
    }
  }

  @heap.peek()
}

// The first address has had its turn, and `next` is what it has to offer now.
pub fn Line.advance(edit self, next: Offer?) {
  proved require @first() is some(first) and if next is some(each) { each.address == first.address }

  claim (old self).first() is some(first)
    and @offers == (old @offers).with_item_at(first.address, next)

  spec address = @heap.items()[0].address
  @heap.pop(goes_before)
  prove every offer in @heap.items() { offer.address != address }
  if next is some(offer) { @heap.push(offer, goes_before) }
  @offers = proof_only(@offers.with_item_at(address, next))
}

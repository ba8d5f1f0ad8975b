// The mail of one kind that waits to go from one address to one provider, oldest first.

import ../units { Count, Minute, Positive, is_cut_off_before, max_count }
import ./backlog { Backlog, are_left_after, uncut, with_cutoff }
import ./delays { Delays }

// A Count in half the space, since millions of batches may be waiting.
type SmallCount = u32 where it <= max_count

// Messages of one campaign that were queued in the same minute.
//
// It carries its campaign's cutoff, which the queue has to act on. It doesn't carry the campaign's
// rates, since they decide the provider's replies, and the sender mustn't know those in advance.
// Link looks them up by `campaign` as it hands the batch over.
pub data Batch {
  // The campaign's position in the plan.
  campaign: Size,
  queued_at: SmallCount,
  messages: SmallCount,
  // The campaign's cutoff, if it has one.
  cutoff: SmallCount? = none,
} where messages > 0

// How many messages are in each state.
pub data Tally { queued: Size = 0, delivered: Size = 0, bounced: Size = 0, expired: Size = 0 }

pub spec fn Tally.total(self) -> Int { @queued + @delivered + @bounced + @expired }

pub spec fn Tally.gone(self) -> Int { @delivered + @bounced + @expired }

pub fn Tally.add(edit self, other: Tally) {
  @queued += other.queued
  @delivered += other.delivered
  @bounced += other.bounced
  @expired += other.expired
}

pub type Queue {
  batches: Backlog = Backlog.new(),
  pub readonly tally: Tally = Tally {},
  pub readonly delays: Delays = Delays.new(),
  // Every batch that has joined it, at the size that it had then.
  pub readonly arrivals: ProofOnly<List<Batch>> = proof_only([]),
  // No cutoff has removed any of its mail.
  pub readonly is_uncut: ProofOnly<Bool> = proof_only(true),
}
  // What's counted as queued is exactly what's still waiting.
  claim @tally.queued == @batches.items().sum(batch => batch.messages)
  claim @tally.total() == @arrivals.sum(batch => batch.messages)
  // Messages leave in the order that they came, so the ones that have gone are the earliest. Only a
  // cutoff can take later ones first.
  claim are_oldest_first(@batches.items())
  claim every end: Int {
    if @is_uncut {
      @waiting_before(end) == max(queued_before(@arrivals, end) - @tally.gone(), 0)
    }
  }
  claim every end: Int {
    @waiting_before(end) >= queued_before(@arrivals, end) - @tally.gone()
  }

// The batches that are waiting, in the order that they'll go.
pub spec fn Queue.waiting(self) -> [Batch] { @batches.items() }

// The cutoffs before this minute have passed.
pub spec fn Queue.clock(self) -> Int { @batches.clock }

// The batches that have joined it since it was `earlier`.
pub spec fn Queue.arrivals_since(self, earlier: Queue) -> [Batch] {
  @arrivals[min(earlier.arrivals.size, @arrivals.size)..]
}

// Since it was `earlier`, batches have joined it at the back, and none have left.
pub spec fn Queue.has_grown_from(self, earlier: Queue) -> Bool {
  @arrivals.size >= earlier.arrivals.size
    and @waiting() == earlier.waiting() + @arrivals_since(earlier)
    and @clock() == earlier.clock()
    and @is_uncut == earlier.is_uncut
}

pub spec fn queued_from(batches: [Batch], start: Int) -> [Batch] {
  batches.filter(batch => batch.queued_at >= start)
}

spec fn are_oldest_first(batches: [Batch]) -> Bool {
  every later in 0..batches.size {
    every earlier in 0..later { batches[earlier].queued_at <= batches[later].queued_at }
  }
}

pub spec fn queued_before(batches: [Batch], end: Int) -> Int {
  batches.sum(batch => if batch.queued_at < end { batch.messages } else { 0 })
}

// How many of the messages that were queued before this minute are still waiting.
pub spec fn Queue.waiting_before(self, end: Int) -> Int { queued_before(@batches.items(), end) }

pub spec fn Queue.is_all_before(self, end: Int) -> Bool {
  (every batch in @arrivals { batch.queued_at < end })
    and every batch in @batches.items() { batch.queued_at < end }
}

// Nothing that was queued before this minute is still waiting.
pub spec fn Queue.has_none_before(self, start: Int) -> Bool {
  every batch in @batches.items() { batch.queued_at >= start }
}

pub fn Queue.new() -> Queue {
  claim result.tally == Tally {} and result.arrivals.size == 0 and result.delays.are_under(0)
  claim result.waiting().size == 0 and result.clock() == 0 and result.is_uncut

  Queue {}
}

pub fn Queue.oldest(self) -> Batch? {
  claim (result is none) == (@tally.queued == 0)
  claim result == @waiting().first()

  @batches.first()
}

// The batch is all or part of the oldest one.
pub spec fn Queue.leads_with(self, batch: Batch) -> Bool {
  @oldest() is some(oldest)
    and batch.campaign == oldest.campaign
    and batch.queued_at == oldest.queued_at
    and batch.cutoff == oldest.cutoff
    and batch.messages <= oldest.messages
}

// Returns how long the oldest message has waited by the end of this minute, or 0 if there's none.
pub fn Queue.age_after(self, now: Minute) -> Size {
  if @oldest() is some(batch) { now + 1 - batch.queued_at } else { 0 }
}

pub fn Queue.add(edit self, batch: Batch) {
  proved require @is_all_before(batch.queued_at + 1)
  proved require not is_cut_off_before(batch.cutoff, @clock())

  claim @waiting() == old @waiting() + [batch]
  claim @clock() == old @clock() and @is_uncut == old @is_uncut
  claim @tally.total() == old @tally.total() + batch.messages
  claim identical(@delays, old @delays)
  claim @arrivals == old @arrivals + [batch] and @is_all_before(batch.queued_at + 1)

  @batches.push(batch)
  @tally.queued += batch.messages
  @arrivals = proof_only(@arrivals + [batch])
}

// Removes the messages that a provider took from the oldest batch. The rest keep their place.
pub fn Queue.settle(edit self, now: Minute, delivered: Count, bounced: Count) {
  require @oldest() is some(batch) and delivered + bounced <= batch.messages

  claim are_left_after(@waiting(), old @waiting(), delivered + bounced)
  claim @clock() == old @clock() and @is_uncut == old @is_uncut
  claim @tally.total() == old @tally.total()
  claim @tally.delivered == old @tally.delivered + delivered
  claim @tally.bounced == old @tally.bounced + bounced
  claim @tally.expired == old @tally.expired
  claim every lifetime: Int {
    if (old self).has_none_before(now + 1 - lifetime) and (old @delays).are_under(lifetime) {
      @has_none_before(now + 1 - lifetime) and @delays.are_under(lifetime)
    }
  }

  claim @arrivals == old @arrivals
  claim if (old self).is_all_before(now + 1) { @is_all_before(now + 1) }

  oldest = @oldest() else never
  @batches.remove_first(delivered + bounced)
  @tally.queued -= delivered + bounced
  @tally.delivered += delivered
  @tally.bounced += bounced
  @delays.add(now - oldest.queued_at, delivered)
}

// Gives up on the messages that have waited for their whole lifetime.
pub fn Queue.expire(edit self, now: Minute, lifetime: Positive) {
  claim @tally.total() == old @tally.total()
  claim @tally.delivered == old @tally.delivered and @tally.bounced == old @tally.bounced
  claim if @oldest() is some(batch) { now - batch.queued_at < lifetime }

  // All the mail that's old enough expires, and no other.
  claim @has_none_before(now + 1 - lifetime)
  claim @waiting() == queued_from(old @waiting(), now + 1 - lifetime)
  claim @clock() == old @clock() and @is_uncut == old @is_uncut
  claim @tally.expired == old @tally.expired + (old self).waiting_before(now + 1 - lifetime)
  claim identical(@delays, old @delays)
  claim @arrivals == old @arrivals
  claim if (old self).is_all_before(now + 1) { @is_all_before(now + 1) }

  while @oldest() is some(batch) and now - batch.queued_at >= lifetime {
    invariant queued_from(@waiting(), now + 1 - lifetime)
      == queued_from(old @waiting(), now + 1 - lifetime)
    decreases @waiting().size

    @batches.remove_first(batch.messages)
    @tally.queued -= batch.messages
    @tally.expired += batch.messages
  }
}

// Call this for each minute in turn. It gives up on the messages whose cutoff has come.
pub inline fn Queue.cut_off(edit self, now: Minute) {
  proved require now == @clock()

  // All the mail with this cutoff expires. The rest is just as it was, and in the same order.
  claim @waiting() == uncut(old @waiting(), now + 1) and @clock() == now + 1
  claim @tally.expired == old @tally.expired + with_cutoff(old @waiting(), now)
  claim @is_uncut == (old @is_uncut and with_cutoff(old @waiting(), now) == 0)
  claim if @is_uncut { @waiting() == old @waiting() }

  claim @tally.total() == old @tally.total()
  claim @tally.delivered == old @tally.delivered and @tally.bounced == old @tally.bounced
  claim identical(@delays, old @delays) and @arrivals == old @arrivals
  claim if (old self).is_all_before(now + 1) { @is_all_before(now + 1) }

  messages = @batches.cut_off(now)
  if messages == 0 { return }

  @tally.queued -= messages
  @tally.expired += messages
  @is_uncut = proof_only(false)
}

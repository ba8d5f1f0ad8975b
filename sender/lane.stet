// The mail of one kind on one route, from its schedule to its queue.

import ../units { Minute, Positive, Reply, is_cut_off_before }
import ./backlog { are_left_after, uncut }
import ./mailing { Mailing, due_before, is_from }
import ./queue { Queue, queued_before, queued_from }
import ./schedule { Schedule }

pub type Lane { schedule: Schedule, pub readonly queue: Queue, pub readonly lifetime: Positive }
  // Its mail has joined the queue in the minutes that its mailings say, and each message that has
  // is in exactly one of the queue's counts.
  claim @queue.is_all_before(@clock()) and @queue.tally.total() == due_before(@mailings(), @clock())
  claim every end: Int {
    if end <= @clock() {
      queued_before(@queue.arrivals, end) == due_before(@mailings(), end)
    }
  }
  // Nothing waits, or has been delivered, past its lifetime. Nor has anything expired before it,
  // unless a cutoff has come.
  claim @queue.has_none_before(@clock() - @lifetime) and @queue.delays.are_under(@lifetime)
  claim @past_lifetime() <= @queue.tally.gone()
  claim if @queue.is_uncut { @queue.tally.expired <= @past_lifetime() }
  claim @queue.is_uncut
    or any mailing in @mailings() { is_cut_off_before(mailing.cutoff, @clock()) }
  // Each batch has its own campaign's cutoff, and none waits once that has come.
  claim @queue.clock() == @clock()
  claim every batch in @queue.waiting() {
    is_from(batch, @mailings()) and not is_cut_off_before(batch.cutoff, @clock())
  }

// How many of its messages were due so long ago that their lifetime is over.
pub spec fn Lane.past_lifetime(self) -> Int { due_before(@mailings(), @clock() - @lifetime) }

pub spec fn Lane.clock(self) -> Int { @schedule.clock }

pub spec fn Lane.mailings(self) -> [Mailing] { @schedule.mailings }

// Since it was `earlier`, it has lost just the mail whose cutoff has come or whose lifetime is
// over. The rest has kept its order and its age, and any new mail is behind it.
internal spec fn Lane.keeps_fresh_mail_of(self, earlier: Lane) -> Bool {
  all = earlier.queue.waiting() + @queue.arrivals_since(earlier.queue)
  @queue.waiting() == queued_from(uncut(all, @clock()), @clock() - @lifetime)
}

pub fn Lane.new(mailings: [Mailing], lifetime: Positive) -> Lane {
  claim is_permutation(result.mailings(), mailings)
    and result.clock() == 0
    and result.lifetime == lifetime
  claim every end: Int {
    due_before(result.mailings(), end) == due_before(mailings, end)
  }

  Lane { schedule: Schedule.new(mailings), queue: Queue.new(), lifetime }
}

internal fn Lane.start_minute(edit self, now: Minute) {
  proved require now == @clock()

  claim @clock() == now + 1 and @lifetime == old @lifetime

  claim @keeps_fresh_mail_of(old self)

  // Without a cutoff, what expires is just what's left of the mail whose lifetime is over.
  claim if @queue.is_uncut {
    @queue.tally.expired
      == old @queue.tally.expired + max(@past_lifetime() - old @queue.tally.gone(), 0)
  }

  claim identical(@mailings(), old @mailings())
  claim @queue.tally.bounced == old @queue.tally.bounced
  claim @queue.tally.delivered == old @queue.tally.delivered

  // `release` and `cut_off` are inline, since every lane calls them in every minute, mostly for
  // nothing.
  @schedule.release(now, edit @queue)
  @queue.cut_off(now)

  prove queued_before(@queue.arrivals, now + 1 - @lifetime) == @past_lifetime()
  prove (old self).past_lifetime() <= @past_lifetime()
  @queue.expire(now, @lifetime)
}

internal fn Lane.settle(edit self, now: Minute, reply: Reply) {
  proved require now + 1 == @clock()

  claim @clock() == now + 1 and @lifetime == old @lifetime
  claim identical(@mailings(), old @mailings())
  claim @queue.tally.delivered == old @queue.tally.delivered + reply.delivered
  claim @queue.tally.expired == old @queue.tally.expired
  claim are_left_after(@queue.waiting(), old @queue.waiting(), reply.taken())

  @queue.settle(now, reply.delivered, reply.bounced)
}

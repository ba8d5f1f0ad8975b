// What it means for newsletters to hold a message up, for the claims on holdups. None of this runs.

import ./counting { planned_before }
import ./holdup { Holdup }
import ./link { Link }
import ./plan { Campaign, Plan }
import ./provider { Provider }
import ./sender/lane { Lane }
import ./sender/mailing { due_before }
import ./units { Kind }

// The links of the actual run and of the control run, at the end of a minute.
pub data LinkPair { actual: Link, control: Link }

pub spec fn LinkPair.has_played(self, plan: Plan, provider: Provider, minutes: Int) -> Bool {
  @actual.has_played(plan, provider, minutes)
    and @control.has_played(plan.without_newsletters(), provider, minutes)
}

pub spec fn lane_in(link: Link, at: Int, kind: Kind) -> Lane {
  link.sender.outboxes[at].lanes[Int(kind)]
}

// Two lanes get the same mail in the same minutes, so a number means the same message in both.
// That takes neither to have lost any to a cutoff.
pub spec fn are_alike(one: Lane, other: Lane) -> Bool {
  one.queue.is_uncut
    and other.queue.is_uncut
    and one.clock() == other.clock()
    and one.lifetime == other.lifetime
    and every end: Int {
      due_before(one.mailings(), end) == due_before(other.mailings(), end)
    }
}

// A lane's messages are numbered from 0 in the order that they join it, and leave in that order.
spec fn is_waiting(lane: Lane, message: Int) -> Bool {
  lane.queue.tally.gone() <= message < lane.queue.tally.total()
}

// It has gone, and is too young to have expired. So the provider took it.
spec fn was_taken(lane: Lane, message: Int) -> Bool {
  lane.past_lifetime() <= message < lane.queue.tally.gone()
}

// How many messages are still waiting that the provider would have taken without newsletters.
pub spec fn held_up(actual: Lane, control: Lane) -> Int {
  range_list(0, actual.queue.tally.total())
    .count(message => is_waiting(actual, message) and was_taken(control, message))
}

pub spec fn LinkPair.held_up(self, at: Int, kind: Kind) -> Int {
  if 0 <= at < min(@actual.sender.outboxes.size, @control.sender.outboxes.size) {
    held_up(lane_in(@actual, at, kind), lane_in(@control, at, kind))
  } else {
    0
  }
}

// `counts` has how many messages were held up at the end of each minute.
pub spec fn sums_up(holdup: Holdup, counts: [Int]) -> Bool {
  holdup.minutes == counts.count(count => count > 0)
    and (every minute, count in counts {
      count <= holdup.peak_messages
        and if count > 0 {
          holdup.minutes > 0 and holdup.first_minute <= minute <= holdup.last_minute
        }
    })
    and if holdup.minutes == 0 {
      holdup.peak_messages == 0
    } else {
      holdup.first_minute <= holdup.last_minute < counts.size
        and counts[holdup.first_minute] > 0
        and counts[holdup.last_minute] > 0
        and counts.has(holdup.peak_messages)
    }
}

// `history` has the two runs of this plan at the end of each minute.
pub spec fn is_history_of(history: [LinkPair], plan: Plan, provider: Provider) -> Bool {
  opaque
  every minute, pair in history { pair.has_played(plan, provider, minute + 1) }
}

pub spec fn held_up_in(history: [LinkPair], at: Int, kind: Kind) -> [Int] {
  history.map(pair => pair.held_up(at, kind))
}

// Newsletters are blamed only for urgent mail that would have gone without them, and for all of it.
pub spec fn blames_fairly(
  holdups: [Holdup],
  history: [LinkPair],
  plan: Plan,
  provider: Provider,
) -> Bool {
  opaque
  are_true = every holdup in holdups {
    holdup.provider == provider.name
      and holdup.kind is not :newsletter
      and holdup.minutes > 0
      and any at, address in plan.addresses {
        holdup.address == address.name and sums_up(holdup, held_up_in(history, at, holdup.kind))
      }
  }

  are_complete = every at, address in plan.addresses {
    every kind: Kind {
      if kind is not :newsletter and any count in held_up_in(history, at, kind) { count > 0 } {
        any holdup in holdups { holdup.address == address.name and holdup.kind == kind }
      }
    }
  }

  are_true and are_complete
}

// The longer queue holds all that the shorter one does, and the difference is held up.
pub proof fn difference_is_held_up(actual: Lane, control: Lane) {
  require are_alike(actual, control)

  claim held_up(actual, control) == max(actual.queue.tally.queued - control.queue.tally.queued, 0)

  // Both have had the same messages.
  prove actual.queue.tally.total() == control.queue.tally.total()

  // Whatever is old enough to have expired in the control has gone from the actual run too.
  prove control.past_lifetime() <= actual.queue.tally.gone()

  count_between(actual, control, actual.queue.tally.total())
}

proof fn count_between(actual: Lane, control: Lane, end: Int) {
  require control.past_lifetime() <= actual.queue.tally.gone()
    and 0 <= end <= actual.queue.tally.total()

  claim range_list(0, end)
      .count(message => is_waiting(actual, message) and was_taken(control, message))
    == max(min(end, control.queue.tally.gone()) - actual.queue.tally.gone(), 0)

  if end > 0 { count_between(actual, control, end - 1) }
}

pub spec fn LinkPair.is_alike_in(self, at: Int, kind: Kind) -> Bool {
  0 <= at < @actual.sender.outboxes.size
    and @actual.sender.outboxes.size == @control.sender.outboxes.size
    and are_alike(lane_in(@actual, at, kind), lane_in(@control, at, kind))
}

// Leaving out the newsletters leaves all the urgent mail as it was.
pub proof fn urgent_lanes_are_alike(
  pair: LinkPair,
  plan: Plan,
  provider: Provider,
  minutes: Int,
  at: Int,
  kind: Kind,
) {
  require pair.has_played(plan, provider, minutes) and plan.has_no_urgent_cutoffs()
  require 0 <= at < plan.addresses.size and kind is not :newsletter

  claim pair.is_alike_in(at, kind)

  urgent_lane_is_uncut(pair.actual, plan, provider, minutes, at, kind)
  urgent_lane_is_uncut(pair.control, plan.without_newsletters(), provider, minutes, at, kind)

  prove every end: Int {
    planned_before(
      plan.without_newsletters().campaigns,
      provider.name,
      plan.addresses[at].name,
      kind,
      end,
    ) == planned_before(plan.campaigns, provider.name, plan.addresses[at].name, kind, end)
  } by {
    urgent_mail_is_kept(plan.campaigns, provider.name, plan.addresses[at].name, kind, end)
  }
}

proof fn urgent_lane_is_uncut(
  link: Link,
  plan: Plan,
  provider: Provider,
  minutes: Int,
  at: Int,
  kind: Kind,
) {
  require link.has_played(plan, provider, minutes) and plan.has_no_urgent_cutoffs()
  require 0 <= at < plan.addresses.size and kind is not :newsletter

  claim lane_in(link, at, kind).queue.is_uncut

  prove every mailing in lane_in(link, at, kind).mailings() { mailing.cutoff is none }
}

proof fn urgent_mail_is_kept(
  campaigns: [Campaign],
  provider: Str,
  address: Str,
  kind: Kind,
  end: Int,
) {
  require kind is not :newsletter

  claim planned_before(
    campaigns.filter(each => each.kind is not :newsletter),
    provider,
    address,
    kind,
    end,
  ) == planned_before(campaigns, provider, address, kind, end)
}

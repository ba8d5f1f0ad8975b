// Finds the delays that are the newsletters' doing, by comparing a run with its control run.

import ./blame {
  LinkPair, blames_fairly, difference_is_held_up, held_up_in, is_history_of, lane_in, sums_up,
  urgent_lanes_are_alike,
}
import ./link { Link }
import ./plan { Plan }
import ./provider { Provider }
import ./units { Kind, Minute }

// The minutes in which newsletters held up one kind of urgent mail on one route. Such a minute ends
// with a message still waiting that would have gone by then, had the plan had no newsletters.
pub data Holdup {
  provider: Text,
  address: Text,
  kind: Kind,
  first_minute: Minute,
  last_minute: Minute,
  // How many such minutes there were. They needn't be consecutive.
  minutes: Size,
  // The most messages that were held up at once.
  peak_messages: Size,
}

// Watches all the urgent mail to one provider.
pub type Lookout {
  // Two for each address: its password resets, and then its receipts.
  watches: List<Watch>,
  plan: ProofOnly<Plan>,
  provider: ProofOnly<Provider>,
  pub readonly history: ProofOnly<List<LinkPair>> = proof_only([]),
}
  claim is_history_of(@history, @plan, @provider)
  claim watch_all(@watches, @plan, @provider)
  claim every watch in @watches {
    watch.counts == held_up_in(@history, watch.at, watch.holdup.kind)
  }

spec fn watch_all(watches: [Watch], plan: Plan, provider: Provider) -> Bool {
  watches.size == 2 * plan.addresses.size and every n, watch in watches {
    watch.is_on(
      provider.name,
      plan.addresses[n / 2].name,
      n / 2,
      if n % 2 == 0 { :password_reset } else { :receipt },
    )
  }
}

pub spec fn Lookout.has_seen(self, plan: Plan, provider: Provider, minutes: Int) -> Bool {
  identical(@plan, plan) and identical(@provider, provider) and @history.size == minutes
}

pub fn Lookout.new(plan: Plan, provider: Provider) -> Lookout {
  claim result.has_seen(plan, provider, 0)

  var watches = List<Watch>()
  for at, address in plan.addresses {
    for kind in [Kind.password_reset, Kind.receipt] {
      watches.push(Watch.new(provider.name, address.name, at, kind))
    }
  }

  Lookout { watches, plan: proof_only(plan), provider: proof_only(provider) }
}

// Call this at the end of every minute. `control` is the run without newsletters.
pub fn Lookout.compare(edit self, now: Minute, actual: Link, control: Link) {
  proved require now == @history.size and @plan.has_no_urgent_cutoffs()
  proved require LinkPair { actual, control }.has_played(@plan, @provider, now + 1)

  claim @has_seen(old @plan, old @provider, now + 1)
  claim identical(@history, old @history + [LinkPair { actual, control }])

  spec pair = LinkPair { actual, control }
  prove every watch in @watches { pair.is_alike_in(watch.at, watch.holdup.kind) } by {
    urgent_lanes_are_alike(pair, @plan, @provider, now + 1, watch.at, watch.holdup.kind)
  }

  for edit watch in @watches { watch.compare(now, actual, control) }
  @history = proof_only(@history + [pair])
}

pub fn Lookout.findings(self) -> List<Holdup> {
  claim blames_fairly(result, @history, @plan, @provider)

  prove every at, address in @plan.addresses {
    @watches[2 * at].is_on(@provider.name, address.name, at, :password_reset)
      and @watches[2 * at + 1].is_on(@provider.name, address.name, at, :receipt)
  }

  @watches.filter_map(watch => watch.finding())
}

// Watches one kind of mail from the address at position `at`.
type Watch {
  at: Size,
  holdup: Holdup,
  // How many messages were held up at the end of each minute so far.
  counts: ProofOnly<List<Int>> = proof_only([]),
}
  claim sums_up(@holdup, @counts)

spec fn Watch.is_on(self, provider: Str, address: Str, at: Int, kind: Kind) -> Bool {
  @at == at and @holdup.provider == provider and @holdup.address == address and @holdup.kind == kind
}

fn Watch.new(provider: Str, address: Str, at: Size, kind: Kind) -> Watch {
  claim result.is_on(provider, address, at, kind) and result.counts.size == 0

  holdup = Holdup {
    provider,
    address,
    kind,
    first_minute: 0,
    last_minute: 0,
    minutes: 0,
    peak_messages: 0,
  }

  Watch { at, holdup }
}

fn Watch.compare(edit self, now: Minute, actual: Link, control: Link) {
  proved require now == @counts.size and LinkPair { actual, control }.is_alike_in(@at, @holdup.kind)

  claim @is_on((old @holdup).provider, (old @holdup).address, old @at, (old @holdup).kind)
  claim @counts.size == now + 1 and @counts[..now] == old @counts
  claim @counts[now] == LinkPair { actual, control }.held_up(@at, @holdup.kind)

  // Both queues get the same messages, let them go in the same order and expire them at the same
  // age. So the longer one holds all that the shorter one does, and the difference is held up.
  held_up = @queued_in(actual) - @queued_in(control)
  proof difference_is_held_up(
    lane_in(actual, @at, @holdup.kind),
    lane_in(control, @at, @holdup.kind),
  )
  @counts = proof_only(@counts + [max(held_up, 0)])
  if held_up <= 0 { return }

  if @holdup.minutes == 0 { @holdup.first_minute = now }
  @holdup.last_minute = now
  @holdup.minutes += 1
  @holdup.peak_messages = max(@holdup.peak_messages, held_up)
}

fn Watch.queued_in(self, link: Link) -> Int {
  link.sender.outboxes[@at].queue(@holdup.kind).tally.queued
}

fn Watch.finding(self) -> Holdup? {
  if @holdup.minutes > 0 { @holdup } else { none }
}

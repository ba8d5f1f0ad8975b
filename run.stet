// Plays one provider's part of a plan, beside a control run that has no newsletters.

import ./blame { LinkPair, blames_fairly, is_history_of }
import ./counting { all_is_counted, messages_on }
import ./holdup { Holdup, Lookout }
import ./link { Link }
import ./plan { Plan }
import ./provider { Provider }
import ./routing { Routing }
import ./timeline { Timeline }
import ./units { Kind, Minute }

pub data Run {
  actual: Link,
  control: Link,
  // One for each address.
  timelines: List<Timeline>,
  holdups: List<Holdup>,
  // Both links at the end of each minute.
  history: ProofOnly<List<LinkPair>>,
}

// Each queue's four counts add up to the messages that the plan gave it.
pub spec fn Run.counts_all(self, plan: Plan, provider: Str) -> Bool {
  @actual.sender.outboxes.size == plan.addresses.size and every at in 0..plan.addresses.size {
    every kind: Kind {
      @actual.sender.outboxes[at].lanes[Int(kind)].queue.tally.total()
        == messages_on(plan.campaigns, provider, plan.addresses[at].name, kind)
    }
  }
}

// Both of its links were played to the end, with just the mail and the settings of their plans.
pub spec fn Run.follows(self, plan: Plan, provider: Provider) -> Bool {
  @actual.has_played(plan, provider, plan.minutes)
    and @control.has_played(plan.without_newsletters(), provider, plan.minutes)
}

// Its holdups and its timelines tell what happened in those two links, minute by minute.
pub spec fn Run.is_truly_observed(self, plan: Plan, provider: Provider) -> Bool {
  opaque
  @history.size == plan.minutes
    and is_history_of(@history, plan, provider)
    and blames_fairly(@holdups, @history, plan, provider)
    and @timelines.size == plan.addresses.size
    and all_show(@timelines, @history)
}

spec fn all_show(timelines: [Timeline], history: [LinkPair]) -> Bool {
  every at, timeline in timelines { timeline.shows(history, at) }
}

// The plan has to have passed its check. `control_routing` has the same plan without its
// newsletters.
pub fn Run.play(routing: Routing, control_routing: Routing, provider: Provider) -> Run {
  proved require identical(control_routing.plan, routing.plan.without_newsletters())
  proved require provider.is_valid() and routing.plan.has_no_urgent_cutoffs()

  claim if routing.plan.has_time_for_all() { result.counts_all(routing.plan, provider.name) }
  claim result.follows(routing.plan, provider)
  claim result.is_truly_observed(routing.plan, provider)

  plan = routing.plan
  var actual = Link.new(routing, provider), control = Link.new(control_routing, provider)
  var timelines = List.filled_by(plan.addresses.size, at => Timeline.new(at))
  var lookout = Lookout.new(plan, provider)

  for now in 0..plan.minutes {
    invariant actual.has_played(plan, provider, now)
    invariant control.has_played(control_routing.plan, provider, now)

    // The lookout has seen each minute so far.
    invariant lookout.has_seen(plan, provider, now)

    // Each sample so far shows the minute that it was taken in.
    invariant timelines.size == plan.addresses.size and all_show(timelines, lookout.history)

    actual.play_minute(now)
    control.play_minute(now)
    prove actual.has_played(plan, provider, now + 1)
    prove control.has_played(control_routing.plan, provider, now + 1)

    lookout.compare(now, actual, control)
    extend_timelines(edit timelines, plan, now, actual, lookout.history)
  }

  run = Run { actual, control, timelines, holdups: lookout.findings(), history: lookout.history }
  proof all_is_counted(run, plan, provider)
  run
}

fn extend_timelines(
  edit timelines: List<Timeline>,
  plan: Plan,
  now: Minute,
  actual: Link,
  history: ProofOnly<List<LinkPair>>,
) {
  proved require history.size == now + 1 and identical(history[now].actual, actual)
  proved require actual.receiver.clock == now + 1 and all_show(timelines, history)

  claim timelines.size == old timelines.size and all_show(timelines, history)

  for edit timeline in timelines {
    timeline.watch(now, actual)
    if plan.has_sample_after(now) { timeline.take_sample(now, actual) }
  }
}

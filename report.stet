// What a run returns.

import ./counting { counted_in, is_countable, messages_of, messages_on, runs_add_up }
import ./holdup { Holdup }
import ./plan { Plan }
import ./run { Run }
import ./sender/allowance { Step }
import ./sender/delays { Delay, Delays }
import ./sender/outbox { Outbox }
import ./sender/queue { Tally }
import ./timeline { Sample }
import ./units { Kind, Positive, by_kind }

pub data Report {
  // For each kind, in Kind's order, over all the routes.
  outcomes: [Outcome; 3],
  // What `outcomes` would have been, had the plan had no newsletters.
  without_newsletters: [Outcome; 3],
  // The earliest comes first, and there are none if newsletters never delayed urgent mail.
  holdups: List<Holdup>,
  // For each provider, a route from each address, both in the plan's order.
  routes: List<Route>,
}

// The mail from one address to one provider.
pub data Route {
  provider: Text,
  address: Text,
  // For each kind, in Kind's order.
  outcomes: [Outcome; 3],
  without_newsletters: [Outcome; 3],
  // A sample after every `sample_minutes`, and one at the end.
  timeline: List<Sample>,
  // Its starting allowance, and then each change, in order. It's empty if there's no ramp.
  steps: List<Step>,
}

// What became of one kind of mail by the end of the run.
pub data Outcome {
  tally: Tally,
  // This covers only the messages that were delivered, and is none if there weren't any.
  delay: Delay?,
}

// For each kind, the route's four counts add up to the messages that the plan gave it.
pub spec fn Route.counts_all(self, plan: Plan) -> Bool {
  every kind: Kind {
    @outcomes[Int(kind)].tally.total() == messages_on(plan.campaigns, @provider, @address, kind)
  }
}

// It has the names of this provider and the address at this position, and that address's counts
// and steps.
spec fn Route.is_of(self, plan: Plan, provider: Str, run: Run, at: Int) -> Bool {
  opaque
  0 <= at < min(plan.addresses.size, run.actual.sender.outboxes.size)
    and at < run.control.sender.outboxes.size
    and @provider == provider
    and @address == plan.addresses[at].name
    and have_counts_of(@outcomes, [run.actual.sender.outboxes[at]])
    and have_counts_of(@without_newsletters, [run.control.sender.outboxes[at]])
    and run.actual.sender.outboxes[at].has_steps(@steps)
}

// For each run so far, there's a route from each address, in the plan's order.
spec fn are_routes_of(routes: [Route], plan: Plan, runs: [Run]) -> Bool {
  runs.size <= plan.providers.size
    and routes.size == runs.size * plan.addresses.size
    and every n, run in runs {
      every at in 0..plan.addresses.size {
        routes.get(n * plan.addresses.size + at) is some(route)
          and route.is_of(plan, plan.providers[n].name, run, at)
      }
    }
}

spec fn have_counts_of(outcomes: [Outcome; 3], outboxes: [Outbox]) -> Bool {
  every kind: Kind { is_sum_of(outcomes[Int(kind)].tally, outboxes, kind) }
}

spec fn is_sum_of(tally: Tally, outboxes: [Outbox], kind: Kind) -> Bool {
  tally.queued == outboxes.sum(each => each.lanes[Int(kind)].queue.tally.queued)
    and tally.delivered == outboxes.sum(each => each.lanes[Int(kind)].queue.tally.delivered)
    and tally.bounced == outboxes.sum(each => each.lanes[Int(kind)].queue.tally.bounced)
    and tally.expired == outboxes.sum(each => each.lanes[Int(kind)].queue.tally.expired)
}

// No message was delivered after its lifetime was over.
pub spec fn Report.keeps_lifetimes(self, plan: Plan) -> Bool {
  are_in_time(@outcomes, plan) and every route in @routes { are_in_time(route.outcomes, plan) }
}

spec fn are_in_time(outcomes: [Outcome; 3], plan: Plan) -> Bool {
  every kind: Kind { outcomes[Int(kind)].is_within(plan.lifetimes[Int(kind)]) }
}

spec fn Outcome.is_within(self, lifetime: Int) -> Bool {
  if @delay is some(delay) { delay.longest < lifetime }
}

// There's a run for each of the plan's providers.
pub fn Report.of(plan: Plan, runs: [Run]) -> Report {
  proved require is_countable(plan) and runs.size == plan.providers.size
  proved require every at in 0..runs.size { runs[at].counts_all(plan, plan.providers[at].name) }
  proved require every at in 0..runs.size { runs[at].follows(plan, plan.providers[at]) }
  proved require every at in 0..runs.size { runs[at].is_truly_observed(plan, plan.providers[at]) }

  // The holdups and the timelines are the runs' own.
  claim is_permutation(result.holdups, runs.flat_map(run => run.holdups))
  claim identical(
    result.routes.map(route => route.timeline),
    runs.flat_map(run => run.timelines.map(timeline => timeline.samples)),
  )

  // So is each of the four counts, and each route has the right names and steps.
  claim are_routes_of(result.routes, plan, runs)
  claim have_counts_of(result.outcomes, runs.flat_map(run => run.actual.sender.outboxes))
  claim have_counts_of(
    result.without_newsletters,
    runs.flat_map(run => run.control.sender.outboxes),
  )

  claim result.keeps_lifetimes(plan)
  claim every route in result.routes { route.counts_all(plan) }
  claim result.routes.size == plan.providers.size * plan.addresses.size
  claim every kind: Kind {
    result.outcomes[Int(kind)].tally.total() == messages_of(plan.campaigns, kind)
  }

  prove every kind: Kind {
    counted_in(runs.flat_map(run => run.actual.sender.outboxes), kind)
      == messages_of(plan.campaigns, kind)
  } by {
    runs_add_up(plan, runs, kind)
  }

  prove every run in runs { have_lifetimes(run.actual.sender.outboxes, plan) }
  prove have_lifetimes(runs.flat_map(run => run.actual.sender.outboxes), plan)

  var routes = List<Route>()
  for at, run in runs {
    invariant are_routes_of(routes, plan, runs[..at])
    invariant every route in routes { are_in_time(route.outcomes, plan) }

    routes.append(routes_of(plan, plan.providers[at].name, run))
  }

  Report {
    outcomes: outcomes_of(runs.flat_map(run => run.actual.sender.outboxes)),
    without_newsletters: outcomes_of(runs.flat_map(run => run.control.sender.outboxes)),
    holdups: runs.flat_map(run => run.holdups).sorted_by(holdup => holdup.first_minute),
    routes,
  }
}

fn routes_of(plan: Plan, provider: Str, run: Run) -> List<Route> {
  proved require run.counts_all(plan, provider)

  claim every route in result { route.counts_all(plan) }
  claim result.size == plan.addresses.size
  claim every at, route in result { route.is_of(plan, provider, run, at) }
  claim if run.timelines.size == plan.addresses.size {
    identical(result.map(route => route.timeline), run.timelines.map(timeline => timeline.samples))
  }

  claim if have_lifetimes(run.actual.sender.outboxes, plan) {
    every route in result { are_in_time(route.outcomes, plan) }
  }

  List.filled_by(plan.addresses.size, at => Route {
    provider,
    address: plan.addresses[at].name,
    outcomes: outcomes_of(run.actual.sender.outboxes[at..at + 1]),
    without_newsletters: outcomes_of(run.control.sender.outboxes[at..at + 1]),
    timeline: run.timelines[at].samples,
    steps: run.actual.sender.outboxes[at].steps(),
  })
}

spec fn all_last(outboxes: [Outbox], kind: Kind, lifetime: Int) -> Bool {
  every outbox in outboxes { outbox.lanes[Int(kind)].lifetime == lifetime }
}

spec fn have_lifetimes(outboxes: [Outbox], plan: Plan) -> Bool {
  every kind: Kind { all_last(outboxes, kind, plan.lifetimes[Int(kind)]) }
}

fn outcomes_of(outboxes: [Outbox]) -> [Outcome; 3] {
  claim have_counts_of(result, outboxes)
  claim every kind: Kind, lifetime: Positive {
    if all_last(outboxes, kind, lifetime) { result[Int(kind)].is_within(lifetime) }
  }

  claim every kind: Kind {
    result[Int(kind)].tally.total() == counted_in(outboxes, kind)
  }

  by_kind(kind => outcome_of(outboxes, kind))
}

fn outcome_of(outboxes: [Outbox], kind: Kind) -> Outcome {
  claim is_sum_of(result.tally, outboxes, kind)
  claim result.tally.total() == counted_in(outboxes, kind)
  claim every lifetime: Positive {
    if all_last(outboxes, kind, lifetime) { result.is_within(lifetime) }
  }

  var tally = Tally {}, delays = Delays.new()
  for outbox in outboxes {
    invariant every lifetime: Positive {
      if all_last(outboxes, kind, lifetime) { delays.are_under(lifetime) }
    }

    queue = outbox.queue(kind)
    tally.add(queue.tally)
    delays.add_all(queue.delays)
  }

  Outcome { tally, delay: delays.summary() }
}

// What a run returns.

import ./counting { counted_in, is_countable, messages_of, messages_on, runs_add_up }
import ./holdup { Holdup }
import ./plan { Plan }
import ./run { Run }
import ./sender/delays { Delay, Delays }
import ./sender/outbox { Outbox }
import ./sender/queue { Tally }
import ./timeline { Sample }
import ./units { Kind, by_kind }

pub data Report {
  // For each kind, in Kind's order, over all the routes.
  outcomes: [Outcome; 3],
  // What `outcomes` would have been, had the plan had no newsletters.
  without_newsletters: [Outcome; 3],
  // The earliest comes first, and there are none if newsletters never delayed urgent mail.
  holdups: List<Holdup>,
  // For each provider, a route from each address, both in the plan's order.
  routes: List<Route>,
}

// The mail from one address to one provider.
pub data Route {
  provider: Text,
  address: Text,
  // For each kind, in Kind's order.
  outcomes: [Outcome; 3],
  without_newsletters: [Outcome; 3],
  // A sample after every `sample_minutes`, and one at the end.
  timeline: List<Sample>,
}

// What became of one kind of mail by the end of the run.
pub data Outcome {
  tally: Tally,
  // This covers only the messages that were delivered, and is none if there weren't any.
  delay: Delay?,
}

// For each kind, the route's four counts add up to the messages that the plan gave it.
pub spec fn Route.counts_all(self, plan: Plan) -> Bool {
  every kind: Kind {
    @outcomes[Int(kind)].tally.total() == messages_on(plan.campaigns, @provider, @address, kind)
  }
}

// There's a run for each of the plan's providers.
pub fn Report.of(plan: Plan, runs: [Run]) -> Report {
  proved require is_countable(plan) and runs.size == plan.providers.size
  proved require every at in 0..runs.size { runs[at].counts_all(plan, plan.providers[at].name) }

  claim every route in result.routes { route.counts_all(plan) }
  claim result.routes.size == plan.providers.size * plan.addresses.size
  claim every kind: Kind {
    result.outcomes[Int(kind)].tally.total() == messages_of(plan.campaigns, kind)
  }

  prove every kind: Kind {
    counted_in(runs.flat_map(run => run.actual.sender.outboxes), kind)
      == messages_of(plan.campaigns, kind)
  } by {
    runs_add_up(plan, runs, kind)
  }

  var routes = List<Route>()
  for at, run in runs { routes.append(routes_of(plan, plan.providers[at].name, run)) }

  Report {
    outcomes: outcomes_of(runs.flat_map(run => run.actual.sender.outboxes)),
    without_newsletters: outcomes_of(runs.flat_map(run => run.control.sender.outboxes)),
    holdups: runs.flat_map(run => run.holdups).sorted_by(holdup => holdup.first_minute),
    routes,
  }
}

fn routes_of(plan: Plan, provider: Str, run: Run) -> List<Route> {
  proved require run.counts_all(plan, provider)

  claim every route in result { route.counts_all(plan) }
  claim result.size == plan.addresses.size

  List.filled_by(plan.addresses.size, at => Route {
    provider,
    address: plan.addresses[at].name,
    outcomes: outcomes_of(run.actual.sender.outboxes[at..at + 1]),
    without_newsletters: outcomes_of(run.control.sender.outboxes[at..at + 1]),
    timeline: run.timelines[at].samples,
  })
}

fn outcomes_of(outboxes: [Outbox]) -> [Outcome; 3] {
  claim every kind: Kind {
    result[Int(kind)].tally.total() == counted_in(outboxes, kind)
  }

  by_kind(kind => outcome_of(outboxes, kind))
}

fn outcome_of(outboxes: [Outbox], kind: Kind) -> Outcome {
  claim result.tally.total() == counted_in(outboxes, kind)

  var tally = Tally {}, delays = Delays.new()
  for outbox in outboxes {
    queue = outbox.queue(kind)
    tally.add(queue.tally)
    delays.add_all(queue.delays)
  }

  Outcome { tally, delay: delays.summary() }
}

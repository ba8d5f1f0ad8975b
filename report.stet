// What a run returns.

import arrays
import ./sender/queue { Queue, Tally }
import ./units { Kind }

pub data Report {
  // For each kind, in Kind's order, over all the routes.
  outcomes: [Outcome; 3],
  // For each provider, a route from each address, both in the plan's order.
  routes: List<Route>,
}

// The mail from one address to one provider.
pub data Route {
  provider: Text,
  address: Text,
  // For each kind, in Kind's order.
  outcomes: [Outcome; 3],
}

// What became of one kind of mail by the end of the run.
pub data Outcome { tally: Tally }

pub fn Outcome.of(queue: Queue) -> Outcome { Outcome { tally: queue.tally } }

pub fn Report.of(take routes: List<Route>) -> Report {
  outcomes = arrays.map(Kind.all, kind => combined(routes.map(route => route.outcomes[Int(kind)])))
  Report { outcomes, routes }
}

fn combined(outcomes: [Outcome]) -> Outcome {
  tally = Tally {
    queued: outcomes.sum(outcome => outcome.tally.queued),
    delivered: outcomes.sum(outcome => outcome.tally.delivered),
    bounced: outcomes.sum(outcome => outcome.tally.bounced),
    expired: outcomes.sum(outcome => outcome.tally.expired),
  }

  Outcome { tally }
}

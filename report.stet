// What a run returns.

import ./sender/delays { Delay, Delays }
import ./sender/queue { Queue, Tally }
import ./timeline { Sample }

pub data Report {
  // For each kind, in Kind's order, over all the routes.
  outcomes: [Outcome; 3],
  // For each provider, a route from each address, both in the plan's order.
  routes: List<Route>,
}

// The mail from one address to one provider.
pub data Route {
  provider: Text,
  address: Text,
  // For each kind, in Kind's order.
  outcomes: [Outcome; 3],
  // A sample after every `sample_minutes`, and one at the end.
  timeline: List<Sample>,
}

// What became of one kind of mail by the end of the run.
pub data Outcome {
  tally: Tally,
  // This covers only the messages that were delivered, and is none if there weren't any.
  delay: Delay?,
}

pub fn Outcome.of(queues: [Queue]) -> Outcome {
  tally = Tally {
    queued: queues.sum(queue => queue.tally.queued),
    delivered: queues.sum(queue => queue.tally.delivered),
    bounced: queues.sum(queue => queue.tally.bounced),
    expired: queues.sum(queue => queue.tally.expired),
  }

  var delays = Delays.new()
  for queue in queues { delays.add_all(queue.delays) }
  Outcome { tally, delay: delays.summary() }
}

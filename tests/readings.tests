// Reads the parts of a report that many tests look at.

import ../report { Outcome, Route }
import ../sender/delays { Delay }
import ../sender/queue { Tally }
import ../timeline { Sample }
import ../units { Kind }

pub fn tally_of(outcomes: [Outcome; 3], kind: Kind) -> Tally { outcomes[Int(kind)].tally }

pub fn delay_of(outcomes: [Outcome; 3], kind: Kind) -> Delay? { outcomes[Int(kind)].delay }

// Returns each minute in which a count rose, and by how much. It needs a sample in every minute.
pub fn rises(route: Route, count_in: fn(Sample) -> Int) -> List<(Int, Int)> {
  counts = route.timeline.map(sample => count_in(sample))
  List
    .filled_by(counts.size, now => (now, counts[now] - (counts.get(now - 1) else 0)))
    .filter(((_, rise)) => rise > 0)
}

pub fn deliveries(route: Route, kind: Kind) -> List<(Int, Int)> {
  rises(route, sample => sample.queues[Int(kind)].tally.delivered)
}

pub fn bounces(route: Route, kind: Kind) -> List<(Int, Int)> {
  rises(route, sample => sample.queues[Int(kind)].tally.bounced)
}

pub fn expiries(route: Route, kind: Kind) -> List<(Int, Int)> {
  rises(route, sample => sample.queues[Int(kind)].tally.expired)
}

pub fn complaints(route: Route) -> List<(Int, Int)> { rises(route, sample => sample.complaints) }

// Returns the minute of each batch that was deferred.
pub fn deferral_minutes(route: Route) -> List<Int> {
  rises(route, sample => sample.deferrals).flat_map(((now, batches)) => List.filled(batches, now))
}

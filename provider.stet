// An invented mailbox provider, as a plan describes it. The folder receiver/ plays it.

import ./units { Count, Fraction, Positive }

// How a provider behaves. It keeps a score for each address, from 0 to `full_trust`, and each
// delivered message earns one point. The costs are in those points.
pub data Provider {
  name: Text,
  // The messages that it takes from an address in each clock hour, at a score of 0.
  cold_hourly_limit: Count,
  // The same at full trust. It's also the most that it takes from all the addresses together.
  warm_hourly_limit: Count,
  full_trust: Positive,
  // An address that isn't listed starts at 0.
  starting_scores: List<StartingScore>,
  bounce_cost: Count,
  complaint_cost: Count,
  // What a complaint costs each of the sender's other addresses.
  shared_complaint_cost: Count,
  // The minutes from a delivery to its complaint.
  complaint_delay: Positive,
  // The share of each score that's forgotten at midnight. A fraction of a point is carried.
  daily_fade: Fraction,
}

pub spec fn Provider.is_valid(self) -> Bool {
  @cold_hourly_limit <= @warm_hourly_limit
    and every start in @starting_scores { start.score <= @full_trust }
}

// An address's hourly limit is on the straight line from the cold limit to the warm one.
pub spec fn Provider.limit_at(self, score: Int) -> Int {
  (@cold_hourly_limit * (@full_trust - score) + @warm_hourly_limit * score) / @full_trust
}

pub data StartingScore { address: Text, score: Count }

// How good a campaign's mailing list is.
pub data ListQuality {
  // The share of the messages taken that bounce.
  bounce_rate: Fraction,
  // The share of the messages delivered that draw a complaint.
  complaint_rate: Fraction,
}

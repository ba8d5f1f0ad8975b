// An invented mailbox provider, with its hidden opinion of each sending address.

import ./rates { Answer, bounce_total, bounces_in, complaint_total, complaints_due }
import ./units {
  Count, Fraction, Kind, Minute, Positive, Reply, minutes_per_day, minutes_per_hour, whole,
}

// How a provider behaves. It keeps a score for each address, from 0 to `full_trust`, and each
// delivered message earns one point. The costs are in those points.
pub data Provider {
  name: Text,
  // The messages that it takes from an address in each clock hour, at a score of 0.
  cold_hourly_limit: Count,
  // The same at full trust. It's also the most that it takes from all the addresses together.
  warm_hourly_limit: Count,
  full_trust: Positive,
  // An address that isn't listed starts at 0.
  starting_scores: List<StartingScore>,
  bounce_cost: Count,
  complaint_cost: Count,
  // What a complaint costs each of the sender's other addresses.
  shared_complaint_cost: Count,
  // The minutes from a delivery to its complaint.
  complaint_delay: Positive,
  // The share of each score that's forgotten at midnight.
  daily_fade: Fraction,
}

pub data StartingScore { address: Text, score: Count }

// How good a campaign's mailing list is.
pub data ListQuality {
  // The share of the messages taken that bounce.
  bounce_rate: Fraction,
  // The share of the messages delivered that draw a complaint.
  complaint_rate: Fraction,
}

// What a provider knows of one address.
type Standing {
  score: Count,
  taken_this_hour: Size = 0,
  complaints: Size = 0,
  // For each kind, in Kind's order.
  bounce_totals: [RunningTotal; 3] = [RunningTotal {}; 3],
  complaint_totals: [RunningTotal; 3] = [RunningTotal {}; 3],
}

// A sum of rates. Its whole numbers are handed out as they're reached, so only the rest is kept.
type RunningTotal { remainder: Fraction = 0 } where remainder < whole

type Complaints { due_at: Size, address: Size, count: Count }

// A provider during a run. Addresses and campaigns go by their positions in the plan.
pub type Receiver {
  provider: Provider,
  standings: List<Standing>,
  qualities: List<ListQuality>,
  taken_this_hour: Size = 0,
  // They all have the same delay, so they're in the order that they fall due.
  pending: Deque<Complaints> = Deque(),
  // Every batch that it has answered in this run.
  pub readonly answers: ProofOnly<List<Answer>> = proof_only([]),
}
  // However the mail was cut up, its bounces and complaints are its rates' sums, rounded down.
  claim every address: Size, kind: Kind {
    bounces_in(@answers, address, kind) == bounce_total(@answers, address, kind) / whole
  }
  claim every address in 0..@standings.size {
    @complaints_drawn(address) == complaints_due(@answers, address)
  }
  // The remainders are all that was rounded off.
  claim every address in 0..@standings.size {
    every kind: Kind {
      @standings[address].bounce_totals[Int(kind)].remainder
        == bounce_total(@answers, address, kind) % whole
    }
  }
  claim every address in 0..@standings.size {
    every kind: Kind {
      @standings[address].complaint_totals[Int(kind)].remainder
        == complaint_total(@answers, address, kind) % whole
    }
  }

// The complaints about an address that have come in, and those that are on their way.
spec fn Receiver.complaints_drawn(self, address: Int) -> Int {
  @standings[address].complaints
    + @pending.items().sum(each => if each.address == address { each.count } else { 0 })
}

pub fn Receiver.new(provider: Provider, addresses: [Text], campaigns: [ListQuality]) -> Receiver {
  standings = addresses.map(address => {
    known = provider.starting_scores.first_where(start => start.address == address)
    Standing { score: known?.score else 0 }
  })

  Receiver { provider, standings, qualities: campaigns }
}

// Returns the address's score as a share of full trust, from 0 to 1.
pub fn Receiver.reputation(self, address: Size) -> F64 {
  F64(@standings[address].score) / F64(@provider.full_trust)
}

// Returns how many complaints about the address have come in so far.
pub fn Receiver.complaints(self, address: Size) -> Size { @standings[address].complaints }

pub fn Receiver.hourly_limit(self, address: Size) -> Int {
  span = @provider.warm_hourly_limit - @provider.cold_hourly_limit
  @provider.cold_hourly_limit + span * @standings[address].score / @provider.full_trust
}

pub fn Receiver.start_minute(edit self, now: Minute) {
  claim identical(@answers, old @answers)

  if now % minutes_per_hour == 0 {
    @taken_this_hour = 0
    for edit standing in @standings { standing.taken_this_hour = 0 }
  }

  if now > 0 and now % minutes_per_day == 0 {
    for edit standing in @standings {
      standing.score = standing.score * (whole - @provider.daily_fade) / whole
    }
  }

  while @pending.first() is some(complaints) and complaints.due_at <= now {
    @pending.pop_front()
    @standings[complaints.address].complaints += complaints.count
    for address in 0..@standings.size {
      is_own = address == complaints.address
      cost = if is_own { @provider.complaint_cost } else { @provider.shared_complaint_cost }
      @adjust_score(address, -(complaints.count * cost))
    }
  }
}

// Takes as much of a batch as this hour's limits allow, and defers the rest.
pub fn Receiver.receive(
  edit self,
  now: Minute,
  address: Size,
  kind: Kind,
  campaign: Size,
  messages: Count,
) -> Reply {
  claim result.delivered + result.bounced + result.deferred == messages
  claim @answers
    == old @answers + [Answer { address, kind, quality: @qualities[campaign], reply: result }]

  // A clean list never pays for what another campaign left over.
  claim if @qualities[campaign].bounce_rate == 0 { result.bounced == 0 }
  claim if @qualities[campaign].complaint_rate == 0 {
    @complaints_drawn(address) == (old self).complaints_drawn(address)
  }

  taken = min(messages, @room(address))
  @taken_this_hour += taken
  @standings[address].taken_this_hour += taken

  quality = @qualities[campaign]
  bounced = @standings[address].bounce_totals[Int(kind)].add(taken, quality.bounce_rate)
  delivered = taken - bounced
  count = @standings[address].complaint_totals[Int(kind)].add(delivered, quality.complaint_rate)
  if count > 0 {
    @pending.push_back(Complaints { due_at: now + @provider.complaint_delay, address, count })
  }

  reply = Reply { delivered, bounced, deferred: messages - taken }
  @answers = proof_only(@answers + [Answer { address, kind, quality, reply }])
  @adjust_score(address, delivered - bounced * @provider.bounce_cost)
  reply
}

// A score that fell during the hour can leave an address over its limit, and then it has no room.
fn Receiver.room(self, address: Size) -> Size {
  for_address = @hourly_limit(address) - @standings[address].taken_this_hour
  for_sender = @provider.warm_hourly_limit - @taken_this_hour
  max(min(for_address, for_sender), 0)
}

fn Receiver.adjust_score(edit self, address: Size, points: Int) {
  edit standing = @standings[address]
  standing.score = (standing.score + points).clamp(0, @provider.full_trust)
}

// Adds the rate once for each message, and returns how many whole numbers that reaches.
fn RunningTotal.add(edit self, messages: Count, rate: Fraction) -> Count {
  total = @remainder + messages * rate
  @remainder = total % whole
  total / whole
}

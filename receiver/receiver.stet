// A provider during a run, with its hidden opinion of each sending address.

part complaints, fading

import ../provider { ListQuality, Provider }
import ../units {
  Count, Fraction, Kind, Minute, Positive, Reply, minutes_per_day, minutes_per_hour, whole,
}
import ./answers { Answer, given_before, taken_from, taken_in_hour }
import ./rates { bounce_total, bounces_in, complaint_total, complaints_due }

// What a provider knows of one address.
type Standing {
  score: Count,
  taken_this_hour: Size = 0,
  complaints: Size = 0,
  fade_total: RunningTotal = RunningTotal {},
  // For each kind, in Kind's order.
  bounce_totals: [RunningTotal; 3] = [RunningTotal {}; 3],
  complaint_totals: [RunningTotal; 3] = [RunningTotal {}; 3],
}

// A sum of rates. Its whole numbers are handed out as they're reached, so only the rest is kept.
type RunningTotal { remainder: Fraction = 0 } where remainder < whole

// Addresses go by their positions in the plan.
pub type Receiver {
  pub readonly provider: Provider,
  standings: List<Standing>,
  taken_this_hour: Size = 0,
  // They all have the same delay, so they're in the order that they fall due.
  pending: Deque<Complaints> = Deque(),
  // Every batch that it has answered in this run.
  pub readonly answers: ProofOnly<List<Answer>> = proof_only([]),
  // The standings that each midnight found.
  midnights: ProofOnly<List<List<Standing>>> = proof_only([]),
  // How many minutes have started.
  pub readonly clock: ProofOnly<Size> = proof_only(0),
}
  claim @provider.is_valid()
  claim every answer in @answers { answer.minute < @clock }
  claim every standing in @standings { standing.score <= @provider.full_trust }
  // No clock hour goes over the warm limit, and the counts are those of the latest hour.
  claim every hour: Size { taken_in_hour(@answers, hour) <= @provider.warm_hourly_limit }
  claim @taken_this_hour == taken_in_hour(@answers, (@clock - 1) / 60)
  claim every address in 0..@standings.size {
    @standings[address].taken_this_hour == taken_from(@answers, address, (@clock - 1) / 60)
  }
  // However the mail was cut up, its bounces and complaints are its rates' sums, rounded down.
  claim every address: Size, kind: Kind {
    bounces_in(@answers, address, kind) == bounce_total(@answers, address, kind) / whole
  }
  claim every address in 0..@standings.size {
    @complaints_drawn(address) == complaints_due(@answers, address)
  }
  // The remainders are all that was rounded off.
  claim every address in 0..@standings.size {
    every kind: Kind {
      @standings[address].bounce_totals[Int(kind)].remainder
        == bounce_total(@answers, address, kind) % whole
    }
  }
  claim every address in 0..@standings.size {
    every kind: Kind {
      @standings[address].complaint_totals[Int(kind)].remainder
        == complaint_total(@answers, address, kind) % whole
    }
  }
  // The complaints that have come in are those about mail that's at least the delay old.
  claim every address in 0..@standings.size {
    @standings[address].complaints
      == complaints_due(given_before(@answers, @clock - @provider.complaint_delay), address)
  }
  // The rest are on their way, and each will come in on time.
  claim are_soonest_first(@pending.items())
  claim every each in @pending.items() {
    @clock <= each.due_at < @clock + @provider.complaint_delay
  }
  claim every address in 0..@standings.size {
    every end: Size {
      if end >= @clock {
        @standings[address].complaints + arriving_before(@pending.items(), address, end)
          == complaints_due(given_before(@answers, end - @provider.complaint_delay), address)
      }
    }
  }
  // Each midnight so far has faded the scores.
  claim @midnights.size == max(@clock - 1, 0) / 1440
  claim carry_fractions(@standings, @midnights, @provider.daily_fade)
  // A score moves only when a minute starts or a batch is answered.
  claim every method {
    @clock > old @clock or @answers.size > old @answers.size or @standings == old @standings
  }

// The address at this position has the score that the provider lists for its name, or else 0.
pub spec fn Receiver.has_starting_score(self, at: Int, name: Str) -> Bool {
  listed = @provider.starting_scores
  0 <= at < @standings.size
    and if any start in listed { start.address == name } {
      any start in listed {
        start.address == name and start.score == @standings[at].score
      }
    } else {
      @standings[at].score == 0
    }
}

// The complaints about an address that have come in, and those that are on their way.
spec fn Receiver.complaints_drawn(self, address: Int) -> Int {
  @standings[address].complaints + arriving_in_all(@pending.items(), address)
}

pub fn Receiver.new(provider: Provider, addresses: [Text]) -> Receiver {
  proved require provider.is_valid()

  claim identical(result.provider, provider) and result.clock == 0 and result.answers.size == 0
  claim every at, name in addresses { result.has_starting_score(at, name) }

  standings = addresses.map(address => {
    known = provider.starting_scores.first_where(start => start.address == address)
    Standing { score: known?.score else 0 }
  })

  Receiver { provider, standings }
}

// Returns the address's score as a share of full trust, from 0 to 1.
pub fn Receiver.reputation(self, address: Size) -> F64 {
  F64(@standings[address].score) / F64(@provider.full_trust)
}

// Returns how many complaints about the address have come in so far.
pub fn Receiver.complaints(self, address: Size) -> Size {
  claim result
    == complaints_due(given_before(@answers, @clock - @provider.complaint_delay), address)

  @standings[address].complaints
}

pub fn Receiver.hourly_limit(self, address: Size) -> Int {
  claim result == @provider.limit_at(@standings[address].score)
  claim @provider.cold_hourly_limit <= result <= @provider.warm_hourly_limit

  span = @provider.warm_hourly_limit - @provider.cold_hourly_limit
  @provider.cold_hourly_limit + span * @standings[address].score / @provider.full_trust
}

pub fn Receiver.start_minute(edit self, now: Minute) {
  proved require now == @clock

  claim identical(@answers, old @answers) and @clock == now + 1

  claim @midnights
    == if now > 0 and now % 1440 == 0 { old @midnights + [old @standings] } else { old @midnights }

  // A score fades at each midnight, and then pays once for each complaint that has just come in.
  claim @standings.size == old @standings.size
  claim every at in 0..@standings.size {
    spec own = @standings[at].complaints - (old @standings)[at].complaints
    spec others = complaints_in(@standings) - complaints_in(old @standings) - own
    @standings[at].score == max(
      (old @standings)[at].score
        - (@lost_to_fading(at) - (old self).lost_to_fading(at))
        - own * @provider.complaint_cost
        - others * @provider.shared_complaint_cost,
      0,
    )
  }

  claim @has_faded_fairly_since(old self)

  if now > 0 and now % minutes_per_day == 0 {
    fade_scores(@provider.daily_fade, edit @midnights, edit @standings)
  }

  if now % minutes_per_hour == 0 {
    @taken_this_hour = 0
    for edit standing in @standings { standing.taken_this_hour = 0 }
  }

  prove complaints_in(@standings) == complaints_in(old @standings)
  prove every at in 0..@standings.size {
    @standings[at].complaints == (old @standings)[at].complaints
  }

  count_complaints(@provider, now, edit @pending, edit @standings)

  // None of the complaints that are left is due yet.
  prove every at in 0..@standings.size {
    arriving_before(@pending.items(), at, now + 1) == 0
      and @standings[at].complaints
        == complaints_due(given_before(@answers, now + 1 - @provider.complaint_delay), at)
  }

  @clock = proof_only(now + 1)
}

// Takes as much of a batch as this hour's limits allow, and defers the rest.
pub fn Receiver.receive(
  edit self,
  now: Minute,
  address: Size,
  kind: Kind,
  quality: ListQuality,
  messages: Count,
) -> Reply {
  proved require now + 1 == @clock

  claim @clock == old @clock and @midnights == old @midnights
  claim result.delivered + result.bounced + result.deferred == messages
  claim @answers == old @answers + [Answer { minute: now, address, kind, quality, reply: result }]

  // It takes all that the hour's two limits leave room for, and no more.
  spec own_room = (old @provider).limit_at((old @standings)[address].score)
    - taken_from(old @answers, address, now / 60)
  spec shared_room = (old @provider).warm_hourly_limit - taken_in_hour(old @answers, now / 60)
  claim result.delivered + result.bounced == max(min(messages, min(own_room, shared_room)), 0)

  // Deliveries and bounces count at once, and complaints don't.
  claim @standings.size == old @standings.size
  claim every at in 0..@standings.size {
    spec points = if at == address {
      result.delivered - result.bounced * @provider.bounce_cost
    } else {
      0
    }

    @standings[at].score == min(max((old @standings)[at].score + points, 0), @provider.full_trust)
  }

  // A clean list never pays for what another campaign left over.
  claim if quality.bounce_rate == 0 { result.bounced == 0 }
  claim if quality.complaint_rate == 0 {
    @complaints_drawn(address) == (old self).complaints_drawn(address)
  }

  spec before = self
  taken = min(messages, @room(address))
  @taken_this_hour += taken
  @standings[address].taken_this_hour += taken

  bounced = @standings[address].bounce_totals[Int(kind)].add(taken, quality.bounce_rate)
  delivered = taken - bounced
  count = @standings[address].complaint_totals[Int(kind)].add(delivered, quality.complaint_rate)
  if count > 0 {
    @pending.push_back(Complaints { due_at: now + @provider.complaint_delay, address, count })
  }

  reply = Reply { delivered, bounced, deferred: messages - taken }
  @answers = proof_only(@answers + [Answer { minute: now, address, kind, quality, reply }])
  @standings[address].adjust_score(
    delivered - bounced * @provider.bounce_cost,
    @provider.full_trust,
  )

  prove bounce_total(@answers, address, kind)
    == bounce_total(before.answers, address, kind) + taken * quality.bounce_rate
  prove bounce_total(@answers, address, kind) / whole
    == bounce_total(before.answers, address, kind) / whole + bounced
  prove every end: Int {
    if end > now { given_before(@answers, end) == @answers }
  }

  prove every end: Int {
    if end <= now {
      given_before(@answers, end) == given_before(before.answers, end)
    }
  }

  prove every at in 0..@standings.size {
    @standings[at].complaints + arriving_in_all(@pending.items(), at)
      == complaints_due(@answers, at)
  }

  prove every at in 0..@standings.size {
    every end: Size {
      if end > now + @provider.complaint_delay {
        arriving_before(@pending.items(), at, end) == arriving_in_all(@pending.items(), at)
      }
    }
  }

  prove every at in 0..@standings.size {
    every end: Size {
      if end <= now + @provider.complaint_delay {
        arriving_before(@pending.items(), at, end)
          == arriving_before(before.pending.items(), at, end)
      }
    }
  }

  reply
}

// A score that fell during the hour can leave an address over its limit, and then it has no room.
fn Receiver.room(self, address: Size) -> Size {
  for_address = @hourly_limit(address) - @standings[address].taken_this_hour
  for_sender = @provider.warm_hourly_limit - @taken_this_hour
  max(min(for_address, for_sender), 0)
}

fn Standing.adjust_score(edit self, points: Int, full_trust: Positive) {
  @score = (@score + points).clamp(0, full_trust)
}

// Adds the rate that many times, and returns how many whole numbers that reaches.
fn RunningTotal.add(edit self, times: Count, rate: Fraction) -> Count {
  total = @remainder + times * rate
  @remainder = total % whole
  total / whole
}

// The complaints that are on their way to a provider, and what they cost when they come in.

part of receiver

type Complaints { due_at: Size, address: Size, count: Count }

spec fn are_soonest_first(pending: [Complaints]) -> Bool {
  every later in 0..pending.size {
    every earlier in 0..later { pending[earlier].due_at <= pending[later].due_at }
  }
}

spec fn arriving_before(pending: [Complaints], address: Int, end: Int) -> Int {
  pending.sum(each => if each.address == address and each.due_at < end { each.count } else { 0 })
}

spec fn arriving_in_all(pending: [Complaints], address: Int) -> Int {
  pending.sum(each => if each.address == address { each.count } else { 0 })
}

spec fn complaints_in(standings: [Standing]) -> Int { standings.sum(each => each.complaints) }

// An address's score once it has paid for the complaints that came in between `before` and `after`.
spec fn after_costs(provider: Provider, before: [Standing], after: [Standing], at: Int) -> Int {
  own = after[at].complaints - before[at].complaints
  others = complaints_in(after) - complaints_in(before) - own
  max(before[at].score - own * provider.complaint_cost - others * provider.shared_complaint_cost, 0)
}

// Complaints change nothing in a standing but its score and their own count.
spec fn Standing.is_otherwise(self, other: Standing) -> Bool {
  self == Standing { ..other, score: @score, complaints: @complaints }
}

// Moves the complaints that are due by `now` from `pending` to the standings.
fn count_complaints(
  provider: Provider,
  now: Minute,
  edit pending: Deque<Complaints>,
  edit standings: List<Standing>,
) {
  proved require are_soonest_first(pending.items())
  proved require every standing in standings { standing.score <= provider.full_trust }

  claim standings.size == old standings.size
  claim every standing in standings { standing.score <= provider.full_trust }
  claim are_soonest_first(pending.items())
  claim every each in pending.items() { each.due_at > now and (old pending).items().has(each) }

  // No complaint is lost or counted twice.
  claim every at in 0..standings.size {
    every end: Size {
      if end > now {
        standings[at].complaints + arriving_before(pending.items(), at, end)
          == (old standings)[at].complaints + arriving_before((old pending).items(), at, end)
      }
    }
  }

  claim every at in 0..standings.size {
    standings[at].complaints + arriving_in_all(pending.items(), at)
      == (old standings)[at].complaints + arriving_in_all((old pending).items(), at)
  }

  claim every at in 0..standings.size { standings[at].is_otherwise((old standings)[at]) }

  claim every at in 0..standings.size {
    standings[at].score == after_costs(provider, old standings, standings, at)
  }

  first = pending.first() else return
  if first.due_at > now { return }

  // A complaint costs every address something, so the minute's complaints are charged together.
  var counts = List<Size>.filled(standings.size, 0)
  while pending.first() is some(complaints) and complaints.due_at <= now {
    invariant every at in 0..standings.size {
      counts[at] + arriving_in_all(pending.items(), at)
        == arriving_in_all((old pending).items(), at)
    }

    invariant every at in 0..standings.size {
      every end: Size {
        if end > now {
          counts[at] + arriving_before(pending.items(), at, end)
            == arriving_before((old pending).items(), at, end)
        }
      }
    }

    pending.pop_front()
    counts[complaints.address] += complaints.count
  }

  charge(provider, counts, edit standings)
}

// `counts` has how many complaints have just come in about each address.
fn charge(provider: Provider, counts: [Size], edit standings: List<Standing>) {
  proved require counts.size == standings.size
  proved require every standing in standings { standing.score <= provider.full_trust }

  claim standings.size == old standings.size
  claim complaints_in(standings) == complaints_in(old standings) + counts.sum()
  claim every at in 0..standings.size {
    standings[at].is_otherwise((old standings)[at])
      and standings[at].complaints == (old standings)[at].complaints + counts[at]
      and standings[at].score <= provider.full_trust
  }

  claim every at in 0..standings.size {
    standings[at].score == after_costs(provider, old standings, standings, at)
  }

  total = counts.sum()
  for address, edit standing in standings {
    own = counts[address]
    standing.complaints += own
    cost = own * provider.complaint_cost + (total - own) * provider.shared_complaint_cost
    standing.adjust_score(-cost, provider.full_trust)
  }
}

// The share of each score that a provider forgets at midnight. A fraction of a point is carried to
// the next midnight, in a standing's `fade_total`.

part of receiver

// The sum of each midnight's score times the daily fade, in millionths.
spec fn sum_of_fades(midnights: [List<Standing>], address: Int, daily_fade: Int) -> Int {
  midnights.sum(standings => (standings.get(address)?.score else 0) * daily_fade)
}

// What fading is to have cost an address, over the whole run so far.
spec fn Receiver.lost_to_fading(self, address: Int) -> Int {
  sum_of_fades(@midnights, address, @provider.daily_fade) / whole
}

// Each standing carries just what was rounded off its losses.
spec fn carry_fractions(
  standings: [Standing],
  midnights: [List<Standing>],
  daily_fade: Int,
) -> Bool {
  every at in 0..standings.size {
    standings[at].fade_total.remainder == sum_of_fades(midnights, at, daily_fade) % whole
  }
}

// Fading never adds to a score, overdraws it, or takes a whole point more than that day's share.
spec fn Receiver.has_faded_fairly_since(self, earlier: Receiver) -> Bool {
  every at, standing in earlier.standings {
    lost = @lost_to_fading(at) - earlier.lost_to_fading(at)
    0 <= lost <= standing.score and lost * whole < standing.score * @provider.daily_fade + whole
  }
}

// Call this at each midnight.
fn fade_scores(
  daily_fade: Fraction,
  edit midnights: ProofOnly<List<List<Standing>>>,
  edit standings: List<Standing>,
) {
  proved require carry_fractions(standings, midnights, daily_fade)

  claim midnights == old midnights + [old standings] and standings.size == old standings.size
  claim carry_fractions(standings, midnights, daily_fade)
  claim every at in 0..standings.size {
    (old standings)[at].score - standings[at].score
      == sum_of_fades(midnights, at, daily_fade) / whole
        - sum_of_fades(old midnights, at, daily_fade) / whole
  }

  claim every at, standing in standings {
    standing
      == Standing { ..(old standings)[at], score: standing.score, fade_total: standing.fade_total }
  }

  midnights = proof_only(midnights + [standings])
  for edit standing in standings { standing.fade(daily_fade) }
}

fn Standing.fade(edit self, share: Fraction) {
  claim @score <= old @score
  claim self == Standing { ..old self, score: @score, fade_total: @fade_total }
  claim (old @score - @score) * whole + @fade_total.remainder
    == old @fade_total.remainder + old @score * share

  @score -= @fade_total.add(@score, share)
}

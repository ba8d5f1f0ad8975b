import ../units { Count, by_kind }
import ./address { Address }
import ./lane { Lane }
import ./mailing { Mailing }
import ./pacer { Pacing }

// Makes an outbox that sends 10 messages a minute. Each piece of mail is a kind, a minute and a
// count.
fn outbox_with(mail: [(Kind, Minute, Count)], daily_newsletters: List<Count> = []) -> Outbox {
  pacing = Pacing {
    starting_pace: 10,
    max_pace: 10,
    pace_step: 0,
    first_backoff: 5,
    max_backoff: 5,
  }

  lanes = by_kind(kind => {
    mailings = mail
      .filter(piece => piece.0 == kind)
      .map(((_, start, messages)) => Mailing { campaign: 0, start, minutes: 1, messages })

    Lane.new(mailings, lifetime: 10_000)
  })

  Outbox.new(Address { name: "", pacing, daily_newsletters }, "", lanes)
}

// Plays a minute in which everything is delivered. Returns each offer's address, kind and size.
fn Sender.send_all(edit self, now: Minute) -> List<(Int, Kind, Int)> {
  var offers = List<(Int, Kind, Int)>()
  @start_minute(now)
  while @next_offer() is some(offer) {
    offers.push((offer.address, offer.kind, offer.batch.messages))
    @hear(offer, now, Reply { delivered: offer.batch.messages, bounced: 0, deferred: 0 })
  }

  offers
}

// Plays each minute from `from` up to `end`, and expects nothing to be offered.
fn Sender.expect_silence(edit self, from: Minute, end: Minute) {
  for now in from..end { expect @send_all(now) == [] }
}

test "urgent mail goes ahead of older newsletters, and they share the pace" {
  var sender =
    Sender([outbox_with([(:newsletter, 0, 99), (:receipt, 1, 3), (:password_reset, 1, 2)])])

  expect sender.send_all(0) == [(0, :newsletter, 10)]
  expect sender.send_all(1) == [(0, :password_reset, 2), (0, :receipt, 3), (0, :newsletter, 5)]
}

test "urgent mail goes ahead of another address's newsletters" {
  var sender = Sender([outbox_with([(:newsletter, 0, 4)]), outbox_with([(:receipt, 0, 3)])])

  expect sender.send_all(0) == [(1, :receipt, 3), (0, :newsletter, 4)]
}

test "within a kind, the oldest mail goes first" {
  var sender = Sender([outbox_with([(:receipt, 1, 4)]), outbox_with([(:receipt, 0, 13)])])

  expect sender.send_all(0) == [(1, :receipt, 10)]
  expect sender.send_all(1) == [(1, :receipt, 3), (0, :receipt, 4)]
}

test "a deferral silences its own address and no other" {
  var sender = Sender([outbox_with([(:receipt, 0, 3)]), outbox_with([(:newsletter, 1, 4)])])

  sender.start_minute(0)
  offer = sender.next_offer() else panic("the receipts are ready")
  sender.hear(offer, 0, Reply { delivered: 1, bounced: 0, deferred: 2 })
  expect sender.send_all(1) == [(1, :newsletter, 4)]
  sender.expect_silence(2, 5)
  expect sender.send_all(5) == [(0, :receipt, 2)]
}

test "the warm-up limits each day's newsletters, and not urgent mail" {
  var sender =
    Sender([outbox_with([(:newsletter, 0, 99), (:receipt, 1439, 9)], daily_newsletters: [2, 6])])

  expect sender.send_all(0) == [(0, :newsletter, 2)]
  sender.expect_silence(1, 1439)
  expect sender.send_all(1439) == [(0, :receipt, 9)]
  expect sender.send_all(1440) == [(0, :newsletter, 6)]
  sender.expect_silence(1441, 2880)
  expect sender.send_all(2880) == [(0, :newsletter, 6)]
}

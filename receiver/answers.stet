// The answers that a provider has given, for the claims on its replies and its hourly limits. None
// of this runs.

import ../provider { ListQuality }
import ../sender/history { Heard }
import ../units { Kind, Minute, Reply }

// A provider's reply to a batch, with when it was given and whose mail that was.
pub data Answer { minute: Minute, address: Size, kind: Kind, quality: ListQuality, reply: Reply }

pub spec fn Answer.is_for(self, address: Int, kind: Kind) -> Bool {
  @address == address and @kind == kind
}

pub spec fn given_before(answers: [Answer], end: Int) -> [Answer] {
  answers.filter(each => each.minute < end)
}

// The sender's side of the answers to one address.
pub spec fn replies_to(answers: [Answer], address: Int) -> [Heard] {
  latest = answers.last() else return []
  earlier = replies_to(answers[..answers.size - 1], address)
  if latest.address != address { return earlier }
  earlier + [Heard { minute: latest.minute, kind: latest.kind, reply: latest.reply }]
}

// The messages that were taken in one clock hour, from all the addresses together.
pub spec fn taken_in_hour(answers: [Answer], hour: Int) -> Int {
  answers.sum(each => if each.minute / 60 == hour {
    each.reply.delivered + each.reply.bounced
  } else {
    0
  })
}

// Those from one address.
pub spec fn taken_from(answers: [Answer], address: Int, hour: Int) -> Int {
  answers.sum(each => if each.address == address and each.minute / 60 == hour {
    each.reply.delivered + each.reply.bounced
  } else {
    0
  })
}

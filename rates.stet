// What the rates of a provider's mail add up to, for the claims on bounces and complaints. None of
// this runs.

import ./provider { ListQuality }
import ./sender/history { Heard }
import ./units { Kind, Minute, Reply, whole }

// A provider's reply to a batch, with when it was given and whose mail that was.
pub data Answer { minute: Minute, address: Size, kind: Kind, quality: ListQuality, reply: Reply }

spec fn Answer.is_for(self, address: Int, kind: Kind) -> Bool {
  @address == address and @kind == kind
}

pub spec fn given_before(answers: [Answer], end: Int) -> [Answer] {
  answers.filter(each => each.minute < end)
}

// The sender's side of the answers to one address.
pub spec fn replies_to(answers: [Answer], address: Int) -> [Heard] {
  latest = answers.last() else return []
  earlier = replies_to(answers[..answers.size - 1], address)
  if latest.address != address { return earlier }
  earlier + [Heard { minute: latest.minute, kind: latest.kind, reply: latest.reply }]
}

pub spec fn bounces_in(answers: [Answer], address: Int, kind: Kind) -> Int {
  answers.sum(each => if each.is_for(address, kind) { each.reply.bounced } else { 0 })
}

// The sum of the bounce rates of the messages that were taken, in millionths.
pub spec fn bounce_total(answers: [Answer], address: Int, kind: Kind) -> Int {
  answers.sum(each => if each.is_for(address, kind) {
    (each.reply.delivered + each.reply.bounced) * each.quality.bounce_rate
  } else {
    0
  })
}

// The sum of the complaint rates of the messages that were delivered, in millionths.
pub spec fn complaint_total(answers: [Answer], address: Int, kind: Kind) -> Int {
  answers.sum(each => if each.is_for(address, kind) {
    each.reply.delivered * each.quality.complaint_rate
  } else {
    0
  })
}

// Each kind's total is rounded down by itself.
pub spec fn complaints_due(answers: [Answer], address: Int) -> Int {
  complaint_total(answers, address, :password_reset) / whole
    + complaint_total(answers, address, :receipt) / whole
    + complaint_total(answers, address, :newsletter) / whole
}

// The messages that were taken in one clock hour, from all the addresses together.
pub spec fn taken_in_hour(answers: [Answer], hour: Int) -> Int {
  answers.sum(each => if each.minute / 60 == hour {
    each.reply.delivered + each.reply.bounced
  } else {
    0
  })
}

// Those from one address.
pub spec fn taken_from(answers: [Answer], address: Int, hour: Int) -> Int {
  answers.sum(each => if each.address == address and each.minute / 60 == hour {
    each.reply.delivered + each.reply.bounced
  } else {
    0
  })
}

// What the rates of a provider's mail add up to, for the claims on bounces and complaints. None of
// this runs.

import ../units { Kind, whole }
import ./answers { Answer }

pub spec fn bounces_in(answers: [Answer], address: Int, kind: Kind) -> Int {
  answers.sum(each => if each.is_for(address, kind) { each.reply.bounced } else { 0 })
}

// The sum of the bounce rates of the messages that were taken, in millionths.
pub spec fn bounce_total(answers: [Answer], address: Int, kind: Kind) -> Int {
  answers.sum(each => if each.is_for(address, kind) {
    (each.reply.delivered + each.reply.bounced) * each.quality.bounce_rate
  } else {
    0
  })
}

// The sum of the complaint rates of the messages that were delivered, in millionths.
pub spec fn complaint_total(answers: [Answer], address: Int, kind: Kind) -> Int {
  answers.sum(each => if each.is_for(address, kind) {
    each.reply.delivered * each.quality.complaint_rate
  } else {
    0
  })
}

// Each kind's total is rounded down by itself.
pub spec fn complaints_due(answers: [Answer], address: Int) -> Int {
  complaint_total(answers, address, :password_reset) / whole
    + complaint_total(answers, address, :receipt) / whole
    + complaint_total(answers, address, :newsletter) / whole
}

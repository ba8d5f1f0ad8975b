// Samples one route as it's played. It sees the provider's hidden score, but only for the report.

import ./blame { LinkPair }
import ./link { Link }
import ./receiver/answers { given_before, replies_to }
import ./receiver/rates { complaints_due }
import ./sender/history { stance_after }
import ./sender/queue { Tally }
import ./units { Kind, Minute, by_kind }

// A route when `minute` minutes have been played. Its counts are since the plan began.
pub data Sample {
  minute: Minute,
  // The provider's score for the address as a share of full trust, from 0 to 1.
  reputation: F64,
  hourly_limit: Size,
  complaints: Size,
  // The messages a minute that the address allows itself.
  pace: Size,
  // The batches that were deferred, wholly or partly.
  deferrals: Size,
  // For each kind, in Kind's order.
  queues: [QueueSample; 3],
}

// Its pace and its complaints are what the provider's answers so far make them.
spec fn Sample.shows(self, link: Link, address: Int) -> Bool {
  opaque
  answers = link.receiver.answers
  address < link.sender.outboxes.size
    and 0 <= address
    and @pace
      == stance_after(link.sender.outboxes[address].pacer.pacing, replies_to(answers, address)).pace
    and @complaints == complaints_due(
      given_before(answers, @minute - link.receiver.provider.complaint_delay),
      address,
    )
}

pub data QueueSample {
  tally: Tally,
  // How many minutes the oldest message has waited, or 0 if the queue is empty.
  oldest_age: Size,
  // The highest that `oldest_age` has been since the previous sample.
  peak_age: Size,
}

pub type Timeline {
  address: Size,
  peak_ages: [Size; 3] = [0; 3],
  pub readonly samples: List<Sample> = [],
}

// Each sample shows this address in the run with newsletters, at the sample's own minute.
pub spec fn Timeline.shows(self, history: [LinkPair], address: Int) -> Bool {
  @address == address and every sample in @samples {
    1 <= sample.minute <= history.size and sample.shows(history[sample.minute - 1].actual, address)
  }
}

pub fn Timeline.new(address: Size) -> Timeline { Timeline { address } }

// Call this at the end of every minute, so that no spike is missed between two samples.
pub fn Timeline.watch(edit self, now: Minute, link: Link) {
  for kind in Kind.all {
    age = link.sender.outboxes[@address].queue(kind).age_after(now)
    @peak_ages[Int(kind)] = max(@peak_ages[Int(kind)], age)
  }
}

pub fn Timeline.take_sample(edit self, now: Minute, link: Link) {
  proved require link.receiver.clock == now + 1

  claim @address == old @address and @samples.size == old @samples.size + 1
  claim identical(@samples[..old @samples.size], old @samples)
  claim @samples.last() is some(sample)
    and sample.minute == now + 1
    and sample.shows(link, @address)

  outbox = link.sender.outboxes[@address]
  queues = by_kind(kind => {
    queue = outbox.queue(kind)
    QueueSample {
      tally: queue.tally,
      oldest_age: queue.age_after(now),
      peak_age: @peak_ages[Int(kind)],
    }
  })

  @peak_ages = [0; 3]
  @samples.push(Sample {
    minute: now + 1,
    reputation: link.receiver.reputation(@address),
    hourly_limit: link.receiver.hourly_limit(@address),
    complaints: link.receiver.complaints(@address),
    pace: outbox.pacer.pace,
    deferrals: outbox.deferrals,
    queues,
  })
}

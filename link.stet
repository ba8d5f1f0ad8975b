// The sender and one provider, minute by minute. This is the only place where the two meet.

import arrays
import ./plan { Campaign, Plan }
import ./provider { Provider, Receiver }
import ./sender/outbox { Address, Lane, Outbox }
import ./sender/schedule { Mailing }
import ./sender/sender { Sender }
import ./units { Kind, Minute }

pub type Link { pub readonly sender: Sender, pub readonly receiver: Receiver }

// The plan has to have passed its check.
pub fn Link.new(plan: Plan, provider: Provider) -> Link {
  addresses = plan.addresses.map(address => address.name)
  qualities = plan.campaigns.map(campaign => campaign.quality)

  Link {
    sender: Sender {
      outboxes: plan.addresses.map(address => outbox_for(plan, address, provider.name)),
    },
    receiver: Receiver.new(provider, addresses, qualities),
  }
}

fn outbox_for(plan: Plan, address: Address, provider: Str) -> Outbox {
  lanes = arrays.map(Kind.all, kind => {
    Lane.new(mailings_for(plan.campaigns, address.name, provider, kind), plan.lifetimes[Int(kind)])
  })

  Outbox.new(address, lanes)
}

fn mailings_for(campaigns: [Campaign], address: Str, provider: Str, kind: Kind) -> List<Mailing> {
  var mailings = List<Mailing>()
  for at, campaign in campaigns {
    if campaign.address != address or campaign.kind != kind { continue }

    for recipients in campaign.recipients {
      if recipients.provider != provider { continue }
      mailings.push(Mailing {
        campaign: at,
        start: campaign.start,
        minutes: campaign.minutes,
        messages: recipients.messages,
      })
    }
  }

  mailings
}

// Call this for each minute in turn, from 0.
pub fn Link.play_minute(edit self, now: Minute) {
  // The provider gets only what the sender has just chosen, so it gets urgent mail first.
  claim before Receiver.receive(_, _, address, campaign, messages) {
    last Sender.next_offer returned some(offer)
      and offer.address == address
      and offer.batch.campaign == campaign
      and offer.batch.messages == messages
  }

  // The sender hears the provider's reply, as it was given.
  claim before Sender.hear(_, _, _, reply) {
    last Receiver.receive returned answer and answer == reply
  }

  // The sender's pacing stays as it was until it hears something.
  claim if Sender.hear never called { @sender.is_paced_as(old @sender) }

  // No minute ends with urgent mail that's ready and hasn't been offered.
  claim not @sender.has_ready(:password_reset, now) and not @sender.has_ready(:receipt, now)

  // No message is lost or counted twice.
  claim @sender.has_mailings_of(old @sender) and @sender.is_counted_by(now + 1)

  @receiver.start_minute(now)
  @sender.start_minute(now)

  while @sender.next_offer(now) is some(offer) {
    reply = @receiver.receive(now, offer.address, offer.batch.campaign, offer.batch.messages)
    @sender.hear(offer, now, reply)
  }
}

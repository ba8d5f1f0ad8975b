// Sorts a plan's mail out by queue, once, so that no route has to read another's campaigns.

import ./counting { due_to, messages_on, planned_before }
import ./plan { Campaign, Plan }
import ./sender/schedule { Mailing, all_end_by, due_before, total_of }
import ./units { Kind }

pub type Routing { pub readonly plan: read Plan, by_queue: Map<QueueName, List<Mailing>> }

type QueueName { provider: Text, address: Text, kind: Kind }

pub fn Routing.new(plan: Plan) -> Routing {
  var by_queue = Map<QueueName, List<Mailing>>()
  for at, campaign in plan.campaigns {
    for recipients in campaign.recipients {
      name = QueueName {
        provider: recipients.provider,
        address: campaign.address,
        kind: campaign.kind,
      }

      by_queue.get_or_insert(name, []).push(Mailing {
        campaign: at,
        start: campaign.start,
        minutes: campaign.minutes,
        messages: recipients.messages,
        cutoff: campaign.cutoff,
      })
    }
  }

  Routing { plan, by_queue }
}

// Returns the mail for one queue, in the plan's order.
pub fn Routing.mailings(self, provider: Str, address: Str, kind: Kind) -> [Mailing] {
  claim are_planned(result, @plan, provider, address, kind)

  @by_queue.get(QueueName { provider, address, kind }) else []
}

pub spec fn are_planned(
  mailings: [Mailing],
  plan: Plan,
  provider: Str,
  address: Str,
  kind: Kind,
) -> Bool {
  total_of(mailings) == messages_on(plan.campaigns, provider, address, kind)
    and if plan.has_time_for_all() { all_end_by(mailings, plan.minutes) }
    and have_cutoffs_of(mailings, plan.campaigns, kind)
    and every end: Int {
      due_before(mailings, end) == planned_before(plan.campaigns, provider, address, kind, end)
    }
}

// Each mailing is of a campaign of this kind, and has that campaign's cutoff.
spec fn have_cutoffs_of(mailings: [Mailing], campaigns: [Campaign], kind: Kind) -> Bool {
  every mailing in mailings {
    mailing.campaign < campaigns.size
      and campaigns[mailing.campaign].kind == kind
      and campaigns[mailing.campaign].cutoff == mailing.cutoff
  }
}

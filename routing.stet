// Sorts a plan's mail out by queue, once, so that no route has to read another's campaigns.

import ./counting { due_to, planned_before }
import ./plan { Campaign, Plan, Recipients }
import ./sender/mailing { Mailing, due_before }
import ./units { Kind }

pub type Routing { pub readonly plan: read Plan, by_queue: Map<QueueName, List<Mailing>> }
  claim every name: QueueName {
    are_planned(mailings_in(@by_queue, name), @plan, name.provider, name.address, name.kind)
  }

type QueueName { provider: Text, address: Text, kind: Kind }

spec fn mailings_in(by_queue: Map<QueueName, List<Mailing>>, name: QueueName) -> [Mailing] {
  by_queue.get(name) else []
}

pub fn Routing.new(plan: Plan) -> Routing {
  claim identical(result.plan, plan)

  var by_queue = Map<QueueName, List<Mailing>>()
  for at in 0..plan.campaigns.size {
    invariant every name: QueueName, end: Int {
      due_before(mailings_in(by_queue, name), end)
        == planned_before(plan.campaigns[..at], name.provider, name.address, name.kind, end)
    }

    add_campaign(edit by_queue, plan, at)
  }

  Routing { plan, by_queue }
}

// Gives the campaign at this position a mailing for each provider that it lists.
fn add_campaign(edit by_queue: Map<QueueName, List<Mailing>>, plan: Plan, at: Size) {
  proved require at < plan.campaigns.size
  proved require every name: QueueName {
    have_cutoffs_of(mailings_in(by_queue, name), plan.campaigns, name.kind)
  }

  claim every name: QueueName {
    have_cutoffs_of(mailings_in(by_queue, name), plan.campaigns, name.kind)
  }

  claim every name: QueueName, end: Int {
    due_before(mailings_in(by_queue, name), end)
      == due_before(mailings_in(old by_queue, name), end)
        + planned_before([plan.campaigns[at]], name.provider, name.address, name.kind, end)
  }

  campaign = plan.campaigns[at]
  Campaign { address, kind, start, minutes, cutoff, .. } = campaign
  for n, Recipients { provider, messages } in campaign.recipients {
    invariant every name: QueueName {
      have_cutoffs_of(mailings_in(by_queue, name), plan.campaigns, name.kind)
    }

    invariant every name: QueueName, end: Int {
      due_before(mailings_in(by_queue, name), end)
        == due_before(mailings_in(old by_queue, name), end)
          + if name.address == address and name.kind == kind {
            due_to(campaign, campaign.recipients[..n], name.provider, end)
          } else {
            0
          }
    }

    mailing = Mailing { campaign: at, start, minutes, messages, cutoff }
    by_queue.get_or_insert(QueueName { provider, address, kind }, []).push(mailing)
  }
}

// Returns the mail for one queue, in the plan's order.
pub fn Routing.mailings(self, provider: Str, address: Str, kind: Kind) -> [Mailing] {
  claim are_planned(result, @plan, provider, address, kind)

  @by_queue.get(QueueName { provider, address, kind }) else []
}

pub spec fn are_planned(
  mailings: [Mailing],
  plan: Plan,
  provider: Str,
  address: Str,
  kind: Kind,
) -> Bool {
  have_cutoffs_of(mailings, plan.campaigns, kind) and every end: Int {
    due_before(mailings, end) == planned_before(plan.campaigns, provider, address, kind, end)
  }
}

// Each mailing is of a campaign of this kind, and has that campaign's cutoff.
spec fn have_cutoffs_of(mailings: [Mailing], campaigns: [Campaign], kind: Kind) -> Bool {
  every mailing in mailings {
    mailing.campaign < campaigns.size
      and campaigns[mailing.campaign].kind == kind
      and campaigns[mailing.campaign].cutoff == mailing.cutoff
  }
}

// How many messages a plan has, for the claims that the report counts them all. None of this runs.

import ./plan { Campaign, Plan, Recipients }
import ./provider { Provider }
import ./run { Run }
import ./sender/address { Address }
import ./sender/mailing { left_of_spread }
import ./sender/outbox { Outbox }
import ./units { Kind, is_cut_off_before }

// The messages of one kind in the whole plan.
pub spec fn messages_of(campaigns: [Campaign], kind: Kind) -> Int {
  campaigns.sum(campaign => if campaign.kind == kind {
    messages_in(campaign.recipients)
  } else {
    0
  })
}

// Those that go to one provider.
spec fn messages_for(campaigns: [Campaign], provider: Str, kind: Kind) -> Int {
  campaigns.sum(campaign => if campaign.kind == kind {
    messages_to(campaign.recipients, provider)
  } else {
    0
  })
}

// Those that go to one provider from one address.
pub spec fn messages_on(campaigns: [Campaign], provider: Str, address: Str, kind: Kind) -> Int {
  campaigns.sum(campaign => {
    if campaign.address == address and campaign.kind == kind {
      messages_to(campaign.recipients, provider)
    } else {
      0
    }
  })
}

// Those of them that are due to be queued before this minute. What's left of a campaign falls due
// at its cutoff, when it expires.
pub spec fn planned_before(
  campaigns: [Campaign],
  provider: Str,
  address: Str,
  kind: Kind,
  end: Int,
) -> Int {
  campaigns.sum(campaign => {
    if campaign.address == address and campaign.kind == kind {
      due_to(campaign, campaign.recipients, provider, end)
    } else {
      0
    }
  })
}

pub spec fn due_to(campaign: Campaign, recipients: [Recipients], provider: Str, end: Int) -> Int {
  recipients.sum(each => if each.provider == provider {
    each.messages
      - if is_cut_off_before(campaign.cutoff, end) {
        0
      } else {
        left_of_spread(each.messages, campaign.minutes, end - campaign.start)
      }
  } else {
    0
  })
}

spec fn messages_in(recipients: [Recipients]) -> Int { recipients.sum(each => each.messages) }

spec fn messages_to(recipients: [Recipients], provider: Str) -> Int {
  recipients.sum(each => if each.provider == provider { each.messages } else { 0 })
}

// The messages of one kind that these outboxes have counted.
pub spec fn counted_in(outboxes: [Outbox], kind: Kind) -> Int {
  outboxes.sum(outbox => outbox.lanes[Int(kind)].queue.tally.total())
}

spec fn have_one_address(campaigns: [Campaign], addresses: [Address]) -> Bool {
  every campaign in campaigns {
    addresses.count(address => address.name == campaign.address) == 1
  }
}

spec fn have_one_provider(recipients: [Recipients], providers: [Provider]) -> Bool {
  every each in recipients {
    providers.count(provider => provider.name == each.provider) == 1
  }
}

// Every message has exactly one route, and is queued before the plan ends.
pub spec fn is_countable(plan: Plan) -> Bool {
  plan.has_time_for_all()
    and have_one_address(plan.campaigns, plan.addresses)
    and every campaign in plan.campaigns { have_one_provider(campaign.recipients, plan.providers) }
}

// A lane has counted just what was due, and by the end of the plan that's all of its mail.
pub proof fn all_is_counted(run: Run, plan: Plan, provider: Provider) {
  require run.actual.has_played(plan, provider, plan.minutes)

  claim if plan.has_time_for_all() { run.counts_all(plan, provider.name) }

  if not plan.has_time_for_all() { return }

  prove every at in 0..plan.addresses.size {
    every kind: Kind {
      planned_before(plan.campaigns, provider.name, plan.addresses[at].name, kind, plan.minutes)
        == messages_on(plan.campaigns, provider.name, plan.addresses[at].name, kind)
    }
  } by {
    all_falls_due(plan.campaigns, provider.name, plan.addresses[at].name, kind, plan.minutes)
  }
}

proof fn all_falls_due(campaigns: [Campaign], provider: Str, address: Str, kind: Kind, end: Int) {
  require every campaign in campaigns { campaign.start + campaign.minutes <= end }

  claim planned_before(campaigns, provider, address, kind, end)
    == messages_on(campaigns, provider, address, kind)
}

// If each route's messages are counted, so are the whole plan's. The lemmas below lead up to this.
pub proof fn runs_add_up(plan: Plan, runs: [Run], kind: Kind) {
  require is_countable(plan) and runs.size == plan.providers.size
  require every at in 0..runs.size { runs[at].counts_all(plan, plan.providers[at].name) }

  claim counted_in(runs.flat_map(run => run.actual.sender.outboxes), kind)
    == messages_of(plan.campaigns, kind)

  prove every at in 0..runs.size {
    counted_in(runs[at].actual.sender.outboxes, kind)
      == messages_for(plan.campaigns, plan.providers[at].name, kind)
  } by {
    addresses_add_up(plan.campaigns, plan.addresses, plan.providers[at].name, kind)
  }

  outboxes_add_up(plan, plan.providers, runs, kind)
  providers_add_up(plan.campaigns, plan.providers, kind)
}

proof fn outboxes_add_up(plan: Plan, providers: [Provider], runs: [Run], kind: Kind) {
  require runs.size == providers.size
  require every at in 0..runs.size {
    counted_in(runs[at].actual.sender.outboxes, kind)
      == messages_for(plan.campaigns, providers[at].name, kind)
  }

  claim counted_in(runs.flat_map(run => run.actual.sender.outboxes), kind)
    == providers.sum(provider => messages_for(plan.campaigns, provider.name, kind))

  if runs.size > 0 {
    outboxes_add_up(plan, providers[..runs.size - 1], runs[..runs.size - 1], kind)
  }
}

proof fn addresses_add_up(campaigns: [Campaign], addresses: [Address], provider: Str, kind: Kind) {
  require have_one_address(campaigns, addresses)

  claim addresses.sum(address => messages_on(campaigns, provider, address.name, kind))
    == messages_for(campaigns, provider, kind)

  if campaigns.size > 0 {
    addresses_add_up(campaigns[..campaigns.size - 1], addresses, provider, kind)
    last_by_address(campaigns, addresses, provider, kind)
  }
}

// The last campaign is counted once for each address that has its name.
proof fn last_by_address(campaigns: [Campaign], addresses: [Address], provider: Str, kind: Kind) {
  require campaigns.size > 0

  spec last = campaigns[campaigns.size - 1]
  spec earlier = campaigns[..campaigns.size - 1]
  claim addresses.sum(address => messages_on(campaigns, provider, address.name, kind))
    == addresses.sum(address => messages_on(earlier, provider, address.name, kind))
      + if last.kind == kind {
        addresses.count(address => address.name == last.address)
          * messages_to(last.recipients, provider)
      } else {
        0
      }

  if addresses.size > 0 {
    last_by_address(campaigns, addresses[..addresses.size - 1], provider, kind)
  }
}

proof fn providers_add_up(campaigns: [Campaign], providers: [Provider], kind: Kind) {
  require every campaign in campaigns { have_one_provider(campaign.recipients, providers) }

  claim providers.sum(provider => messages_for(campaigns, provider.name, kind))
    == messages_of(campaigns, kind)

  prove every campaign in campaigns {
    providers.sum(provider => messages_to(campaign.recipients, provider.name))
      == messages_in(campaign.recipients)
  } by {
    recipients_add_up(campaign.recipients, providers)
  }

  sum_by_rows_or_columns(
    providers,
    campaigns,
    (provider, campaign) => if campaign.kind == kind {
      messages_to(campaign.recipients, provider.name)
    } else {
      0
    },
    provider => messages_for(campaigns, provider.name, kind),
    campaign => if campaign.kind == kind { messages_in(campaign.recipients) } else { 0 },
  )
}

proof fn recipients_add_up(recipients: [Recipients], providers: [Provider]) {
  require have_one_provider(recipients, providers)

  claim providers.sum(provider => messages_to(recipients, provider.name)) == messages_in(recipients)

  prove every each in recipients {
    providers.sum(provider => if each.provider == provider.name { each.messages } else { 0 })
      == each.messages
  }

  sum_by_rows_or_columns(
    providers,
    recipients,
    (provider, each) => if each.provider == provider.name { each.messages } else { 0 },
    provider => messages_to(recipients, provider.name),
    each => each.messages,
  )
}

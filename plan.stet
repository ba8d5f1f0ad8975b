// What the planner supplies, and the checks on it.

import ./counting { is_countable }
import ./provider { ListQuality, Provider }
import ./sender/address { Address }
import ./sender/allowance { ProviderStart, Ramp }
import ./units { Count, Kind, Minute, Positive }

pub data Plan {
  // How long the run is. It begins at midnight.
  minutes: Positive,
  // The minutes between the samples of each route's timeline.
  sample_minutes: Positive,
  // For each kind, in Kind's order, the minutes that a message may wait before it expires.
  lifetimes: [Positive; 3],
  addresses: List<Address>,
  providers: List<Provider>,
  campaigns: List<Campaign>,
}

// Mail that's queued evenly over `minutes`, beginning at `start`.
pub data Campaign {
  // This is only for error messages, and needn't be unique.
  name: Text,
  kind: Kind,
  address: Text,
  start: Minute,
  minutes: Positive,
  quality: ListQuality,
  recipients: List<Recipients>,
  // The minute in which a newsletter goes stale. All of its mail that hasn't been taken by the
  // start of that minute expires, whether it's waiting or hasn't been queued yet.
  cutoff: Minute? = none,
}

// How many of a campaign's messages go to one provider.
pub data Recipients { provider: Text, messages: Count }

// What's wrong with a plan, and the name of the address, provider or campaign that has the fault.
pub data PlanError { name: Text, fault: Fault }

pub type Fault =
  | duplicate_address
  | pace_above_max
  | backoff_above_max
  | start_out_of_bounds
  | start_for_unknown_provider(Text)
  | duplicate_start(Text)
  | provider_start_out_of_bounds(Text)
  | duplicate_provider
  | cold_above_warm
  | score_for_unknown_address(Text)
  | duplicate_score(Text)
  | score_above_full_trust(Text)
  | unknown_address(Text)
  | unknown_provider(Text)
  | duplicate_recipients(Text)
  | ends_after_plan
  | cutoff_on_urgent_mail
  | cutoff_not_after_start

export fn PlanError.message(self) -> Text {
  match @fault {
    :duplicate_address => "address '{@name}' is listed twice"
    :pace_above_max => "address '{@name}' has a starting pace above its max pace"
    :backoff_above_max => "address '{@name}' has a first backoff above its max backoff"
    :start_out_of_bounds => "address '{@name}' starts its ramp outside its lowest and highest"
    :start_for_unknown_provider(provider) =>
      "address '{@name}' starts its ramp for unknown provider '{provider}'"
    :duplicate_start(provider) => "address '{@name}' starts its ramp for '{provider}' twice"
    :provider_start_out_of_bounds(provider) =>
      "address '{@name}' starts its ramp for '{provider}' outside its lowest and highest"
    :duplicate_provider => "provider '{@name}' is listed twice"
    :cold_above_warm => "provider '{@name}' has a cold hourly limit above its warm one"
    :score_for_unknown_address(address) => "provider '{@name}' scores unknown address '{address}'"
    :duplicate_score(address) => "provider '{@name}' scores address '{address}' twice"
    :score_above_full_trust(address) => "provider '{@name}' scores '{address}' above full trust"
    :unknown_address(address) => "campaign '{@name}' is from unknown address '{address}'"
    :unknown_provider(provider) => "campaign '{@name}' goes to unknown provider '{provider}'"
    :duplicate_recipients(provider) => "campaign '{@name}' lists provider '{provider}' twice"
    :ends_after_plan => "campaign '{@name}' ends after the plan does"
    :cutoff_on_urgent_mail => "campaign '{@name}' has a cutoff, but isn't a newsletter"
    :cutoff_not_after_start => "campaign '{@name}' has a cutoff that isn't later than its start"
  }
}

pub spec fn Plan.has_time_for_all(self) -> Bool {
  every campaign in @campaigns { campaign.start + campaign.minutes <= @minutes }
}

pub spec fn Plan.has_no_urgent_cutoffs(self) -> Bool {
  every campaign in @campaigns { campaign.kind is :newsletter or campaign.cutoff is none }
}

pub fn Plan.has_sample_after(self, now: Minute) -> Bool {
  (now + 1) % @sample_minutes == 0 or now + 1 == @minutes
}

pub fn Plan.without_newsletters(self) -> Plan {
  // The claims on holdups compare a run with this plan's, so they rely on it being just that.
  claim identical(result, Plan { ..self, campaigns: result.campaigns })
  claim every campaign in result.campaigns {
    campaign.kind is not :newsletter and @campaigns.has(campaign)
  }

  claim every campaign in @campaigns {
    campaign.kind is :newsletter or result.campaigns.has(campaign)
  }

  Plan { ..self, campaigns: @campaigns.filter(campaign => campaign.kind is not :newsletter) }
}

// Fails with the plan's first fault, if it has one.
pub fn Plan.check(self) {
  claim if succeeds { is_countable(self) and @has_no_urgent_cutoffs() }
  claim if succeeds {
    every provider in @providers { provider.is_valid() }
  }

  checker = Checker.new(self)
  for address in @addresses {
    if checker.address_fault(address) is some(fault) {
      fail PlanError { name: address.name, fault }
    }
  }

  for provider in @providers {
    if checker.provider_fault(provider) is some(fault) {
      fail PlanError { name: provider.name, fault }
    }
  }

  // No listed name is shared, so a name that a campaign uses matches one at most.
  prove every name: Str { checker.addresses_named(name) <= 1 }
  prove every name: Str { checker.providers_named(name) <= 1 }

  for campaign in @campaigns {
    if checker.campaign_fault(campaign) is some(fault) {
      fail PlanError { name: campaign.name, fault }
    }
  }
}

// Counts the plan's names once, so that looking one up doesn't take longer when there are more.
type Checker { minutes: Positive, addresses: Map<Text, Size>, providers: Map<Text, Size> }

fn Checker.new(plan: Plan) -> Checker {
  claim result.minutes == plan.minutes
  claim every name: Str {
    result.addresses_named(name) == plan.addresses.count(address => address.name == name)
      and result.providers_named(name) == plan.providers.count(provider => provider.name == name)
  }

  var addresses = Map<Text, Size>(), providers = Map<Text, Size>()
  for address in plan.addresses { addresses.get_or_insert(address.name, 0) += 1 }
  for provider in plan.providers { providers.get_or_insert(provider.name, 0) += 1 }
  Checker { minutes: plan.minutes, addresses, providers }
}

fn Checker.address_fault(self, address: Address) -> Fault? {
  claim if result is none { @addresses_named(address.name) <= 1 }

  if @addresses_named(address.name) > 1 { return :duplicate_address }
  if address.pacing.starting_pace > address.pacing.max_pace { return :pace_above_max }
  if address.pacing.first_backoff > address.pacing.max_backoff { return :backoff_above_max }
  @ramp_fault(try address.ramp)
}

// A lowest that's above the highest leaves no start within them.
fn Checker.ramp_fault(self, ramp: Ramp) -> Fault? {
  if not ramp.policy.allows(ramp.starting_allowance) { return :start_out_of_bounds }

  var listed = Set<Text>()
  for ProviderStart { provider, allowance } in ramp.provider_starts {
    if @providers_named(provider) == 0 { return :start_for_unknown_provider(provider) }
    if listed.has(provider) { return :duplicate_start(provider) }
    if not ramp.policy.allows(allowance) { return :provider_start_out_of_bounds(provider) }
    listed.add(provider)
  }

  none
}

fn Checker.provider_fault(self, provider: Provider) -> Fault? {
  claim if result is none { @providers_named(provider.name) <= 1 and provider.is_valid() }

  if @providers_named(provider.name) > 1 { return :duplicate_provider }
  if provider.cold_hourly_limit > provider.warm_hourly_limit { return :cold_above_warm }

  var scored = Set<Text>()
  for start in provider.starting_scores {
    if @addresses_named(start.address) == 0 { return :score_for_unknown_address(start.address) }
    if scored.has(start.address) { return :duplicate_score(start.address) }
    if start.score > provider.full_trust { return :score_above_full_trust(start.address) }
    scored.add(start.address)
  }

  none
}

// A provider that's listed twice would have its mail spread unevenly, as two campaigns. An unknown
// name or a late end would leave some of the campaign's messages out of the counts.
fn Checker.campaign_fault(self, campaign: Campaign) -> Fault? {
  claim if result is none {
    @addresses_named(campaign.address) > 0
      and campaign.start + campaign.minutes <= @minutes
      and (campaign.kind is :newsletter or campaign.cutoff is none)
      and every each in campaign.recipients { @providers_named(each.provider) > 0 }
  }

  if @addresses_named(campaign.address) == 0 { return :unknown_address(campaign.address) }
  if campaign.start + campaign.minutes > @minutes { return :ends_after_plan }
  if campaign.cutoff is some(cutoff) {
    if campaign.kind is not :newsletter { return :cutoff_on_urgent_mail }
    if cutoff <= campaign.start { return :cutoff_not_after_start }
  }

  var listed = Set<Text>()
  for each in campaign.recipients {
    if @providers_named(each.provider) == 0 { return :unknown_provider(each.provider) }
    if listed.has(each.provider) { return :duplicate_recipients(each.provider) }
    listed.add(each.provider)
  }

  none
}

fn Checker.addresses_named(self, name: Str) -> Size { @addresses.get(name) else 0 }

fn Checker.providers_named(self, name: Str) -> Size { @providers.get(name) else 0 }

// A small plan that the tests start from.

import ./plan { Campaign, Plan, Recipients }
import ./provider { ListQuality, Provider }
import ./sender/allowance { Policy, ProviderStart, Ramp }
import ./sender/outbox { Address }
import ./sender/pacer { Pacing }
import ./units { Count, Kind, Minute, Positive }

// Sends a steady 50 messages a minute, until a deferral halves that.
pub fn address_named(name: Str) -> Address {
  pacing = Pacing {
    starting_pace: 50,
    max_pace: 50,
    pace_step: 0,
    first_backoff: 5,
    max_backoff: 5,
  }

  Address { name, pacing, daily_newsletters: [] }
}

// Stays from 10 to 200. Each of `starts` is a provider and its own starting allowance.
pub fn ramp_from(starting_allowance: Positive, starts: [(Str, Positive)] = []) -> Ramp {
  policy = Policy {
    lowest: 10,
    highest: 200,
    growth: 250_000,
    cut: 500_000,
    bounce_limit: 50_000,
    rest_days: 1,
  }

  provider_starts = starts.map(((provider, allowance)) => ProviderStart { provider, allowance })
  Ramp { starting_allowance, provider_starts, policy }
}

// Takes 100 messages an hour, whatever it thinks of the sender.
pub fn provider_named(name: Str) -> Provider {
  Provider {
    name,
    cold_hourly_limit: 100,
    warm_hourly_limit: 100,
    full_trust: 1000,
    starting_scores: [],
    bounce_cost: 0,
    complaint_cost: 0,
    shared_complaint_cost: 0,
    complaint_delay: 30,
    daily_fade: 0,
  }
}

// Queues all of its messages in one minute, from "mail" to "inbox".
pub fn burst(kind: Kind, start: Minute, messages: Count) -> Campaign {
  Campaign {
    name: kind.name,
    kind,
    address: "mail",
    start,
    minutes: 1,
    quality: ListQuality { bounce_rate: 0, complaint_rate: 0 },
    recipients: [Recipients { provider: "inbox", messages }],
  }
}

// Lasts two hours.
pub fn plan_with(campaigns: [Campaign]) -> Plan {
  Plan {
    minutes: 120,
    sample_minutes: 60,
    lifetimes: [15, 1000, 1000],
    addresses: [address_named("mail")],
    providers: [provider_named("inbox")],
    campaigns,
  }
}

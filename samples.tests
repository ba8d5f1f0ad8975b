// The small, fixed plans that the tests start from, and their parts.

import ./plan { Campaign, Plan, Recipients }
import ./provider { ListQuality, Provider }
import ./sender/address { Address }
import ./sender/allowance { Policy, ProviderStart, Ramp }
import ./sender/pacer { Pacing }
import ./units { Count, Kind, Minute, Positive }

// Sends a steady 50 messages a minute, until a deferral halves that.
pub fn address_named(name: Str) -> Address {
  pacing = Pacing {
    starting_pace: 50,
    max_pace: 50,
    pace_step: 0,
    first_backoff: 5,
    max_backoff: 5,
  }

  Address { name, pacing, daily_newsletters: [] }
}

// Stays from 10 to 200. Each of `starts` is a provider and its own starting allowance.
pub fn ramp_from(starting_allowance: Positive, starts: [(Str, Positive)] = []) -> Ramp {
  policy = Policy {
    lowest: 10,
    highest: 200,
    growth: 250_000,
    cut: 500_000,
    bounce_limit: 50_000,
    rest_days: 1,
  }

  provider_starts = starts.map(((provider, allowance)) => ProviderStart { provider, allowance })
  Ramp { starting_allowance, provider_starts, policy }
}

// Its hourly limit is the same whatever it thinks of the sender.
pub fn provider_named(name: Str, hourly_limit: Count = 100) -> Provider {
  Provider {
    name,
    cold_hourly_limit: hourly_limit,
    warm_hourly_limit: hourly_limit,
    full_trust: 1000,
    starting_scores: [],
    bounce_cost: 0,
    complaint_cost: 0,
    shared_complaint_cost: 0,
    complaint_delay: 30,
    daily_fade: 0,
  }
}

// Queues all of its messages in one minute, from "mail" to "inbox".
pub fn burst(kind: Kind, start: Minute, messages: Count) -> Campaign {
  Campaign {
    name: kind.name,
    kind,
    address: "mail",
    start,
    minutes: 1,
    quality: ListQuality { bounce_rate: 0, complaint_rate: 0 },
    recipients: [Recipients { provider: "inbox", messages }],
  }
}

// Lasts two hours.
pub fn plan_with(campaigns: [Campaign]) -> Plan {
  Plan {
    minutes: 120,
    sample_minutes: 60,
    lifetimes: [15, 1000, 1000],
    addresses: [address_named("mail")],
    providers: [provider_named("inbox")],
    campaigns,
  }
}

// Is sampled in every minute, so that a test can tell when each thing happened. Its pace never
// rises, and its backoffs double from 2 minutes to 30.
pub fn traced_plan(
  minutes: Positive,
  campaigns: [Campaign],
  pace: Positive = 100,
  hourly_limit: Count = 100,
  ramp: Ramp? = none,
) -> Plan {
  pacing = Pacing {
    starting_pace: pace,
    max_pace: pace,
    pace_step: 0,
    first_backoff: 2,
    max_backoff: 30,
  }

  Plan {
    minutes,
    sample_minutes: 1,
    lifetimes: [30, 1440, 1440],
    addresses: [Address { name: "mail", pacing, daily_newsletters: [], ramp }],
    providers: [Provider { ..provider_named("inbox", hourly_limit), complaint_delay: 60 }],
    campaigns,
  }
}

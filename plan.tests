import ./provider { StartingScore }
import ./samples { address_named, burst, plan_with, provider_named, ramp_from }

// Returns what's said of a good plan after this change to it.
fn verdict(change: fn(edit Plan)) -> Text {
  var plan = plan_with([burst(:receipt, 119, 10)])
  change(edit plan)
  plan.check() catch e { return e.message() }
  "good"
}

fn verdict_on_scores(scores: [(Str, Count)]) -> Text {
  verdict(plan => {
    plan.providers[0].starting_scores =
      scores.map(((address, score)) => StartingScore { address, score })
  })
}

fn verdict_on_ramp(ramp: Ramp) -> Text {
  verdict(plan => { plan.addresses[0].ramp = ramp })
}

test "a plan may be empty, and a campaign may end in its last minute" {
  expect verdict(_ => {}) == "good"
  Plan { ..plan_with([]), addresses: [], providers: [] }.check()
}

test "a bad address is refused by name" {
  expect verdict(plan => plan.addresses.push(address_named("mail")))
    == "address 'mail' is listed twice"
  expect verdict(plan => { plan.addresses[0].pacing.starting_pace = 51 })
    == "address 'mail' has a starting pace above its max pace"
  expect verdict(plan => { plan.addresses[0].pacing.first_backoff = 6 })
    == "address 'mail' has a first backoff above its max backoff"
}

test "a ramp may start anywhere from its lowest to its highest" {
  expect verdict_on_ramp(ramp_from(each(10, 200), [("inbox", each(10, 200))])) == "good"
}

test "a bad ramp is refused by its address's name" {
  outside = "address 'mail' starts its ramp outside its lowest and highest"
  expect verdict_on_ramp(ramp_from(each(9, 201), [("inbox", 100)])) == outside
  expect verdict_on_ramp(ramp_from(100, [("inbox", each(9, 201))]))
    == "address 'mail' starts its ramp for 'inbox' outside its lowest and highest"
  expect verdict_on_ramp(ramp_from(100, [("inbox", 50), ("outbox", 50)]))
    == "address 'mail' starts its ramp for unknown provider 'outbox'"
  expect verdict_on_ramp(ramp_from(100, [("inbox", 50), ("inbox", 50)]))
    == "address 'mail' starts its ramp for 'inbox' twice"

  var upside_down = ramp_from(100)
  (upside_down.policy.lowest, upside_down.policy.highest) = (200, 10)
  expect verdict_on_ramp(upside_down) == outside
}

test "a bad provider is refused by name" {
  expect verdict(plan => plan.providers.push(provider_named("inbox")))
    == "provider 'inbox' is listed twice"
  expect verdict(plan => { plan.providers[0].cold_hourly_limit = 101 })
    == "provider 'inbox' has a cold hourly limit above its warm one"
  expect verdict_on_scores([("mail", 1000)]) == "good"
  expect verdict_on_scores([("mail", 1001)]) == "provider 'inbox' scores 'mail' above full trust"
  expect verdict_on_scores([("male", 1)]) == "provider 'inbox' scores unknown address 'male'"
  expect verdict_on_scores([("mail", 1), ("mail", 2)])
    == "provider 'inbox' scores address 'mail' twice"
}

test "a campaign whose mail couldn't all be counted is refused by name" {
  expect verdict(plan => { plan.campaigns[0].address = "male" })
    == "campaign 'receipt' is from unknown address 'male'"
  expect verdict(plan => { plan.campaigns[0].recipients[0].provider = "outbox" })
    == "campaign 'receipt' goes to unknown provider 'outbox'"
  expect verdict(plan => { plan.campaigns[0].minutes = 2 })
    == "campaign 'receipt' ends after the plan does"
}

test "a campaign that lists a provider twice is refused by name" {
  expect verdict(plan => {
    plan.campaigns[0].recipients.push(Recipients { provider: "inbox", messages: 1 })
  }) == "campaign 'receipt' lists provider 'inbox' twice"
}

fn verdict_on_cutoff(kind: Kind, start: Minute, cutoff: Minute) -> Text {
  verdict(plan => plan.campaigns.push(Campaign { ..burst(kind, start, 10), name: "sale", cutoff }))
}

test "a newsletter's cutoff may be any minute after its start, even beyond the plan" {
  expect verdict_on_cutoff(:newsletter, 10, each(11, 120, 2_147_483_647)) == "good"
}

test "a bad cutoff is refused by its campaign's name" {
  expect verdict_on_cutoff(each(Kind.password_reset, Kind.receipt), 0, 100)
    == "campaign 'sale' has a cutoff, but isn't a newsletter"

  too_early = "campaign 'sale' has a cutoff that isn't later than its start"
  expect verdict_on_cutoff(:newsletter, 10, each(0, 9, 10)) == too_early
  expect verdict_on_cutoff(:newsletter, 0, 0) == too_early
}

test "a cutoff doesn't excuse a campaign that ends after the plan" {
  sale = Campaign { ..burst(:newsletter, 0, 10), minutes: 121, cutoff: 60 }
  expect verdict(plan => plan.campaigns.push(sale))
    == "campaign 'newsletter' ends after the plan does"
}

// Plays an outgoing mail queue against invented mailbox providers.

import arrays
import ./link { Link }
import ./plan { Plan, PlanError }
import ./provider { Provider }
import ./report { Outcome, Report, Route }
import ./units { Kind }

// Plays the plan minute by minute, and reports what became of its mail.
export fn play(plan: Plan) -> Report fails PlanError {
  plan.check()

  // Providers don't affect each other, so each is played to the end in turn.
  var routes = List<Route>()
  for provider in plan.providers { routes.append(play_provider(plan, provider)) }
  Report.of(routes)
}

fn play_provider(plan: Plan, provider: Provider) -> List<Route> {
  var link = Link.new(plan, provider)
  for now in 0..plan.minutes { link.play_minute(now) }

  List.filled_by(plan.addresses.size, at => {
    outcomes = arrays.map(Kind.all, kind => Outcome.of(link.sender.outboxes[at].queue(kind)))
    Route { provider: provider.name, address: plan.addresses[at].name, outcomes }
  })
}

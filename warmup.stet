// Plays an outgoing mail queue against invented mailbox providers.

import arrays
import ./link { Link }
import ./plan { Plan, PlanError }
import ./provider { Provider }
import ./report { Outcome, Report, Route }
import ./sender/outbox { Outbox }
import ./units { Kind }

// Plays the plan minute by minute, and reports what became of its mail.
export fn play(plan: Plan) -> Report fails PlanError {
  plan.check()

  // Providers don't affect each other, so each is played to the end in turn.
  var routes = List<Route>(), outboxes = List<Outbox>()
  for provider in plan.providers {
    link = play_provider(plan, provider)
    for at, outbox in link.sender.outboxes {
      address = plan.addresses[at].name
      routes.push(Route { provider: provider.name, address, outcomes: outcomes_of([outbox]) })
      outboxes.push(outbox)
    }
  }

  Report { outcomes: outcomes_of(outboxes), routes }
}

fn play_provider(plan: Plan, provider: Provider) -> Link {
  var link = Link.new(plan, provider)
  for now in 0..plan.minutes { link.play_minute(now) }
  link
}

fn outcomes_of(outboxes: [Outbox]) -> [Outcome; 3] {
  arrays.map(Kind.all, kind => Outcome.of(outboxes.map(outbox => copy outbox.queue(kind))))
}

// Plays an outgoing mail queue against invented mailbox providers.

import arrays
import ./link { Link }
import ./plan { Plan, PlanError }
import ./provider { Provider }
import ./report { Outcome, Report, Route }
import ./sender/outbox { Outbox }
import ./timeline { Timeline }
import ./units { Kind }

// Plays the plan minute by minute, and reports what became of its mail.
export fn play(plan: Plan) -> Report fails PlanError {
  plan.check()

  // Providers don't affect each other, so each is played to the end in turn.
  var routes = List<Route>(), outboxes = List<Outbox>()
  for provider in plan.providers {
    run = play_provider(plan, provider)
    for at, outbox in run.link.sender.outboxes {
      routes.push(Route {
        provider: provider.name,
        address: plan.addresses[at].name,
        outcomes: outcomes_of([outbox]),
        timeline: run.timelines[at].samples,
      })

      outboxes.push(outbox)
    }
  }

  Report { outcomes: outcomes_of(outboxes), routes }
}

// One provider's part of a finished run. There's a timeline for each address.
type Run { link: Link, timelines: List<Timeline> }

fn play_provider(plan: Plan, provider: Provider) -> Run {
  var link = Link.new(plan, provider)
  var timelines = List.filled_by(plan.addresses.size, at => Timeline.new(at))

  for now in 0..plan.minutes {
    link.play_minute(now)
    for edit timeline in timelines {
      timeline.watch(now, link)
      if plan.has_sample_after(now) { timeline.take_sample(now, link) }
    }
  }

  Run { link, timelines }
}

fn outcomes_of(outboxes: [Outbox]) -> [Outcome; 3] {
  arrays.map(Kind.all, kind => Outcome.of(outboxes.map(outbox => copy outbox.queue(kind))))
}

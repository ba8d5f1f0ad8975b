// Plays an outgoing mail queue against invented mailbox providers, to show when newsletters begin
// to delay receipts and password resets.

import ./counting { messages_of }
import ./plan { Plan, PlanError }
import ./report { Report }
import ./routing { Routing }
import ./run { Run }
import ./units { Kind }

// Plays the plan minute by minute, and reports what became of its mail. It reads no clock and draws
// no random numbers, so the same plan always gives the same report.
export fn play(plan: Plan) -> Report fails PlanError uses nothing {
  // Every message is counted exactly once, both in the totals and on its own route.
  claim if succeeds {
    every kind: Kind {
      result.outcomes[Int(kind)].tally.total() == messages_of(plan.campaigns, kind)
    }
  }

  claim if succeeds {
    result.routes.size == plan.providers.size * plan.addresses.size
  }

  claim if succeeds {
    every route in result.routes { route.counts_all(plan) }
  }

  claim if succeeds { result.keeps_lifetimes(plan) }

  // What's proved of the runs is proved of this report, since it's made from runs of this plan.
  claim before Report.of(played, _) { identical(played, plan) }
  claim if succeeds { last Report.of returned report and identical(report, result) }

  claim terminates

  plan.check()

  control_plan = plan.without_newsletters()
  (routing, control_routing) = (Routing.new(plan), Routing.new(control_plan))

  // Providers don't affect each other, so each is played to the end in turn.
  Report.of(plan, plan.providers.map(provider => Run.play(routing, control_routing, provider)))
}

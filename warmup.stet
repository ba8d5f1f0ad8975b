// Plays an outgoing mail queue against invented mailbox providers, to show when newsletters begin
// to delay receipts and password resets.

import ./plan { Plan, PlanError }
import ./report { Report }
import ./run { Run }

// Plays the plan minute by minute, and reports what became of its mail.
export fn play(plan: Plan) -> Report fails PlanError {
  claim if succeeds {
    every route in result.routes { route.counts_all(plan) }
  }

  plan.check()

  // Providers don't affect each other, so each is played to the end in turn.
  Report.of(plan, plan.providers.map(provider => Run.play(plan, provider)))
}

// Plays random plans, and compares each whole report with the model's.

import ../warmup { play }
import ./model { modeled_report }
import ./random_plans {
  Slip, plan_with_slip, random_long_plan, random_plan, random_ramped_plan, with_cutoffs, with_ramps,
}

test "the report is the model's" (seed: Int) {
  plan = random_plan(seed)
  expect play(plan) == modeled_report(plan)
}

test "the report is the model's over weeks" (seed: Int) {
  set_time_limit(120s)
  plan = random_long_plan(seed)
  expect play(plan) == modeled_report(plan)
}

test "the report is the model's with ramps" (seed: Int) {
  plan = with_ramps(random_plan(seed), seed)
  expect play(plan) == modeled_report(plan)
}

test "the report is the model's over days of ramping" (seed: Int) {
  set_time_limit(120s)
  plan = random_ramped_plan(seed)
  expect play(plan) == modeled_report(plan)
}

test "the report is the model's with cutoffs" (seed: Int) {
  plan = with_cutoffs(random_plan(seed), seed)
  expect play(plan) == modeled_report(plan)

  ramped = with_ramps(plan, seed)
  expect play(ramped) == modeled_report(ramped)
}

test "the report is the model's with cutoffs over days of ramping" (seed: Int) {
  set_time_limit(120s)
  plan = with_cutoffs(random_ramped_plan(seed), seed)
  expect play(plan) == modeled_report(plan)
}

test "a plan with a slip in it is refused, or else its report is the model's" (seed: Int) {
  plan = plan_with_slip(seed, each(Slip.all))
  report = play(plan) catch _ { return }
  expect report == modeled_report(plan)
}

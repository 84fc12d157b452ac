import ./forecast { Forecast }
import ./survey
import ./testing/tunnels { tunnel }

// The lengths are in slots.
pub data Outcome { length: Int, bound: Int, tree: Tree, forecasts: List<Forecast> }

// Takes main's steps from a survey to a plan.
pub fn outcome_of(text: Str) -> Outcome {
  network = survey.parse(text)
  tree = choose_routes(network)
  plan = make_plan(network, tree)
  bound = lower_bound.shortest_cycle(network, tree)
  Outcome { length: plan.table.length, bound, tree, forecasts: plan.forecasts }
}

test "refuses a radio that can't hold its own readings, or a network with none" {
  expect outcome_of(tunnel([2, 3], "buffer 2")) fails Refusal.overfull(2)
  expect outcome_of(tunnel([0, 0], "")) fails Refusal.no_traffic
  expect outcome_of("portal p") fails Refusal.no_traffic
}

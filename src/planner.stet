// Goes from routes to an accepted plan, and says when there's sure to be one.
import ./forecast
import ./lower_bound
import ./network { Network, is_well_formed }
import ./plan { Plan }
import ./routing { Tree, is_tree }
import ./scheduler { Refusal, is_small_enough }
import ./simulation
import ./workable

pub fn make_plan(network: Network, tree: Tree) -> Plan {
  proved require is_well_formed(network) and is_tree(network, tree)

  // The scheduler may refuse, but what it makes always passes the checks.
  claim succeeds or fails Refusal
  claim if is_small_enough(tree) and is_plannable(network) { succeeds }
  claim if succeeds { identical(result.network, network) }
  claim if succeeds and network.cycle is some(asked) { result.table.length == asked }
  claim terminates

  // It's refused for its size exactly when it's too large, unless a radio is overfull as well.
  claim if every radio in network.radios { radio.sends <= radio.buffer } {
    (fails Refusal.too_many_cells(_)) == not is_small_enough(tree)
  }

  claim if succeeds {
    is_small_enough(tree)
      and result.table.cells.sum(cell => cell.tries) == workable.cell_count(tree)
  }

  // So the claims about the lower bound, and about a run's delays, apply to what's printed.
  claim if succeeds {
    lower_bound.serves(network, tree, result.table)
      and simulation.are_hop_counts(result, tree.routes.map(route => route.hops))
  }

  table = scheduler.schedule(network, tree)
  proof workable.has_cell_count(tree, table.cells)
  forecasts = forecast.forecast(network, tree, table)
  Plan.accept(network, table, forecasts)
}

// Something is sent, each radio can hold its own readings, and the survey leaves the cycle open.
pub spec fn is_plannable(network: Network) -> Bool {
  (any radio in network.radios { radio.sends > 0 })
    and (every radio in network.radios { radio.sends <= radio.buffer })
    and network.cycle is none
}

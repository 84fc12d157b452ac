// Goes from a network to its routes, and from those to an accepted plan. It makes every refusal.
import ./delivery
import ./forecast
import ./lower_bound
import ./network { Network, RadioId, TryLimit, is_well_formed, portal }
import ./plan { Plan }
import ./route_tree { Tree, is_tree }
import ./routing
import ./scheduler { shortest_table }
import ./simulation
import ./workable

// A table of this many transmissions takes about 460 MB.
pub const max_transmissions = 10_000_000

// Where several of these apply, the first is given. `report.refusal` puts them into words.
pub type Refusal =
  | unreachable(RadioId)
  | limit_too_low(limit: TryLimit, best: Tree)  // in best, a route that misses has all its tries
  | no_traffic
  | overfull(RadioId)
  | too_many_transmissions(i128)
  | cycle_too_short(asked: u32, found: u32)

// Gives each radio its parent, and each link its tries.
pub fn choose_routes(network: Network) -> Tree {
  proved require is_well_formed(network)
  claim terminates
  claim if succeeds { is_tree(network, result) }
  claim if succeeds and network.target is some(target) {
    delivery.meets_target(network, result, target)
  }

  claim if succeeds and network.max_tries is some(limit) { delivery.keeps_limit(result, limit) }
  claim if succeeds {
    every id in 0..network.radios.size {
      routing.is_cheapest(network.radios, routing.link_prices(network.target), result.routes, id)
    }
  }

  claim succeeds or fails :unreachable(_) or fails :limit_too_low(_, _)
  claim if fails :unreachable(id) {
    id < network.radios.size
      and every hops: Int { not routing.can_reach_portal(network.radios, id, hops) }
  }

  claim if fails :limit_too_low(limit, best) {
    network.max_tries == limit
      and is_tree(network, best)
      and network.target is some(target)
      and delivery.is_out_of_reach(network, best, target, limit)
  }

  var tree = routing.route(network) catch lost { fail Refusal.unreachable(lost.radio) }
  target = network.target else return tree
  delivery.add_spares(edit tree, network, target)
  if network.max_tries is some(limit) {
    is_target_met = delivery.limit_tries(edit tree, network, target, limit)
    if not is_target_met { fail Refusal.limit_too_low(limit, tree) }
  }

  tree
}

pub fn make_plan(network: Network, tree: Tree) -> Plan {
  proved require is_well_formed(network) and is_tree(network, tree)
  claim terminates
  claim if succeeds { identical(result.network, network) }
  claim if is_small_enough(tree) and is_plannable(network) { succeeds }

  // The network may be refused, but a table that the scheduler makes always passes the checks.
  claim succeeds
    or fails Refusal.no_traffic
    or fails Refusal.overfull(_)
    or fails Refusal.too_many_transmissions(_)
    or fails Refusal.cycle_too_short(_, _)

  claim if fails Refusal.no_traffic {
    every radio in network.radios { radio.sends == 0 }
  }

  claim if fails Refusal.overfull(id) {
    id < network.radios.size and network.radios[id].sends > network.radios[id].buffer
  }

  // It's refused for its size exactly when it's too large, unless a radio is overfull as well.
  claim if not is_small_enough(tree) {
    fails Refusal.too_many_transmissions(_) or fails Refusal.overfull(_)
  }

  claim if fails Refusal.too_many_transmissions(count) {
    count == workable.transmission_count(tree) and not is_small_enough(tree)
  }

  claim if succeeds {
    is_small_enough(tree)
      and result.table.cells.sum(cell => cell.tries) == workable.transmission_count(tree)
  }

  // A cycle that's set is accepted exactly when it's as long as the shortest table.
  claim if succeeds and network.cycle is some(asked) { result.table.length == asked }
  claim if succeeds and shortest_table(network, tree) returns shortest {
    result.table.length == max(shortest.length, network.cycle else 0)
  }

  claim if fails Refusal.cycle_too_short(asked, found) {
    network.cycle == asked and asked < found and found == shortest_table(network, tree).length
  }

  // So the claims about the lower bound, and about a run's delays, apply to what's printed.
  claim if succeeds {
    lower_bound.serves(network, tree, result.table)
      and simulation.are_hop_counts(result, tree.routes.map(route => route.hops))
  }

  prove every id in 1..tree.routes.size {
    route_tree.load_of(tree.routes, id) <= tree.routes[portal].load
  } by {
    route_tree.portal_carries_most(network, tree, id)
  }

  if tree.routes[portal].load == 0 { fail Refusal.no_traffic }
  if network.radios.find_where(radio => radio.sends > radio.buffer) is some(id) {
    fail Refusal.overfull(RadioId(id))
  }

  needed = count_transmissions(tree)
  if needed > max_transmissions { fail Refusal.too_many_transmissions(needed) }

  table = scheduler.schedule(network, tree)
  if network.cycle is some(asked) and table.length > asked {
    fail Refusal.cycle_too_short(asked, table.length)
  }

  proof workable.has_transmission_count(tree, table.cells)
  forecasts = forecast.forecast(network, tree, table)
  Plan.accept(network, table, forecasts)
}

// With every count in a survey at its limit, this can be too large for an Int.
fn count_transmissions(tree: Tree) -> i128 {
  claim result == workable.transmission_count(tree)

  var count: i128 = 0
  for id in 1..tree.routes.size { count += i128(tree.routes[id].load) * tree.routes[id].tries }

  count
}

// This repeats the owner's number, so that a slip in max_transmissions can't change the claims too.
pub spec fn is_small_enough(tree: Tree) -> Bool { workable.transmission_count(tree) <= 10_000_000 }

// Something is sent, each radio can hold its own readings, and the survey leaves the cycle open.
pub spec fn is_plannable(network: Network) -> Bool {
  (any radio in network.radios { radio.sends > 0 })
    and (every radio in network.radios { radio.sends <= radio.buffer })
    and network.cycle is none
}

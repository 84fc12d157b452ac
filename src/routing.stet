// Chooses the neighbor that each radio passes its packets to, which makes a tree.
part routing_proof

import ./balance
import ./delivery
import ./network {
  Link, Network, Quality, Radio, RadioId, Target, is_mutual, is_well_formed, portal,
}
import ./route_tree { Route, Tree, is_tree, lists_each_relay, parent_of }

pub data Unreachable { radio: RadioId }

pub type Cost = Int where it > 0

// What a link of each quality costs, from 1% up.
pub type Prices = [Cost; 100]

// Some path of at most this many links leads from the radio to the portal.
pub spec fn can_reach_portal(radios: [Radio], id: Int, hops: Int) -> Bool {
  decreases hops

  if id == portal { return true }
  hops > 0
    and 0 <= id < radios.size
    and any link in radios[id].links { can_reach_portal(radios, link.to, hops - 1) }
}

// Taking these links in turn leads from the radio to the portal.
pub spec fn is_path(radios: [Radio], id: Int, path: [Link]) -> Bool {
  decreases path.size

  first = path.first() else return id == portal
  0 <= id < radios.size and radios[id].links.has(first) and is_path(radios, first.to, path[1..])
}

// The links that a radio's packets take in their next hops.
pub spec fn path_taken(routes: [Route], id: Int, hops: Int) -> [Link] {
  decreases hops

  if hops <= 0 or not 0 <= id < routes.size { return [] }
  [routes[id].uplink] + path_taken(routes, routes[id].uplink.to, hops - 1)
}

pub spec fn path_cost(prices: Prices, path: [Link]) -> Int {
  path.sum(link => link_cost(prices, link))
}

// The radio's route is a path to the portal, and no other costs less.
pub spec fn is_cheapest(radios: [Radio], prices: Prices, routes: [Route], id: Int) -> Bool {
  taken = path_taken(routes, id, routes.get(id)?.hops else 0)
  is_path(radios, id, taken) and every other: [Link] {
    if is_path(radios, id, other) { path_cost(prices, taken) <= path_cost(prices, other) }
  }
}

// Each radio takes a cheapest path. Where several tie, `balance` chooses. No link has spares yet.
pub fn route(network: Network) -> Tree {
  proved require is_well_formed(network)
  claim terminates
  claim if succeeds { is_tree(network, result) }
  claim if succeeds {
    every route in result.routes { route.tries == 1 }
  }

  claim if succeeds {
    every id in 0..network.radios.size {
      is_cheapest(network.radios, link_prices(network.target), result.routes, id)
    }
  }

  claim if fails Unreachable { radio } {
    radio < network.radios.size
      and every hops: Int { not can_reach_portal(network.radios, radio, hops) }
  }

  prices = link_prices(network.target)
  costs = path_costs(network, prices)
  choices = List.filled_by(network.radios.size, id => {
    network.radios[id].links.filter(link => costs[link.to] + link_cost(prices, link) == costs[id])
  })

  order = farthest_first(costs, choices)
  uplinks = balance.choose_uplinks(network.radios, choices, order, proof_only(costs))
  tree = Tree(network, uplinks, order)
  prove every id in 1..costs.size { leads_down(network, prices, costs, tree.routes, id) }
  prove every id in 0..costs.size { is_cheapest(network.radios, prices, tree.routes, id) } by {
    route_is_cheapest(network, prices, tree, costs, id)
  }

  tree
}

// Children go before their parents, and radios that have no choice before those that do.
fn farthest_first(costs: [Int], choices: [List<Link>]) -> List<RadioId> {
  proved require costs.size > 0
  claim lists_each_relay(result, costs.size)
  claim every j in 0..result.size {
    every i in 0..j { costs[result[i]] >= costs[result[j]] }
  }

  var order = List.filled_by(costs.size - 1, i => RadioId(i + 1))
  prove every id in 1..costs.size { order[id - 1] == id }
  order.sort_by(id => (-costs[id], choices[id].size))
  order
}

// Finding a link's tries can take a thousand steps, so each quality is priced once.
pub fn link_prices(target: Target?) -> Prices {
  var prices: Prices = [1; 100]
  for i in 0..100 { prices[i] = price(target, Quality(i + 1)) }
  prices
}

// With a target, a link costs the tries that it would get as the only lossy link on a route.
// Without one, it costs the transmissions that it takes to get a million packets across.
fn price(target: Target?, quality: Quality) -> Cost {
  match target {
    some(wanted) => delivery.tries_needed(wanted, quality, 1)
    none => 100_000_000 / quality
  }
}

fn link_cost(prices: Prices, link: Link) -> Cost { prices[link.quality - 1] }

// Returns the cost of each radio's cheapest path to the portal, by Dijkstra's algorithm.
fn path_costs(network: Network, prices: Prices) -> List<Int> {
  proved require is_well_formed(network)
  claim if succeeds { result.size == network.radios.size }
  claim if succeeds { has_no_shortcut(network.radios, prices, result) }

  claim if succeeds {
    every id in 1..result.size {
      any link in network.radios[id].links {
        result[link.to] + link_cost(prices, link) == result[id]
      }
    }
  }

  claim if fails Unreachable { radio } {
    radio < network.radios.size
      and every hops: Int { not can_reach_portal(network.radios, radio, hops) }
  }

  var costs: List<Int?> = List.filled(network.radios.size, none)
  var frontier = Heap<(Int, RadioId)>()
  frontier.push((0, portal), (a, b) => a < b)
  while frontier.pop((a, b) => a < b) is some((cost, id)) {
    decreases (costs.count(found => found is none), frontier.size)
    invariant are_real_paths(network.radios, prices, costs, frontier.items())
    invariant is_heap(frontier.items(), (a, b) => a < b)
    invariant every entry in frontier.items() { are_at_most(costs, entry.0) }
    invariant is_found(costs, frontier.items(), portal, 0)
    invariant every k in 0..costs.size {
      are_links_tried(network.radios, prices, costs, frontier.items(), k)
    }

    if costs[id] is not none { continue }
    costs[id] = cost
    for at, link in network.radios[id].links {
      invariant are_real_paths(network.radios, prices, costs, frontier.items())

      // The cheapest entry comes out next, and none is cheaper than the radio that's just settled.
      invariant is_heap(frontier.items(), (a, b) => a < b)
        and every entry in frontier.items() { cost <= entry.0 }

      // The portal stays at no cost, and every other radio's cost is measured from that.
      invariant is_found(costs, frontier.items(), portal, 0)
      invariant every k in 0..costs.size {
        if k != id {
          are_links_tried(network.radios, prices, costs, frontier.items(), k)
        }
      }

      invariant every k in 0..at {
        tried = network.radios[id].links[k]
        is_found(costs, frontier.items(), tried.to, cost + link_cost(prices, tried))
      }

      if costs[link.to] is none {
        frontier.push((cost + link_cost(prices, link), link.to), (a, b) => a < b)
      }
    }
  }

  prove every id in 0..costs.size {
    every hops: Int {
      if can_reach_portal(network.radios, id, hops) { costs[id] is not none }
    }
  } by {
    every_path_is_followed(network.radios, costs, id, hops)
  }

  List.filled_by(costs.size, id => costs[id] else fail Unreachable { radio: RadioId(id) })
}

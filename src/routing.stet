// Chooses the neighbor that each radio passes its packets to, which makes a tree.
part routing_proof

import ./balance
import ./delivery
import ./network {
  Link, Network, Quality, Radio, RadioId, Target, is_linked, is_mutual, is_well_formed, loss_free,
  portal,
}
import ./timetable { Tries }

pub data Route {
  uplink: Link,  // the link to the radio's parent, or for the portal, to itself
  hops: Int,
  load: Int,         // the packets that pass through in a cycle, the radio's own included
  tries: Tries = 1,  // what each of those packets gets on the uplink
}

pub fn Route.cells(self) -> Int { @load * @tries }

pub data Tree {
  routes: List<Route>,
  parents_first: List<RadioId>,  // every radio but the portal
}

pub data Unreachable { radio: RadioId }

pub type Cost = Int where it > 0

// What a link of each quality costs, from 1% up.
pub type Prices = [Cost; 100]

pub spec fn parent_of(routes: [Route], id: Int) -> Int { routes.get(id)?.uplink.to else 0 }

pub spec fn load_of(routes: [Route], id: Int) -> Int { routes.get(id)?.load else 0 }

pub spec fn tries_of(routes: [Route], id: Int) -> Int { routes.get(id)?.tries else 1 }

// The cells that a radio sends in, spares included.
pub spec fn cells_of(routes: [Route], id: Int) -> Int { load_of(routes, id) * tries_of(routes, id) }

// The packets that a radio gets from these senders in a cycle.
pub spec fn inflow(routes: [Route], senders: [RadioId], id: Int) -> Int {
  senders.sum(sender => if parent_of(routes, sender) == id { load_of(routes, sender) } else { 0 })
}

// The list has every radio but the portal, once.
pub spec fn lists_each_relay(order: [RadioId], radio_count: Int) -> Bool {
  order.size == radio_count - 1
    and (every id in order { 0 < id < radio_count })
    and (every id in 1..radio_count {
      any listed in order { listed == id }
    })
    and every j in 0..order.size {
      every i in 0..j { order[i] != order[j] }
    }
}

// Each radio is linked to a parent that's a hop nearer the portal, and carries its own packets and
// its children's.
pub spec fn is_tree(network: Network, tree: Tree) -> Bool {
  radios = network.radios
  routes = tree.routes
  order = tree.parents_first
  routes.size == radios.size
    and lists_each_relay(order, radios.size)
    and routes[portal].hops == 0
    and (every j in 0..order.size {
      every i in 0..j { parent_of(routes, order[i]) != order[j] }
    })
    and (every id in 1..radios.size {
      parent = parent_of(routes, id)
      parent < radios.size
        and is_linked(radios, id, parent)
        and 0 < routes[id].hops < radios.size
        and routes[id].hops == routes[parent].hops + 1
    })
    and every id in 0..radios.size {
      routes[id].load >= radios[id].sends
        and routes[id].load == radios[id].sends + inflow(routes, order, id)
    }
}

// Some path of at most this many links leads from the radio to the portal.
pub spec fn can_reach_portal(radios: [Radio], id: Int, hops: Int) -> Bool {
  decreases hops

  if id == portal { return true }
  hops > 0
    and 0 <= id < radios.size
    and any link in radios[id].links { can_reach_portal(radios, link.to, hops - 1) }
}

// Taking these links in turn leads from the radio to the portal.
pub spec fn is_path(radios: [Radio], id: Int, path: [Link]) -> Bool {
  decreases path.size

  first = path.first() else return id == portal
  0 <= id < radios.size and radios[id].links.has(first) and is_path(radios, first.to, path[1..])
}

// The links that a radio's packets take in their next hops.
pub spec fn path_taken(routes: [Route], id: Int, hops: Int) -> [Link] {
  decreases hops

  if hops <= 0 or not 0 <= id < routes.size { return [] }
  [routes[id].uplink] + path_taken(routes, routes[id].uplink.to, hops - 1)
}

pub spec fn path_cost(prices: Prices, path: [Link]) -> Int {
  path.sum(link => link_cost(prices, link))
}

// The radio's route is a path to the portal, and no other costs less.
pub spec fn is_cheapest(radios: [Radio], prices: Prices, routes: [Route], id: Int) -> Bool {
  taken = path_taken(routes, id, routes.get(id)?.hops else 0)
  is_path(radios, id, taken) and every other: [Link] {
    if is_path(radios, id, other) { path_cost(prices, taken) <= path_cost(prices, other) }
  }
}

// Each radio takes a cheapest path. Where several tie, `balance` chooses. No link has spares yet.
pub fn route(network: Network) -> Tree {
  proved require is_well_formed(network)
  claim terminates
  claim if succeeds { is_tree(network, result) }
  claim if succeeds {
    every id in 0..network.radios.size {
      is_cheapest(network.radios, link_prices(network.target), result.routes, id)
    }
  }

  claim if fails Unreachable { radio } {
    radio < network.radios.size
      and every hops: Int { not can_reach_portal(network.radios, radio, hops) }
  }

  prices = link_prices(network.target)
  costs = path_costs(network, prices)
  choices = List.filled_by(network.radios.size, id => {
    network.radios[id].links.filter(link => costs[link.to] + link_cost(prices, link) == costs[id])
  })

  // Children go before their parents, and radios that have no choice before those that do.
  var order = List.filled_by(network.radios.size - 1, i => RadioId(i + 1))
  prove every id in 1..network.radios.size { order[id - 1] == id }
  order.sort_by(id => (-costs[id], choices[id].size))
  prove lists_each_relay(order, network.radios.size)
  prove every j in 0..order.size {
    every i in 0..j { costs[order[i]] >= costs[order[j]] }
  }

  uplinks = balance.choose_uplinks(network.radios, choices, order, proof_only(costs))
  var routes = network.radios.map(radio => {
    Route { uplink: Link { to: portal, quality: loss_free }, hops: 0, load: radio.sends }
  })

  for at, id in order {
    invariant every k in 0..at { leads_down(network, prices, costs, routes, order[k]) }
    invariant adds_up(network, routes, order[..at])

    spec before = routes
    uplink = uplinks[id]
    routes[id].uplink = uplink
    routes[uplink.to].load += routes[id].load
    prove costs[uplink.to] < costs[id]
    proof same_inflow(before, routes, order[..at])
    prove every other in 0..routes.size {
      inflow(routes, order[..at + 1], other)
        == inflow(routes, order[..at], other) + if other == uplink.to { routes[id].load } else { 0 }
    }
  }

  spec children_first = order
  order.reverse()
  prove every id in 0..routes.size {
    inflow(routes, order, id) == inflow(routes, children_first, id)
  }

  prove lists_each_relay(order, network.radios.size)
  prove every id in 1..routes.size { leads_down(network, prices, costs, routes, id) }

  spec loaded = routes
  for at, id in order {
    invariant routes[portal].hops == 0

    invariant every k in 0..at {
      0 < routes[order[k]].hops <= at
        and routes[order[k]].hops == routes[parent_of(loaded, order[k])].hops + 1
    }

    prove parent_of(loaded, id) == portal or any k in 0..at { order[k] == parent_of(loaded, id) }
    routes[id].hops = routes[routes[id].uplink.to].hops + 1
  }

  proof same_inflow(loaded, routes, order)

  tree = Tree { routes, parents_first: order }
  prove is_tree(network, tree)
  prove every id in 0..costs.size { is_cheapest(network.radios, prices, tree.routes, id) } by {
    route_is_cheapest(network, prices, tree, costs, id)
  }

  tree
}

// Finding a link's tries can take a thousand steps, so each quality is priced once.
pub fn link_prices(target: Target?) -> Prices {
  var prices: Prices = [1; 100]
  for i in 0..100 { prices[i] = price(target, Quality(i + 1)) }
  prices
}

// With a target, a link costs the tries that it would get as the only lossy link on a route.
// Without one, it costs the transmissions that it takes to get a million packets across.
fn price(target: Target?, quality: Quality) -> Cost {
  match target {
    some(wanted) => delivery.tries_needed(wanted, quality, 1)
    none => 100_000_000 / quality
  }
}

fn link_cost(prices: Prices, link: Link) -> Cost { prices[link.quality - 1] }

// Returns the cost of each radio's cheapest path to the portal, by Dijkstra's algorithm.
fn path_costs(network: Network, prices: Prices) -> List<Int> {
  proved require is_well_formed(network)
  claim if succeeds { result.size == network.radios.size }
  claim if succeeds { has_no_shortcut(network.radios, prices, result) }

  claim if succeeds {
    every id in 1..result.size {
      any link in network.radios[id].links {
        result[link.to] + link_cost(prices, link) == result[id]
      }
    }
  }

  claim if fails Unreachable { radio } {
    radio < network.radios.size
      and every hops: Int { not can_reach_portal(network.radios, radio, hops) }
  }

  var costs: List<Int?> = List.filled(network.radios.size, none)
  var frontier = Heap<(Int, RadioId)>()
  frontier.push((0, portal), (a, b) => a < b)
  while frontier.pop((a, b) => a < b) is some((cost, id)) {
    decreases (costs.count(found => found is none), frontier.size)
    invariant are_real_paths(network.radios, prices, costs, frontier.items())
    invariant is_heap(frontier.items(), (a, b) => a < b)
    invariant every entry in frontier.items() { are_at_most(costs, entry.0) }
    invariant is_found(costs, frontier.items(), portal, 0)
    invariant every k in 0..costs.size {
      are_links_tried(network.radios, prices, costs, frontier.items(), k)
    }

    if costs[id] is not none { continue }
    costs[id] = cost
    for at, link in network.radios[id].links {
      invariant are_real_paths(network.radios, prices, costs, frontier.items())

      // The cheapest entry comes out next, and none is cheaper than the radio that's just settled.
      invariant is_heap(frontier.items(), (a, b) => a < b)
        and every entry in frontier.items() { cost <= entry.0 }

      // The portal stays at no cost, and every other radio's cost is measured from that.
      invariant is_found(costs, frontier.items(), portal, 0)
      invariant every k in 0..costs.size {
        if k != id {
          are_links_tried(network.radios, prices, costs, frontier.items(), k)
        }
      }

      invariant every k in 0..at {
        tried = network.radios[id].links[k]
        is_found(costs, frontier.items(), tried.to, cost + link_cost(prices, tried))
      }

      if costs[link.to] is none {
        frontier.push((cost + link_cost(prices, link), link.to), (a, b) => a < b)
      }
    }
  }

  prove every id in 0..costs.size {
    every hops: Int {
      if can_reach_portal(network.radios, id, hops) { costs[id] is not none }
    }
  } by {
    every_path_is_followed(network.radios, costs, id, hops)
  }

  List.filled_by(costs.size, id => costs[id] else fail Unreachable { radio: RadioId(id) })
}

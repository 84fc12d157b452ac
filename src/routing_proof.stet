// The terms and lemmas of routing's proofs.
part of routing

// The radio's uplink is the first link of a path that has the radio's cost.
spec fn leads_down(
  network: Network,
  prices: Prices,
  costs: [Int],
  routes: [Route],
  id: Int,
) -> Bool {
  parent = parent_of(routes, id)
  costs.size == routes.size == network.radios.size
    and 0 <= id < costs.size
    and parent < costs.size
    and costs[parent] < costs[id]
    and costs[parent] + link_cost(prices, routes[id].uplink) == costs[id]
    and network.radios[id].links.has(routes[id].uplink)
}

// The search has settled the radio's cost, or will come to it, at no more than the limit.
spec fn is_found(costs: [Int?], frontier: [(Int, RadioId)], id: Int, limit: Int) -> Bool {
  (costs.get(id) is some(some(cost)) and cost <= limit)
    or any entry in frontier { entry.1 == id and entry.0 <= limit }
}

// If the radio's cost is settled, the search has tried each neighbor's path through it.
spec fn are_links_tried(
  radios: [Radio],
  prices: Prices,
  costs: [Int?],
  frontier: [(Int, RadioId)],
  id: Int,
) -> Bool {
  if costs.get(id) is some(some(cost)) and 0 <= id < radios.size {
    every link in radios[id].links {
      is_found(costs, frontier, link.to, cost + link_cost(prices, link))
    }
  }
}

spec fn are_at_most(costs: [Int?], limit: Int) -> Bool {
  every found in costs {
    if found is some(cost) { cost <= limit }
  }
}

// No radio could lower its cost by going through a neighbor.
spec fn has_no_shortcut(radios: [Radio], prices: Prices, costs: [Int]) -> Bool {
  costs.size == radios.size > 0 and costs[portal] == 0 and every id, radio in radios {
    costs[id] >= 0 and every link in radio.links {
      link.to < costs.size and costs[id] <= costs[link.to] + link_cost(prices, link)
    }
  }
}

// A path of this cost starts with a link to a radio whose cost is settled.
spec fn is_real_path(radios: [Radio], prices: Prices, costs: [Int?], id: Int, cost: Int) -> Bool {
  id == portal
    or (0 < id < radios.size and any link in radios[id].links {
      costs.get(link.to) is some(some(rest)) and rest + link_cost(prices, link) == cost
    })
}

spec fn are_real_paths(
  radios: [Radio],
  prices: Prices,
  costs: [Int?],
  frontier: [(Int, RadioId)],
) -> Bool {
  (every entry in frontier {
    entry.0 >= 0 and is_real_path(radios, prices, costs, entry.1, entry.0)
  })
    and every id, found in costs {
      if found is some(cost) { cost >= 0 and is_real_path(radios, prices, costs, id, cost) }
    }
}

proof fn every_path_is_followed(radios: [Radio], costs: [Int?], id: Int, hops: Int) {
  require costs.size == radios.size,
    0 <= id < costs.size,
    costs[portal] is not none,
    is_mutual(radios)
  require every k in 0..costs.size {
    if costs[k] is not none {
      every link in radios[k].links { costs[link.to] is not none }
    }
  }

  decreases hops
  claim if can_reach_portal(radios, id, hops) { costs[id] is not none }

  if hops > 0 {
    prove every link in radios[id].links {
      if can_reach_portal(radios, link.to, hops - 1) { costs[link.to] is not none }
    } by {
      every_path_is_followed(radios, costs, link.to, hops - 1)
    }
  }
}

proof fn no_path_is_cheaper(radios: [Radio], prices: Prices, costs: [Int], id: Int, path: [Link]) {
  require has_no_shortcut(radios, prices, costs), 0 <= id < costs.size, is_path(radios, id, path)
  decreases path.size
  claim costs[id] <= path_cost(prices, path)

  if path.first() is some(first) {
    no_path_is_cheaper(radios, prices, costs, first.to, path[1..])
  }
}

proof fn route_has_its_cost(network: Network, prices: Prices, tree: Tree, costs: [Int], id: Int) {
  require is_tree(network, tree),
    has_no_shortcut(network.radios, prices, costs),
    0 <= id < costs.size
  require every k in 1..costs.size { leads_down(network, prices, costs, tree.routes, k) }
  decreases tree.routes[id].hops

  spec taken = path_taken(tree.routes, id, tree.routes[id].hops)
  claim is_path(network.radios, id, taken) and path_cost(prices, taken) == costs[id]

  if id == portal { return }
  parent = parent_of(tree.routes, id)
  route_has_its_cost(network, prices, tree, costs, parent)
}

proof fn route_is_cheapest(network: Network, prices: Prices, tree: Tree, costs: [Int], id: Int) {
  require is_tree(network, tree),
    has_no_shortcut(network.radios, prices, costs),
    0 <= id < costs.size
  require every k in 1..costs.size { leads_down(network, prices, costs, tree.routes, k) }
  claim is_cheapest(network.radios, prices, tree.routes, id)

  route_has_its_cost(network, prices, tree, costs, id)
  prove every path: [Link] {
    if is_path(network.radios, id, path) { costs[id] <= path_cost(prices, path) }
  } by {
    no_path_is_cheaper(network.radios, prices, costs, id, path)
  }
}

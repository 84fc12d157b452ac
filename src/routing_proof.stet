// The terms and lemmas of routing's proofs.
part of routing

// The radio's parent is a neighbor with a cheaper path.
spec fn leads_down(network: Network, costs: [Int], routes: [Route], id: Int) -> Bool {
  parent = parent_of(routes, id)
  0 <= id < costs.size
    and parent < costs.size
    and costs[parent] < costs[id]
    and is_linked(network.radios, id, parent)
}

// Each load counts the radio's own packets, and those from the senders that have chosen it so far.
spec fn adds_up(network: Network, routes: [Route], senders: [RadioId]) -> Bool {
  every id, radio in network.radios {
    load_of(routes, id) >= radio.sends
      and load_of(routes, id) == radio.sends + inflow(routes, senders, id)
  }
}

proof fn same_inflow(a: [Route], b: [Route], senders: [RadioId]) {
  require every id in senders {
    parent_of(a, id) == parent_of(b, id) and load_of(a, id) == load_of(b, id)
  }

  claim every id in 0..a.size { inflow(a, senders, id) == inflow(b, senders, id) }
}

// The search has settled the radio's cost, or will come to it.
spec fn is_found(costs: [Int?], frontier: [(Int, RadioId)], id: Int) -> Bool {
  (0 <= id < costs.size and costs[id] is not none) or any entry in frontier { entry.1 == id }
}

// A path of this cost starts with a link to a radio whose cost is settled.
spec fn is_real_path(radios: [Radio], costs: [Int?], id: Int, cost: Int) -> Bool {
  id == portal
    or (0 < id < radios.size and any link in radios[id].links {
      costs.get(link.to) is some(some(rest)) and rest + link_cost(link) == cost
    })
}

spec fn are_real_paths(radios: [Radio], costs: [Int?], frontier: [(Int, RadioId)]) -> Bool {
  (every entry in frontier {
    entry.0 >= 0 and is_real_path(radios, costs, entry.1, entry.0)
  })
    and every id, found in costs {
      if found is some(cost) { cost >= 0 and is_real_path(radios, costs, id, cost) }
    }
}

proof fn every_path_is_followed(radios: [Radio], costs: [Int?], id: Int, hops: Int) {
  require costs.size == radios.size,
    0 <= id < costs.size,
    costs[portal] is not none,
    is_mutual(radios)
  require every k in 0..costs.size {
    if costs[k] is not none {
      every link in radios[k].links { costs[link.to] is not none }
    }
  }

  decreases hops
  claim if can_reach_portal(radios, id, hops) { costs[id] is not none }

  if hops > 0 {
    prove every link in radios[id].links {
      if can_reach_portal(radios, link.to, hops - 1) { costs[link.to] is not none }
    } by {
      every_path_is_followed(radios, costs, link.to, hops - 1)
    }
  }
}

pub proof fn portal_carries_most(network: Network, tree: Tree, id: Int) {
  require is_tree(network, tree), 0 <= id < network.radios.size
  decreases tree.routes[id].hops
  claim tree.routes[id].load <= tree.routes[portal].load

  if id == portal { return }
  parent = parent_of(tree.routes, id)
  prove tree.routes[id].load <= inflow(tree.routes, tree.parents_first, parent)
  portal_carries_most(network, tree, parent)
}

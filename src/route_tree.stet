// The radios' routes, which make a tree with the portal at its root.
import ./network { Link, Network, RadioId, is_linked, portal }
import ./timetable { Tries }

pub data Route {
  uplink: Link,  // the link to the radio's parent, or for the portal, to itself
  hops: Int,
  load: Int,         // the packets that pass through in a cycle, the radio's own included
  tries: Tries = 1,  // what each of those packets gets on the uplink
}

pub fn Route.transmissions(self) -> Int { @load * @tries }

pub data Tree {
  routes: List<Route>,
  parents_first: List<RadioId>,  // every radio but the portal
}

pub spec fn parent_of(routes: [Route], id: Int) -> Int { routes.get(id)?.uplink.to else 0 }

pub spec fn load_of(routes: [Route], id: Int) -> Int { routes.get(id)?.load else 0 }

pub spec fn tries_of(routes: [Route], id: Int) -> Int { routes.get(id)?.tries else 1 }

// A radio's transmissions in a cycle, spares included.
pub spec fn transmissions_of(routes: [Route], id: Int) -> Int {
  load_of(routes, id) * tries_of(routes, id)
}

// The packets that a radio gets from these senders in a cycle.
pub spec fn inflow(routes: [Route], senders: [RadioId], id: Int) -> Int {
  senders.sum(sender => if parent_of(routes, sender) == id { load_of(routes, sender) } else { 0 })
}

// The list has every radio but the portal, once.
pub spec fn lists_each_relay(order: [RadioId], radio_count: Int) -> Bool {
  order.size == radio_count - 1
    and (every id in order { 0 < id < radio_count })
    and (every id in 1..radio_count {
      any listed in order { listed == id }
    })
    and every j in 0..order.size {
      every i in 0..j { order[i] != order[j] }
    }
}

// Each radio is linked to a parent that's a hop nearer the portal, and carries its own packets and
// its children's.
pub spec fn is_tree(network: Network, tree: Tree) -> Bool {
  radios = network.radios
  routes = tree.routes
  order = tree.parents_first
  routes.size == radios.size
    and lists_each_relay(order, radios.size)
    and routes[portal].hops == 0
    and (every j in 0..order.size {
      every i in 0..j { parent_of(routes, order[i]) != order[j] }
    })
    and (every id in 1..radios.size {
      parent = parent_of(routes, id)
      parent < radios.size
        and is_linked(radios, id, parent)
        and 0 < routes[id].hops < radios.size
        and routes[id].hops == routes[parent].hops + 1
    })
    and every id in 0..radios.size {
      routes[id].load >= radios[id].sends
        and routes[id].load == radios[id].sends + inflow(routes, order, id)
    }
}

pub spec fn differ_only_in_tries(a: Tree, b: Tree) -> Bool {
  a.parents_first == b.parents_first
    and a.routes.size == b.routes.size
    and every id, route in b.routes { route == Route { ..a.routes[id], tries: route.tries } }
}

// Following the uplinks leads to the portal, and the list has each relay before its parent.
pub spec fn can_form_tree(network: Network, uplinks: [Link], children_first: [RadioId]) -> Bool {
  radios = network.radios
  uplinks.size == radios.size
    and lists_each_relay(children_first, radios.size)
    and (every id in 1..radios.size {
      uplinks[id].to < radios.size and is_linked(radios, id, uplinks[id].to)
    })
    and every j in 0..children_first.size {
      every i in 0..=j { uplinks[children_first[j]].to != children_first[i] }
    }
}

// Makes the tree in which the radios have these uplinks, with no spares.
pub fn Tree.new(network: Network, uplinks: [Link], children_first: [RadioId]) -> Tree {
  proved require can_form_tree(network, uplinks, children_first)
  claim is_tree(network, result)
  claim every id, route in result.routes { route.uplink == uplinks[id] and route.tries == 1 }

  var routes = List.filled_by(uplinks.size, id => {
    Route { uplink: uplinks[id], hops: 0, load: network.radios[id].sends }
  })

  add_up_loads(edit routes, children_first)
  parents_first = children_first.reversed()

  spec loaded = routes
  count_hops(edit routes, parents_first)
  proof same_inflow(loaded, routes, parents_first)
  Tree { routes, parents_first }
}

// Adds to each radio's load all that its children carry.
fn add_up_loads(edit routes: [Route], children_first: [RadioId]) {
  proved require lists_each_relay(children_first, routes.size)
  proved require every route in routes { route.load >= 0 }
  proved require every j in 0..children_first.size {
    every i in 0..=j { parent_of(routes, children_first[j]) != children_first[i] }
  }

  claim every id, route in routes { route == Route { ..(old routes)[id], load: route.load } }
  claim adds_up(old routes, routes, children_first)

  for id in children_first {
    parent = routes[id].uplink.to
    routes[parent].load += routes[id].load
  }
}

fn count_hops(edit routes: [Route], parents_first: [RadioId]) {
  proved require lists_each_relay(parents_first, routes.size) and routes[portal].hops == 0
  proved require every j in 0..parents_first.size {
    every i in 0..=j { parent_of(routes, parents_first[i]) != parents_first[j] }
  }

  claim every id, route in routes { route == Route { ..(old routes)[id], hops: route.hops } }
  claim routes[portal].hops == 0
  claim every id in 1..routes.size { is_a_hop_farther(routes, id, routes.size - 1) }

  for at, id in parents_first {
    invariant routes[portal].hops == 0
    invariant every k in 0..at { is_a_hop_farther(routes, parents_first[k], at) }

    parent = routes[id].uplink.to
    routes[id].hops = routes[parent].hops + 1
  }
}

// Each load has grown by the packets that these senders pass to it.
spec fn adds_up(before: [Route], after: [Route], senders: [RadioId]) -> Bool {
  every id, was in before {
    load_of(after, id) >= was.load and load_of(after, id) == was.load + inflow(after, senders, id)
  }
}

// The radio has one more hop than its parent, and no more than the limit.
spec fn is_a_hop_farther(routes: [Route], id: Int, limit: Int) -> Bool {
  parent = parent_of(routes, id)
  0 <= id < routes.size
    and parent < routes.size
    and 0 < routes[id].hops <= limit
    and routes[id].hops == routes[parent].hops + 1
}

proof fn same_inflow(a: [Route], b: [Route], senders: [RadioId]) {
  require every id in senders {
    parent_of(a, id) == parent_of(b, id) and load_of(a, id) == load_of(b, id)
  }

  claim every id in 0..a.size { inflow(a, senders, id) == inflow(b, senders, id) }
}

pub proof fn portal_carries_most(network: Network, tree: Tree, id: Int) {
  require is_tree(network, tree), 0 <= id < network.radios.size
  decreases tree.routes[id].hops
  claim tree.routes[id].load <= tree.routes[portal].load

  if id == portal { return }
  parent = parent_of(tree.routes, id)
  prove tree.routes[id].load <= inflow(tree.routes, tree.parents_first, parent)
  portal_carries_most(network, tree, parent)
}

// Says how short a cycle could possibly be on the chosen routes. It's where the search stops, and
// it tells the user how much a better table could gain.
part lower_bound_proof

import ./conflicts { is_conflict_free }
import ./network { Network, RadioId, is_well_formed, portal }
import ./route_tree { Tree, transmissions_of, is_tree, parent_of }
import ./timetable { Cell, Timetable }
import ./workable { airtime, carries_everything }

// The table gets a cycle's packets along these routes without a conflict, whatever buffers it
// needs.
pub spec fn serves(network: Network, tree: Tree, table: Timetable) -> Bool {
  is_well_formed(network)
    and is_tree(network, tree)
    and is_conflict_free(network, table)
    and carries_everything(tree, table.cells)
}

pub fn shortest_cycle(network: Network, tree: Tree) -> Int {
  claim every table: Timetable {
    if serves(network, tree, table) { table.length >= result }
  }

  crowd = find_crowd(network, tree)
  crowded_transmissions = crowd.sum(id => tree.routes[id].transmissions())
  prove every table: Timetable {
    if serves(network, tree, table) { crowded_transmissions <= table.length * network.channels }
  } by {
    crowd_takes_turns(network, tree, table, crowd)
  }

  max(busiest_radio(network, tree), crowded_transmissions.ceil_div(network.channels))
}

fn busiest_radio(network: Network, tree: Tree) -> Int {
  claim every table: Timetable {
    if serves(network, tree, table) { table.length >= result }
  }

  prove every table: Timetable {
    if serves(network, tree, table) { has_time_for_each_radio(network, tree, table.length) }
  } by {
    radios_take_turns(network, tree, table)
  }

  busy_slots(tree).max() else panic("there's a portal")
}

// A radio needs a slot for each try of each packet that it receives or sends.
pub fn busy_slots(tree: Tree) -> List<Int> {
  claim result.size == tree.routes.size
  claim every id, count in result { count == slots_needed(tree, tree.parents_first, id) }

  var slots = List.filled(tree.routes.size, 0)
  for at, id in tree.parents_first {
    invariant every k, count in slots { count == slots_needed(tree, tree.parents_first[..at], k) }

    route = tree.routes[id]
    slots[id] += route.transmissions()
    slots[route.uplink.to] += route.transmissions()
  }

  slots
}

// Finds the senders of some uplinks that all conflict with each other, so that no two of their
// cells can share a slot and a channel. It takes the uplinks greedily, heaviest first.
fn find_crowd(network: Network, tree: Tree) -> List<RadioId> {
  spec is_routed = is_well_formed(network) and is_tree(network, tree)
  claim if is_routed { is_crowd(network, tree, result) }

  var crowd = List<RadioId>()

  // These say which radios the sender in hand hears, and which its parent does.
  var near_sender = List.filled(network.radios.size, portal), near_parent = copy near_sender
  heaviest_first = tree.parents_first.sorted_by(id => -tree.routes[id].transmissions())
  for at, sender in heaviest_first {
    invariant if is_routed { is_crowd(network, tree, crowd) }
    invariant if is_routed {
      every k in at..heaviest_first.size { not crowd.has(heaviest_first[k]) }
    }

    invariant if is_routed { are_true_marks(network, tree, near_sender, near_parent) }

    parent = tree.routes[sender].uplink.to
    for id in network.radios[sender].hears { near_sender[id] = sender }
    for id in network.radios[parent].hears { near_parent[id] = sender }

    // Two uplinks conflict if they interfere, as those to one parent do, or if one feeds the other.
    conflicts_with_all = crowd.all(other => {
      near_parent[other] == sender
        or near_sender[tree.routes[other].uplink.to] == sender
        or other == parent
        or tree.routes[other].uplink.to == sender
    })

    if conflicts_with_all { crowd.push(sender) }
  }

  crowd
}

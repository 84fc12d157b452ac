// Says how short a cycle could possibly be on the chosen routes. It's where the search stops, and
// it tells the user how much a better table could gain.
import ./network { Network, RadioId, portal }
import ./routing { Tree }

pub fn shortest_cycle(network: Network, tree: Tree) -> Int {
  max(busiest_radio(network, tree), crowded_cells(network, tree).ceil_div(network.channels))
}

// A radio needs a slot for each packet that it receives, and another for each that it sends.
fn busiest_radio(network: Network, tree: Tree) -> Int {
  var most = tree.routes[portal].load
  for id in tree.parents_first {
    most = max(most, 2 * tree.routes[id].load - network.radios[id].sends)
  }

  most
}

// Counts the cells of some uplinks that all conflict with each other, so that no two of those cells
// can share a slot and a channel. It takes the uplinks greedily, heaviest first.
fn crowded_cells(network: Network, tree: Tree) -> Int {
  var crowd = List<RadioId>()

  // These say which radios the sender in hand hears, and which its parent does.
  var near_sender = List.filled(network.radios.size, portal), near_parent = copy near_sender
  for sender in tree.parents_first.sorted_by(id => -tree.routes[id].load) {
    parent = tree.routes[sender].uplink.to
    for id in network.radios[sender].hears { near_sender[id] = sender }
    for id in network.radios[parent].hears { near_parent[id] = sender }

    // Two uplinks conflict if they interfere, as those to one parent do, or if one feeds the other.
    conflicts_with_all = crowd.all(other => {
      near_parent[other] == sender
        or near_sender[tree.routes[other].uplink.to] == sender
        or other == parent
        or tree.routes[other].uplink.to == sender
    })

    if conflicts_with_all { crowd.push(sender) }
  }

  crowd.sum(id => tree.routes[id].load)
}

// Chooses the neighbor that each radio passes its packets to, which makes a tree.
import ./network { Link, Network, RadioId, loss_free, portal }

pub data Route {
  uplink: Link,  // the link to the radio's parent, or for the portal, to itself
  hops: Int,
  load: Int,  // the packets that pass through in a cycle, the radio's own included
}

pub data Tree {
  routes: List<Route>,
  parents_first: List<RadioId>,  // every radio but the portal
}

pub data Unreachable { radio: RadioId }

// Each radio takes a path that needs the fewest transmissions, counting the expected retries. Where
// several tie, it takes the parent with the least to carry, since the busiest radio sets the cycle.
pub fn route(network: Network) -> Tree {
  costs = path_costs(network)
  choices = List.filled_by(network.radios.size, id => {
    network.radios[id].links.filter(link => costs[link.to] + link_cost(link) == costs[id])
  })

  // Children go before their parents, and radios that have no choice before those that do.
  var order = List.filled_by(network.radios.size - 1, i => RadioId(i + 1))
  order.sort_by(id => (-costs[id], choices[id].size))

  var routes = network.radios.map(radio => {
    Route { uplink: Link { to: portal, quality: loss_free }, hops: 0, load: radio.sends }
  })

  for id in order {
    uplink = choices[id].min_by(link => routes[link.to].load) else panic("a path has a first link")
    routes[id].uplink = uplink
    routes[uplink.to].load += routes[id].load
  }

  order.reverse()
  for id in order { routes[id].hops = routes[routes[id].uplink.to].hops + 1 }

  Tree { routes, parents_first: order }
}

// The transmissions that it takes to get a million packets across.
fn link_cost(link: Link) -> Int { 100_000_000 / link.quality }

// Returns the cost of each radio's cheapest path to the portal, by Dijkstra's algorithm.
fn path_costs(network: Network) -> List<Int> {
  var costs: List<Int?> = List.filled(network.radios.size, none)
  var frontier = Heap<(Int, RadioId)>()
  frontier.push((0, portal), (a, b) => a < b)
  while frontier.pop((a, b) => a < b) is some((cost, id)) {
    if costs[id] is not none { continue }
    costs[id] = cost
    for link in network.radios[id].links {
      if costs[link.to] is none {
        frontier.push((cost + link_cost(link), link.to), (a, b) => a < b)
      }
    }
  }

  List.filled_by(costs.size, id => costs[id] else fail Unreachable { radio: RadioId(id) })
}

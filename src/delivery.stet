// Works out how many tries the links need to meet a delivery target.
import ./network { Network, Quality, Target, loss_free }
import ./routing { Route, Tree }
import ./timetable { Tries }

// Chances are worked to 18 decimal places. A loss is rounded up, and the loss that's allowed is
// rounded down, so that nothing looks better than it is.
const certain = 1_000_000_000_000_000_000
const thousandth_of_a_percent = certain / 100_000

type Chance = Int where 0 <= it <= certain

pub spec fn differ_only_in_tries(a: Tree, b: Tree) -> Bool {
  a.parents_first == b.parents_first
    and a.routes.size == b.routes.size
    and every id, route in b.routes { route == Route { ..a.routes[id], tries: route.tries } }
}

// Each radio that makes readings shares the loss that the target allows equally among the lossy
// links on its route. So a link's smallest share comes from the route through it that has the most.
pub fn add_spares(edit tree: Tree, network: Network, target: Target) {
  claim differ_only_in_tries(old tree, tree)

  lossy_links = count_lossy_links(tree)
  most = most_lossy_links(network, tree, lossy_links)
  for id in 1..tree.routes.size {
    edit route = tree.routes[id]
    if most[id] > 0 {
      route.tries = tries_needed(target, route.uplink.quality, most[id])
    }
  }
}

// Returns how many lossy links each radio's route has.
fn count_lossy_links(tree: Tree) -> List<Int> {
  var counts = List.filled(tree.routes.size, 0)
  for id in tree.parents_first {
    uplink = tree.routes[id].uplink
    counts[id] = counts[uplink.to] + Int(uplink.quality != loss_free)
  }

  counts
}

// Returns, for each radio, the most lossy links on the route of any reading that it carries.
fn most_lossy_links(network: Network, tree: Tree, lossy_links: [Int]) -> List<Int> {
  var most = List.filled_by(lossy_links.size, id => {
    if network.radios[id].sends > 0 { lossy_links[id] } else { 0 }
  })

  for id in reverse tree.parents_first {
    parent = tree.routes[id].uplink.to
    most[parent] = max(most[parent], most[id])
  }

  most
}

// The fewest tries that lose no more than a link's share of what the target allows, on a route with
// this many lossy links.
pub fn tries_needed(target: Target, quality: Quality, lossy_links: Int) -> Tries {
  share = (certain - target * thousandth_of_a_percent) / lossy_links
  var tries: Tries = 1, loss = lost_again(certain, quality)
  while loss > share {
    decreases u16.max_value() - tries

    tries += 1
    loss = lost_again(loss, quality)
  }

  tries
}

// Returns the chance that each radio's readings pass every link to the portal, in thousandths of a
// percent, rounded down.
pub fn chances(tree: Tree) -> List<Int> {
  var found: List<Chance> = List.filled(tree.routes.size, certain)
  for id in tree.parents_first {
    route = tree.routes[id]
    passes = certain - loss_after(route.tries, route.uplink.quality)
    found[id] = Chance(i128(found[route.uplink.to]) * passes / certain)
  }

  found.map(chance => chance / thousandth_of_a_percent)
}

fn loss_after(tries: Tries, quality: Quality) -> Chance {
  var loss: Chance = certain
  for _ in 0..tries { loss = lost_again(loss, quality) }
  loss
}

// The chance that a packet is still lost after one more try.
fn lost_again(loss: Chance, quality: Quality) -> Chance {
  Chance((i128(loss) * (100 - quality) + 99) / 100)
}

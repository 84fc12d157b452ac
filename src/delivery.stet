// Works out how many tries the links need to meet a delivery target, and the chances that those
// give.
part delivery_proof

import ./network { Network, Quality, Target, TryLimit, loss_free, portal }
import ./route_tree { Route, Tree, differ_only_in_tries, is_tree, parent_of, tries_of }
import ./timetable { Tries }

// Chances are worked to 18 decimal places. A loss is rounded up, and the loss that's allowed is
// rounded down, so that nothing looks better than it is.
const certain = 1_000_000_000_000_000_000
const thousandth_of_a_percent = certain / 100_000

type Chance = Int where 0 <= it <= certain

// Each try has 100 equally likely outcomes. These are all that a reading's next hops can have.
pub spec fn all_outcomes(routes: [Route], id: Int, hops: Int) -> Int {
  decreases hops
  claim result > 0

  if hops <= 0 { return 1 }
  all_outcomes(routes, parent_of(routes, id), hops - 1) * Int(100).power(tries_of(routes, id))
}

// These are the ones in which no link loses it on every try.
pub spec fn good_outcomes(routes: [Route], id: Int, hops: Int) -> Int {
  decreases hops

  if hops <= 0 { return 1 }
  tries = tries_of(routes, id)
  good_outcomes(routes, parent_of(routes, id), hops - 1)
    * (Int(100).power(tries) - (100 - quality_of(routes, id)).power(tries))
}

// In thousandths of a percent.
pub spec fn printed_chance(routes: [Route], id: Int) -> Int {
  rounded_chance(routes, id, routes.get(id)?.hops else 0) / thousandth_of_a_percent
}

// A reading's true chance, with no rounding, is at least what's printed.
pub proof fn is_never_overstated(routes: [Route], id: Int) {
  require 0 <= id < routes.size

  spec hops = routes[id].hops
  claim printed_chance(routes, id) * all_outcomes(routes, id, hops)
    <= 100_000 * good_outcomes(routes, id, hops)

  chance_is_rounded_down(routes, id, hops)
  mul_monotonic(
    printed_chance(routes, id) * thousandth_of_a_percent,
    rounded_chance(routes, id, hops),
    all_outcomes(routes, id, hops),
  )
}

pub spec fn meets_target(network: Network, tree: Tree, target: Target) -> Bool {
  every id, radio in network.radios {
    if radio.sends > 0 { printed_chance(tree.routes, id) >= target }
  }
}

pub spec fn keeps_limit(tree: Tree, limit: TryLimit) -> Bool {
  every id in 1..tree.routes.size { tree.routes[id].tries <= limit }
}

// However these routes' links are given tries within the limit, some reading misses the target.
pub spec fn is_out_of_reach(network: Network, tree: Tree, target: Target, limit: TryLimit) -> Bool {
  every other: Tree {
    if differ_only_in_tries(tree, other) and keeps_limit(other, limit) {
      not meets_target(network, other, target)
    }
  }
}

// Each radio that makes readings shares the loss that the target allows equally among the lossy
// links on its route. So a link's smallest share comes from the route through it that has the most.
pub fn add_spares(edit tree: Tree, network: Network, target: Target) {
  proved require is_tree(network, tree)
  claim differ_only_in_tries(old tree, tree) and is_tree(network, tree)
  claim meets_target(network, tree, target)

  lossy_links = count_lossy_links(network, tree)
  most = most_carried(network, tree, lossy_links)
  for id in 1..tree.routes.size {
    edit route = tree.routes[id]
    if most[id] > 0 {
      route.tries = tries_needed(target, route.uplink.quality, most[id])
    }
  }

  prove every id in 0..network.radios.size {
    if network.radios[id].sends > 0 { printed_chance(tree.routes, id) >= target }
  } by {
    shares_add_up(network, tree, target, lossy_links, most, id, lossy_links[id])
  }
}

// Cuts each link's tries to the limit. Where that leaves a radio's readings below the target, every
// lossy link of its route gets the limit. Returns whether the target is then met.
pub fn limit_tries(edit tree: Tree, network: Network, target: Target, limit: TryLimit) -> Bool {
  proved require is_tree(network, tree) and meets_target(network, tree, target)
  claim differ_only_in_tries(old tree, tree) and is_tree(network, tree)
  claim if result {
    keeps_limit(tree, limit) and meets_target(network, tree, target)
  } else {
    is_out_of_reach(network, tree, target, limit)
  }

  // A link keeps its tries, or else gets the limit.
  claim every id, route in tree.routes {
    route.tries == (old tree).routes[id].tries or route.tries == limit
  }

  claim if every route in (old tree).routes { route.tries <= limit } { result and tree == old tree }

  for edit route in tree.routes { route.tries = Tries(min(Int(route.tries), limit)) }

  spec cut = tree
  prove is_tree(network, cut)
  missed = shortfalls(network, tree, target)
  for id in 1..tree.routes.size {
    edit route = tree.routes[id]
    if missed[id] > 0 and route.uplink.quality != loss_free { route.tries = Tries(limit) }
  }

  prove differ_only_in_tries(cut, tree) and is_tree(network, tree)
  if shortfalls(network, tree, target).any(amount => amount > 0) {
    proof no_tries_are_enough(network, cut, tree, target, limit, missed)
    return false
  }

  true
}

// Returns the most by which a reading that each radio carries misses the target.
fn shortfalls(network: Network, tree: Tree, target: Target) -> List<Int> {
  proved require is_tree(network, tree)

  most_carried(network, tree, chances(network, tree).map(chance => target - chance))
}

// Returns how many lossy links each radio's route has.
fn count_lossy_links(network: Network, tree: Tree) -> List<Int> {
  proved require is_tree(network, tree)
  claim are_lossy_counts(tree.routes, result)

  var counts = List.filled(network.radios.size, 0)
  for id in tree.parents_first {
    invariant counts[portal] == 0 and every count in counts { count >= 0 }

    uplink = tree.routes[id].uplink
    counts[id] = counts[uplink.to] + Int(uplink.quality != loss_free)
  }

  counts
}

// Given an amount for each radio's readings, returns the most for any reading that each carries.
fn most_carried(network: Network, tree: Tree, amounts: [Int]) -> List<Int> {
  proved require is_tree(network, tree) and amounts.size == tree.routes.size
  claim result.size == amounts.size
  claim every id, radio in network.radios { radio.sends == 0 or result[id] >= amounts[id] }
  claim every id in 1..result.size { is_passed_on(tree.routes, result, id) }
  claim if every id, radio in network.radios { radio.sends == 0 or amounts[id] <= 0 } {
    every amount in result { amount <= 0 }
  }

  var most = List.filled_by(amounts.size, id => {
    if network.radios[id].sends > 0 { amounts[id] } else { 0 }
  })

  for at, id in reverse tree.parents_first {
    invariant every k in at..tree.parents_first.size {
      is_passed_on(tree.routes, most, tree.parents_first[k])
    }

    parent = tree.routes[id].uplink.to
    most[parent] = max(most[parent], most[id])
  }

  most
}

// The fewest tries that lose no more than a link's share of what the target allows, on a route with
// this many lossy links.
pub fn tries_needed(target: Target, quality: Quality, lossy_links: Int) -> Tries {
  require lossy_links > 0
  claim rounded_loss(result, quality) * lossy_links <= allowed_loss(target)
  claim every fewer in 1..Int(result) {
    rounded_loss(fewer, quality) > allowed_loss(target) / lossy_links
  }

  share = (certain - target * thousandth_of_a_percent) / lossy_links
  var tries: Tries = 1, loss = lost_again(certain, quality)
  while loss > share {
    decreases u16.max_value() - tries
    invariant loss == rounded_loss(tries, quality)

    tries += 1
    loss = lost_again(loss, quality)
  }

  tries
}

// Returns the chance that each radio's readings pass every link to the portal, in thousandths of a
// percent, rounded down.
pub fn chances(network: Network, tree: Tree) -> List<Int> {
  claim result.size == network.radios.size
  claim if is_tree(network, tree) {
    every id, chance in result { chance == printed_chance(tree.routes, id) }
  }

  spec (routes, order) = (tree.routes, tree.parents_first)
  var found: List<Chance> = List.filled(network.radios.size, certain)
  for at, id in tree.parents_first {
    invariant if is_tree(network, tree) {
      found[portal] == certain and every k in 0..at {
        found[order[k]] == rounded_chance(routes, order[k], routes[order[k]].hops)
      }
    }

    prove if is_tree(network, tree) {
      parent_of(routes, id) == portal or any k in 0..at { order[k] == parent_of(routes, id) }
    }

    route = tree.routes[id]
    passes = certain - loss_after(route.tries, route.uplink.quality)
    found[id] = Chance(i128(found[route.uplink.to]) * passes / certain)
  }

  found.map(chance => chance / thousandth_of_a_percent)
}

fn loss_after(tries: Tries, quality: Quality) -> Chance {
  claim result == rounded_loss(tries, quality)

  var loss: Chance = certain
  for done in 0..tries {
    invariant loss == rounded_loss(done, quality)

    loss = lost_again(loss, quality)
  }

  loss
}

// The chance that a packet is still lost after one more try.
fn lost_again(loss: Chance, quality: Quality) -> Chance {
  Chance((i128(loss) * (100 - quality) + 99) / 100)
}

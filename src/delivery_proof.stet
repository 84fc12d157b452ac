// Why the printed chances meet the target, and why the true ones are no lower.
part of delivery

spec fn quality_of(routes: [Route], id: Int) -> Quality {
  routes.get(id)?.uplink.quality else loss_free
}

spec fn allowed_loss(target: Target) -> Int { (100_000 - target) * 10_000_000_000_000 }

spec fn rounded_loss(tries: Int, quality: Quality) -> Int {
  decreases tries
  claim 0 <= result <= certain
  claim if tries > 0 and quality == loss_free { result == 0 }

  if tries <= 0 {
    certain
  } else {
    (rounded_loss(tries - 1, quality) * (100 - quality) + 99) / 100
  }
}

spec fn uplink_loss(routes: [Route], id: Int) -> Int {
  rounded_loss(tries_of(routes, id), quality_of(routes, id))
}

spec fn rounded_chance(routes: [Route], id: Int, hops: Int) -> Int {
  decreases hops
  claim 0 <= result <= certain

  if hops <= 0 { return certain }
  rounded_chance(routes, parent_of(routes, id), hops - 1) * (certain - uplink_loss(routes, id))
    / certain
}

// A radio's count is its parent's, and one more if its uplink is lossy.
spec fn is_counted(routes: [Route], lossy_links: [Int], id: Int) -> Bool {
  parent = parent_of(routes, id)
  0 <= id < lossy_links.size
    and parent < lossy_links.size
    and lossy_links[id] == lossy_links[parent] + Int(quality_of(routes, id) != loss_free)
}

spec fn are_lossy_counts(routes: [Route], lossy_links: [Int]) -> Bool {
  lossy_links.size == routes.size > 0
    and lossy_links[portal] == 0
    and (every count in lossy_links { count >= 0 })
    and every id in 1..routes.size { is_counted(routes, lossy_links, id) }
}

spec fn is_passed_on(routes: [Route], most: [Int], id: Int) -> Bool {
  parent = parent_of(routes, id)
  0 <= id < most.size and parent < most.size and most[id] <= most[parent]
}

// The uplink loses no more than its share, of however many.
spec fn keeps_to_share(routes: [Route], target: Target, id: Int, shares: Int) -> Bool {
  if shares > 0 { uplink_loss(routes, id) * shares <= allowed_loss(target) }
}

// A route loses no more than its links do, added up, and that's at most a share for each lossy one.
proof fn shares_add_up(
  network: Network,
  tree: Tree,
  target: Target,
  lossy_links: [Int],
  most: [Int],
  id: Int,
  shares: Int,
) {
  require is_tree(network, tree), are_lossy_counts(tree.routes, lossy_links)
  require most.size == tree.routes.size, 0 <= id < most.size, 0 <= shares <= most[id]
  require every k in 1..most.size {
    is_passed_on(tree.routes, most, k) and keeps_to_share(tree.routes, target, k, most[k])
  }

  decreases tree.routes[id].hops

  spec lost = certain - rounded_chance(tree.routes, id, tree.routes[id].hops)
  claim lost * shares <= lossy_links[id] * allowed_loss(target)
  claim if lossy_links[id] == 0 { lost == 0 }

  if id == portal { return }
  parent = parent_of(tree.routes, id)
  shares_add_up(network, tree, target, lossy_links, most, parent, shares)
  here = uplink_loss(tree.routes, id)
  beyond = certain - rounded_chance(tree.routes, parent, tree.routes[parent].hops)

  // The link keeps to its smallest share, and so to this route's.
  prove here * shares <= allowed_loss(target)
  prove lost <= beyond + here by { mul_nonnegative(beyond, here) }
}

// A reading that misses the target in `best` missed it after the cut too, so its route has the
// limit on every lossy link.
proof fn no_tries_are_enough(
  network: Network,
  cut: Tree,
  best: Tree,
  target: Target,
  limit: TryLimit,
  missed: [Int],
) {
  require is_tree(network, cut), is_tree(network, best), differ_only_in_tries(cut, best)
  require missed.size == cut.routes.size, not meets_target(network, best, target)
  require every id, radio in network.radios {
    radio.sends == 0 or missed[id] >= target - printed_chance(cut.routes, id)
  }

  require every k in 1..missed.size {
    is_passed_on(cut.routes, missed, k)
      and loses_no_more(best.routes, cut.routes, k)
      and (missed[k] <= 0
        or quality_of(best.routes, k) == loss_free
        or best.routes[k].tries == limit)
  }

  claim is_out_of_reach(network, best, target, limit)

  id = range_list(0, missed.size).find_where(k => {
    network.radios[k].sends > 0 and printed_chance(best.routes, k) < target
  }) else return

  // The cut gave it no better a chance, so its route was one of those that got the limit.
  more_tries_deliver_more(network, cut, best, missed, id)
  prove every other: Tree {
    if differ_only_in_tries(best, other) and keeps_limit(other, limit) {
      printed_chance(other.routes, id) < target
    }
  } by {
    prove is_tree(network, other)
    more_tries_deliver_more(network, other, best, missed, id)
  }
}

spec fn loses_no_more(these: [Route], those: [Route], id: Int) -> Bool {
  quality_of(these, id) == loss_free or tries_of(these, id) >= tries_of(those, id)
}

// No link of a radio's route has less in `most` than the radio does, so these cover all of them.
proof fn more_tries_deliver_more(network: Network, a: Tree, b: Tree, most: [Int], id: Int) {
  require is_tree(network, a), differ_only_in_tries(a, b)
  require most.size == a.routes.size, 0 <= id < most.size
  require every k in 1..most.size {
    is_passed_on(a.routes, most, k) and (most[k] < most[id] or loses_no_more(b.routes, a.routes, k))
  }

  decreases a.routes[id].hops

  spec hops = a.routes[id].hops
  claim rounded_chance(a.routes, id, hops) <= rounded_chance(b.routes, id, hops)

  if id == portal { return }
  parent = parent_of(a.routes, id)
  more_tries_deliver_more(network, a, b, most, parent)
  if quality_of(a.routes, id) != loss_free {
    more_tries_lose_less(tries_of(a.routes, id), tries_of(b.routes, id), quality_of(a.routes, id))
  }

  (a_beyond, b_beyond) =
    (rounded_chance(a.routes, parent, hops - 1), rounded_chance(b.routes, parent, hops - 1))
  (a_here, b_here) = (certain - uplink_loss(a.routes, id), certain - uplink_loss(b.routes, id))
  mul_monotonic(a_beyond, b_beyond, a_here)
  mul_monotonic(a_here, b_here, b_beyond)
}

proof fn more_tries_lose_less(fewer: Int, more: Int, quality: Quality) {
  require 0 <= fewer <= more
  decreases more
  claim rounded_loss(more, quality) <= rounded_loss(fewer, quality)

  if fewer < more { more_tries_lose_less(fewer, more - 1, quality) }
}

proof fn loss_is_rounded_up(tries: Int, quality: Quality) {
  decreases tries
  claim certain * (100 - quality).power(tries)
    <= rounded_loss(tries, quality) * Int(100).power(tries)

  if tries <= 0 { return }
  loss_is_rounded_up(tries - 1, quality)
  (before, outcomes) = (rounded_loss(tries - 1, quality), Int(100).power(tries - 1))
  mul_monotonic(certain * (100 - quality).power(tries - 1), before * outcomes, 100 - quality)
}

proof fn chance_is_rounded_down(routes: [Route], id: Int, hops: Int) {
  decreases hops
  claim rounded_chance(routes, id, hops) * all_outcomes(routes, id, hops)
    <= certain * good_outcomes(routes, id, hops)

  if hops <= 0 { return }
  (parent, tries, quality) = (parent_of(routes, id), tries_of(routes, id), quality_of(routes, id))
  chance_is_rounded_down(routes, parent, hops - 1)
  loss_is_rounded_up(tries, quality)
  product_is_rounded_down(
    rounded_chance(routes, parent, hops - 1),
    good_outcomes(routes, parent, hops - 1),
    all_outcomes(routes, parent, hops - 1),
    certain - uplink_loss(routes, id),
    Int(100).power(tries) - (100 - quality).power(tries),
    Int(100).power(tries),
  )
}

// Each of the chances a and b is at most a fraction, which is its good outcomes over all of them.
proof fn product_is_rounded_down(a: Int, a_good: Int, a_all: Int, b: Int, b_good: Int, b_all: Int) {
  require a >= 0, a_all >= 0, a * a_all <= certain * a_good
  require b >= 0, b_all >= 0, b * b_all <= certain * b_good
  claim a * b / certain * (a_all * b_all) <= certain * (a_good * b_good)

  mul_monotonic(a * a_all, certain * a_good, b * b_all)
  mul_monotonic(b * b_all, certain * b_good, certain * a_good)
  mul_monotonic(a * b / certain * certain, a * b, a_all * b_all)
}

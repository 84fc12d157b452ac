// Looks for a short cycle. Finding the shortest is NP-hard, so this is a heuristic.
import ./coloring { Colorer, Tactic }
import ./lower_bound
import ./network { Network, is_well_formed }
import ./route_tree { Tree, is_tree }
import ./timetable { Timetable }
import ./workable { is_workable }

// How many cycles in a row may bring no progress before a length is given up. On random mines, 50
// shortened the cycles by less than 0.1% more.
const max_stalls = 8

// The owner will wait for every length to be tried, up to this many radios and slots.
const max_thorough_radios = 100
const max_thorough_slots = 500

pub spec fn can_be_scheduled(network: Network, tree: Tree) -> Bool {
  is_well_formed(network)
    and is_tree(network, tree)
    and (every radio in network.radios { radio.sends <= radio.buffer })
    and workable.transmission_count(tree) <= u32.max_value()
}

// Returns the shortest table that's found, or one of the survey's length if that's longer.
pub fn schedule(network: Network, tree: Tree) -> Timetable {
  proved require can_be_scheduled(network, tree)
  claim is_workable(network, tree, result)
  claim if network.cycle is some(asked) { result.length >= asked }
  claim if shortest_table(network, tree) returns shortest {
    result.length == max(shortest.length, network.cycle else 0)
  }

  asked = network.cycle else return shortest_table(network, tree)

  // A table that's shorter than it has to be would only keep more packets waiting between cycles.
  // So the search only decides whether the cycle is long enough, and then that length is filled.
  direct = within_one_cycle(network, tree)
  if direct.length <= asked { return Timetable { ..direct, length: asked } }
  found = shorten(network, tree, direct, enough: asked)
  if found.length > asked { return found }

  table = by_any_tactic(network, tree, asked) else found
  Timetable { ..table, length: asked }
}

pub fn shortest_table(network: Network, tree: Tree) -> Timetable {
  proved require can_be_scheduled(network, tree)

  shorten(network, tree, within_one_cycle(network, tree))
}

// Tries the lower bound, which usually works, then bisects, and then tries each length that's left.
// That last step is skipped once the table is down to `enough` slots.
fn shorten(network: Network, tree: Tree, take start: Timetable, enough: u32 = 0) -> Timetable {
  proved require can_be_scheduled(network, tree) and is_workable(network, tree, start)
  claim is_workable(network, tree, result) and result.length <= start.length

  bound = lower_bound.shortest_cycle(network, tree)
  if start.length <= bound { return start }
  if take by_any_tactic(network, tree, u32(bound)) is some(table) { return table }

  best = bisect_by_each_tactic(network, tree, start, bound)
  if best.length <= enough { best } else { try_each_length(network, tree, best, bound) }
}

// Bisecting is slow, so a later tactic only gets its turn if it can save a slot.
fn bisect_by_each_tactic(
  network: Network,
  tree: Tree,
  take start: Timetable,
  bound: Int,
) -> Timetable {
  proved require can_be_scheduled(network, tree) and is_workable(network, tree, start)
  claim is_workable(network, tree, result) and result.length <= start.length

  var best = start
  for turn, tactic in tactics(tree) {
    if best.length <= bound { break }
    if turn > 0 {
      best = pipelined(network, tree, best.length - 1, tactic) else continue
    }

    best = bisect(network, tree, best, bound, tactic)
  }

  best
}

// Looks between the bound and the given table's length.
fn bisect(
  network: Network,
  tree: Tree,
  take start: Timetable,
  bound: Int,
  tactic: Tactic,
) -> Timetable {
  proved require can_be_scheduled(network, tree) and is_workable(network, tree, start)
  claim is_workable(network, tree, result) and result.length <= start.length

  // With spares, a large mine often just misses the bound, and the last slots take the longest to
  // save.
  close_enough = if has_spares(tree) { start.length / 1000 } else { 0 }
  var best = start, too_short = bound
  while too_short + 1 + close_enough < best.length {
    decreases best.length - too_short

    target = (too_short + best.length).ceil_div(2)
    match take pipelined(network, tree, u32(target), tactic) {
      some(table) => best = table
      none => too_short = target
    }
  }

  best
}

// A tactic can fill one length and fail at a longer one, so bisecting can miss the shortest.
fn try_each_length(network: Network, tree: Tree, take start: Timetable, bound: Int) -> Timetable {
  proved require can_be_scheduled(network, tree) and is_workable(network, tree, start)
  claim is_workable(network, tree, result) and result.length <= start.length

  if tree.parents_first.size > max_thorough_radios { return start }
  for slots in bound + 1..=min(Int(start.length) - 1, max_thorough_slots) {
    if take by_any_tactic(network, tree, u32(slots)) is some(table) { return table }
  }

  start
}

fn by_any_tactic(network: Network, tree: Tree, max_slots: u32) -> Timetable? {
  proved require can_be_scheduled(network, tree)
  claim if result is some(table) {
    is_workable(network, tree, table) and table.length <= max_slots
  }

  for tactic in tactics(tree) {
    if take pipelined(network, tree, max_slots, tactic) is some(table) { return table }
  }

  none
}

// In the order that they're tried. Without spares, they'd all do the same.
fn tactics(tree: Tree) -> List<Tactic> {
  if has_spares(tree) { [:most_slots, :most_packets, :in_rounds] } else { [:most_slots] }
}

fn has_spares(tree: Tree) -> Bool { tree.routes.any(route => route.tries > 1) }

// Takes every reading to the portal in the cycle that it was made in, which is always possible.
fn within_one_cycle(network: Network, tree: Tree) -> Timetable {
  proved require can_be_scheduled(network, tree)
  claim is_workable(network, tree, result)

  var colorer = Colorer.new(network, tree, List.filled(network.radios.size, 0), :most_slots)
  colorer.fill(u32.max_value())
  colorer.into_table()
}

// A cycle can be shorter than a tunnel is long, if several cycles' readings are on their way at
// once. This colors one cycle after another, each starting with the packets that the last one left
// in the relays. Once a cycle gives every radio all of its cells, each relay has passed on as much
// as it took in, so that cycle can repeat forever.
fn pipelined(network: Network, tree: Tree, max_slots: u32, tactic: Tactic) -> Timetable? {
  proved require can_be_scheduled(network, tree)
  claim if result is some(table) {
    is_workable(network, tree, table) and table.length <= max_slots
  }

  var leftovers = List.filled(network.radios.size, 0)
  var fewest_missing = Int.max_value(), stalls = 0
  while stalls < max_stalls {
    decreases (fewest_missing, max_stalls - stalls)

    var colorer = Colorer.new(network, tree, leftovers, tactic)
    colorer.fill(max_slots)
    missing = colorer.missing_cells()
    if missing == 0 { return colorer.into_table() }
    stalls = if missing < fewest_missing { 0 } else { stalls + 1 }
    fewest_missing = min(fewest_missing, missing)
    leftovers = colorer.next_leftovers()
  }

  none
}

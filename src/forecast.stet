// Works out how full each relay gets and how long its readings take, once the table has settled
// into repeating itself with every cell in use. Relays send their oldest packet first, and each
// packet is taken to get through on its last try.
part forecast_proof

import ./flow { arrival, back, front }
import ./network { Network, Radio, is_well_formed, portal }
import ./route_tree { Tree, is_tree, load_of, parent_of }
import ./timetable { Cell, Timetable }
import ./workable { is_workable, level }

// In a cycle, a relay's packets line up in this order: those left from the last cycle, its own new
// readings, and those that it receives. A packet's place is its position in that line.
pub data Forecast {
  leftover: Int = 0,         // the packets that it holds between cycles
  peak: Int = 0,             // the most that it ever holds
  delay: Int = 0,            // the most slots that one of its own readings takes
  arrivals: List<Int> = [],  // by place, the slots from the cycle's start until the portal has it
}

pub fn forecast(network: Network, tree: Tree, table: Timetable) -> List<Forecast> {
  claim if can_be_forecast(network, tree, table) { flow.is_sound(network.radios, table, result) }

  var forecasts = buffer_levels(network, table)
  note_places(edit forecasts, network, proof_only(tree), table)
  spec placed = forecasts
  turn_into_times(edit forecasts, network, tree, table)
  prove if can_be_forecast(network, tree, table) {
    flow.is_sound(network.radios, table, forecasts)
  } by {
    timed_is_sound(network, tree, table, placed, forecasts)
  }

  forecasts
}

// Runs a cycle from empty buffers, letting them go below zero. A relay's deepest shortfall is what
// it comes to have left over.
fn buffer_levels(network: Network, table: Timetable) -> List<Forecast> {
  spec is_within_buffers = moves_within_buffers(network, table.cells)
  claim if is_within_buffers { has_levels(network.radios, table.cells, result) }
  claim every found in result { found.arrivals.is_empty() and found.delay == 0 }

  spec (radios, cells) = (network.radios, table.cells)
  var levels = network.radios.map(radio => Int(radio.sends))
  var lowest = List.filled(levels.size, 0), highest = copy levels
  for at, cell in table.cells {
    invariant if is_within_buffers { lowest[portal] == 0 and highest[portal] == 0 }
    invariant if is_within_buffers {
      every id in 1..radios.size { levels[id] == level(radios, cells, at, id) }
    }

    invariant if is_within_buffers {
      every id in 1..radios.size { spans(radios, cells, at, id, lowest[id], highest[id]) }
    }

    levels[cell.sender] -= 1
    lowest[cell.sender] = min(lowest[cell.sender], levels[cell.sender])
    if cell.receiver == portal { continue }
    levels[cell.receiver] += 1
    highest[cell.receiver] = max(highest[cell.receiver], levels[cell.receiver])
  }

  List.filled_by(levels.size, id => Forecast {
    leftover: -lowest[id],
    peak: highest[id] - lowest[id],
  })
}

// Notes where each packet that's sent ends up: its place at the parent, or at the portal, the time.
fn note_places(
  edit forecasts: [Forecast],
  network: Network,
  tree: ProofOnly<Tree>,
  table: Timetable,
) {
  spec can_be_placed = can_be_forecast(network, tree, table)
    and forecasts.size == network.radios.size
    and every found in old forecasts { found.arrivals.is_empty() }
  claim has_same_levels(old forecasts, forecasts)
  claim every id, found in forecasts { found.delay == (old forecasts)[id].delay }
  claim if can_be_placed {
    has_places(network.radios, tree, table, forecasts, table.cells.size)
  }

  claim if can_be_placed { forecasts[portal].arrivals.is_empty() }

  var next_place =
    List.filled_by(forecasts.size, id => { forecasts[id].leftover + network.radios[id].sends })
  for at, cell in table.cells {
    invariant every id, place in next_place {
      place == back(network.radios, forecasts, table.cells, at, id)
    }

    invariant if can_be_placed { has_places(network.radios, tree, table, forecasts, at) }

    ends_up = if cell.receiver == portal { cell.end() } else { next_place[cell.receiver] }
    forecasts[cell.sender].arrivals.push(ends_up)
    next_place[cell.receiver] += 1
  }
}

// Turns places into times, working away from the portal.
fn turn_into_times(edit forecasts: [Forecast], network: Network, tree: Tree, table: Timetable) {
  spec was_placed = is_placed(network, tree, table, old forecasts)
  claim has_same_levels(old forecasts, forecasts)
  claim if was_placed { forecasts[portal] == (old forecasts)[portal] }
  claim if was_placed {
    every id in 1..forecasts.size {
      is_timed(network.radios, tree, table.length, old forecasts, forecasts, id)
    }
  }

  spec order = tree.parents_first
  for at, id in tree.parents_first {
    invariant if was_placed {
      every k in at..order.size { forecasts[order[k]] == (old forecasts)[order[k]] }
    }

    invariant if was_placed {
      every k in 0..at {
        is_timed(network.radios, tree, table.length, old forecasts, forecasts, order[k])
      }
    }

    parent = tree.routes[id].uplink.to
    prove if was_placed {
      places_fit(network.radios, tree, table.length, old forecasts, id)
    } by {
      placed_fits(network, tree, table, old forecasts, id)
    }

    prove if was_placed and parent != portal {
      any k in 0..at { order[k] == parent }
    }

    var arrivals = replace(edit forecasts[id].arrivals, [])
    if parent != portal {
      for edit time in arrivals { time = forecasts[parent].arrivals[time] }
    }

    prove if was_placed { is_steady(arrivals, arrivals.size, table.length) }

    edit own = forecasts[id]
    add_leftovers(edit arrivals, own.leftover, table.length)
    sends = network.radios[id].sends
    if sends > 0 { own.delay = arrivals[own.leftover + sends - 1] }
    own.arrivals = arrivals
  }
}

// The last packets in line are left over, and take the first places of the next cycle.
fn add_leftovers(edit arrivals: List<Int>, leftover: Int, length: u32) {
  spec load = old arrivals.size
  spec leftover_fits = 0 <= leftover <= load
  claim if leftover_fits {
    arrivals.size == load + leftover and (old arrivals).is_prefix_of(arrivals)
  }

  claim if leftover_fits {
    every place in 0..leftover { arrivals[load + place] == arrivals[place] + length }
  }

  claim if leftover_fits and is_steady(old arrivals, load, length) {
    is_steady(arrivals, load, length)
  }

  for place in 0..leftover { arrivals.push(arrivals[place] + length) }
}

// Works out how full each relay gets and how long its readings take, once the table has settled
// into repeating itself with every cell in use. Relays send their oldest packet first.
import ./network { Network, portal }
import ./routing { Tree }
import ./timetable { Timetable }

// In a cycle, a relay's packets line up in this order: those left from the last cycle, its own new
// readings, and those that it receives. A packet's place is its position in that line.
pub data Forecast {
  leftover: Int = 0,         // the packets that it holds between cycles
  peak: Int = 0,             // the most that it ever holds
  delay: Int = 0,            // the most slots that one of its own readings takes
  arrivals: List<Int> = [],  // by place, the slots from the cycle's start until the portal has it
}

pub fn forecast(network: Network, tree: Tree, table: Timetable) -> List<Forecast> {
  var forecasts = buffer_levels(network, table)

  // First note where each packet that's sent ends up: its place at the parent, or at the portal,
  // the time.
  var next_place =
    List.filled_by(forecasts.size, id => { forecasts[id].leftover + network.radios[id].sends })
  for cell in table.cells {
    ends_up = if cell.receiver == portal { Int(cell.slot) + 1 } else { next_place[cell.receiver] }
    forecasts[cell.sender].arrivals.push(ends_up)
    next_place[cell.receiver] += 1
  }

  // Then turn places into times, working away from the portal.
  for id in tree.parents_first {
    parent = tree.routes[id].uplink.to
    var arrivals = replace(edit forecasts[id].arrivals, [])
    if parent != portal {
      for edit arrival in arrivals { arrival = forecasts[parent].arrivals[arrival] }
    }

    // The last packets in line are left over, and take the first places of the next cycle.
    edit own = forecasts[id]
    for place in 0..own.leftover { arrivals.push(arrivals[place] + table.length) }

    sends = network.radios[id].sends
    if sends > 0 { own.delay = arrivals[own.leftover + sends - 1] }
    own.arrivals = arrivals
  }

  forecasts
}

// Runs a cycle from empty buffers, letting them go below zero. A relay's deepest shortfall is what
// it comes to have left over.
fn buffer_levels(network: Network, table: Timetable) -> List<Forecast> {
  var levels = network.radios.map(radio => Int(radio.sends))
  var lowest = List.filled(levels.size, 0), highest = copy levels
  for cell in table.cells {
    levels[cell.sender] -= 1
    lowest[cell.sender] = min(lowest[cell.sender], levels[cell.sender])
    if cell.receiver == portal { continue }
    levels[cell.receiver] += 1
    highest[cell.receiver] = max(highest[cell.receiver], levels[cell.receiver])
  }

  List.filled_by(levels.size, id => Forecast {
    leftover: -lowest[id],
    peak: highest[id] - lowest[id],
  })
}

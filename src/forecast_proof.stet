// Why the forecasts for a workable table pass their check. There's a term for what each of the
// three passes has done.
part of forecast

pub spec fn can_be_forecast(network: Network, tree: Tree, table: Timetable) -> Bool {
  is_well_formed(network) and is_tree(network, tree) and is_workable(network, tree, table)
}

// Each cell moves a packet from a relay to another radio, and the buffers have room for them.
spec fn moves_within_buffers(network: Network, cells: [Cell]) -> Bool {
  is_well_formed(network)
    and workable.fits_buffers(network.radios, cells)
    and every cell in cells { cell.sender != portal and cell.sender != cell.receiver }
}

// A relay's levels have stayed between these two so far, and no level, early or late, is more than
// its buffer from them.
spec fn spans(
  radios: [Radio],
  cells: [Cell],
  done: Int,
  id: Int,
  lowest: Int,
  highest: Int,
) -> Bool {
  0 <= id < radios.size
    and -front(cells, done, id) <= lowest <= 0
    and highest - lowest <= radios[id].buffer
    and (every at in 0..=done { lowest <= level(radios, cells, at, id) <= highest })
    and every at in 0..=cells.size {
      level(radios, cells, at, id) - lowest <= radios[id].buffer
        and highest - level(radios, cells, at, id) <= radios[id].buffer
    }
}

// With its leftovers, each relay stays between empty and its peak.
spec fn has_levels(radios: [Radio], cells: [Cell], forecasts: [Forecast]) -> Bool {
  forecasts.size == radios.size > 0
    and forecasts[portal].leftover == 0
    and forecasts[portal].peak == 0
    and every id in 1..radios.size {
      Forecast { leftover, peak, .. } = forecasts[id]
      0 <= leftover <= front(cells, cells.size, id)
        and peak <= radios[id].buffer
        and every done in 0..=cells.size { 0 <= leftover + level(radios, cells, done, id) <= peak }
    }
}

spec fn has_same_levels(before: [Forecast], after: [Forecast]) -> Bool {
  before.size == after.size and every id, was in before {
    after[id].leftover == was.leftover and after[id].peak == was.peak
  }
}

spec fn never_falls(numbers: [Int]) -> Bool {
  every j in 0..numbers.size {
    every i in 0..j { numbers[i] <= numbers[j] }
  }
}

// Where the packets of the first `done` cells end up has been noted, and each radio's notes are in
// order.
spec fn has_places(
  radios: [Radio],
  tree: Tree,
  table: Timetable,
  forecasts: [Forecast],
  done: Int,
) -> Bool {
  cells = table.cells
  0 <= done <= cells.size
    and (every at in 0..done { is_noted(radios, cells, forecasts, at) })
    and every id in 1..forecasts.size {
      places = forecasts[id].arrivals
      parent = parent_of(tree.routes, id)
      places.size == front(cells, done, id) and never_falls(places) and every place in places {
        if parent == portal {
          0 < place <= table.length and every later in done..cells.size {
            if cells[later].receiver == portal { place <= cells[later].slot }
          }
        } else {
          back(radios, forecasts, cells, 0, parent)
            <= place
            < back(radios, forecasts, cells, done, parent)
        }
      }
    }
}

spec fn is_noted(radios: [Radio], cells: [Cell], forecasts: [Forecast], at: Int) -> Bool {
  if not (0 <= at < cells.size and cells[at].sender < forecasts.size) { return false }
  Cell { sender, receiver, .. } = cells[at]
  ends_up = if receiver == portal {
    cells[at].end()
  } else {
    back(radios, forecasts, cells, at, receiver)
  }

  front(cells, at, sender) < forecasts[sender].arrivals.size
    and forecasts[sender].arrivals[front(cells, at, sender)] == ends_up
}

spec fn is_placed(network: Network, tree: Tree, table: Timetable, forecasts: [Forecast]) -> Bool {
  can_be_forecast(network, tree, table)
    and has_levels(network.radios, table.cells, forecasts)
    and has_places(network.radios, tree, table, forecasts, table.cells.size)
    and every found in forecasts { found.delay == 0 }
}

// A radio's packets end up in order, among those that its parent takes in during one cycle.
spec fn places_fit(radios: [Radio], tree: Tree, length: Int, placed: [Forecast], id: Int) -> Bool {
  parent = parent_of(tree.routes, id)
  if not (0 <= id < radios.size == placed.size and parent < placed.size) { return false }
  places = placed[id].arrivals
  places.size == load_of(tree.routes, id)
    and 0 <= placed[id].leftover <= places.size
    and placed[parent].leftover >= 0
    and never_falls(places)
    and every place in places {
      if parent == portal {
        0 < place <= length
      } else {
        0 <= place - placed[parent].leftover < load_of(tree.routes, parent)
      }
    }
}

proof fn placed_fits(network: Network, tree: Tree, table: Timetable, placed: [Forecast], id: Int) {
  require is_placed(network, tree, table, placed), 0 < id < placed.size
  claim places_fit(network.radios, tree, table.length, placed, id)

  workable.receives_its_load(network, tree, table.cells, parent_of(tree.routes, id))
}

// Packets arrive in order, and those that are up to a cycle's load apart arrive within a cycle of
// each other.
spec fn is_steady(times: [Int], load: Int, length: Int) -> Bool {
  (every time in times { time >= 0 }) and never_falls(times) and every j in 0..times.size {
    every i in 0..j {
      if j <= i + load { times[j] <= times[i] + length }
    }
  }
}

// The radio's places have been turned into times.
spec fn is_timed(
  radios: [Radio],
  tree: Tree,
  length: Int,
  placed: [Forecast],
  timed: [Forecast],
  id: Int,
) -> Bool {
  parent = parent_of(tree.routes, id)
  if not (0 <= id < radios.size == placed.size
      and placed.size == timed.size
      and parent < timed.size) {
    return false
  }

  Forecast { leftover, delay, arrivals, .. } = timed[id]
  load = load_of(tree.routes, id)
  placed[id].arrivals.size == load
    and leftover >= 0
    and arrivals.size == load + leftover
    and is_steady(arrivals, load, length)
    and (every k, place in placed[id].arrivals {
      arrivals[k] == if parent == portal { place } else { arrival(timed[parent], place) }
    })
    and (every place in 0..leftover { arrivals[load + place] == arrivals[place] + length })
    and delay
      == if radios[id].sends == 0 { 0 } else { arrival(timed[id], leftover + radios[id].sends - 1) }
}

spec fn is_all_timed(
  network: Network,
  tree: Tree,
  table: Timetable,
  placed: [Forecast],
  timed: [Forecast],
) -> Bool {
  is_placed(network, tree, table, placed)
    and has_same_levels(placed, timed)
    and timed[portal] == placed[portal]
    and every id in 1..timed.size {
      is_timed(network.radios, tree, table.length, placed, timed, id)
    }
}

proof fn timed_is_sound(
  network: Network,
  tree: Tree,
  table: Timetable,
  placed: [Forecast],
  timed: [Forecast],
) {
  require is_all_timed(network, tree, table, placed, timed), placed[portal].arrivals.is_empty()
  claim flow.is_sound(network.radios, table, timed)

  spec (radios, cells) = (network.radios, table.cells)
  prove every id in 1..radios.size { level(radios, cells, 0, id) == radios[id].sends }
  prove every at in 0..cells.size { flow.moves_well(radios, timed, cells, at) } by {
    timed_moves_well(network, tree, table, placed, timed, at)
  }

  prove every id in 1..radios.size {
    flow.ends_well(
      timed[id],
      table.length,
      front(cells, cells.size, id),
      back(radios, timed, cells, cells.size, id),
    )
  } by {
    workable.receives_its_load(network, tree, cells, id)
  }
}

proof fn timed_moves_well(
  network: Network,
  tree: Tree,
  table: Timetable,
  placed: [Forecast],
  timed: [Forecast],
  at: Int,
) {
  require is_all_timed(network, tree, table, placed, timed), 0 <= at < table.cells.size
  claim flow.moves_well(network.radios, timed, table.cells, at)

  spec (radios, cells) = (network.radios, table.cells)
  Cell { sender, receiver, .. } = cells[at]
  placed_fits(network, tree, table, placed, sender)
}

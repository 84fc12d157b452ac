// Checks forecasts against a table, by going through one cycle. What it establishes is all that the
// simulation's proof needs, so the code that makes forecasts doesn't have to be trusted.
import ./forecast { Forecast }
import ./network { Radio, portal }
import ./timetable { Cell, Timetable }

pub type Breach =
  | bad_start(Int)  // this radio's forecast is wrong as the cycle begins
  | bad_cell(Int)   // this cell sends from an empty relay, overfills one or arrives too late
  | bad_end(Int)    // this radio doesn't end the cycle as it began

// The place in line of the next packet that a radio will send, once `done` cells have passed.
pub spec fn front(cells: [Cell], done: Int, id: Int) -> Int {
  claim result >= 0

  if not 0 < done <= cells.size { return 0 }
  front(cells, done - 1, id) + if cells[done - 1].sender == id { 1 } else { 0 }
}

pub spec fn received(cells: [Cell], done: Int, id: Int) -> Int {
  claim result >= 0

  if not 0 < done <= cells.size { return 0 }
  received(cells, done - 1, id) + if cells[done - 1].receiver == id { 1 } else { 0 }
}

// The place in line of the next packet that it will receive.
pub spec fn back(radios: [Radio], forecasts: [Forecast], cells: [Cell], done: Int, id: Int) -> Int {
  if not (0 <= id < radios.size and id < forecasts.size) { return 0 }
  forecasts[id].leftover + radios[id].sends + received(cells, done, id)
}

pub spec fn arrival(forecast: Forecast, place: Int) -> Int { forecast.arrivals.get(place) else 0 }

// A relay has room for its new readings, the last of them arrives in time, and no packet arrives
// before one that's ahead of it.
pub spec fn starts_well(radio: Radio, forecast: Forecast) -> Bool {
  held = forecast.leftover + radio.sends
  forecast.leftover >= 0
    and forecast.delay >= 0
    and held <= forecast.peak <= radio.buffer
    and held <= forecast.arrivals.size
    and (radio.sends == 0 or arrival(forecast, held - 1) <= forecast.delay)
    and every j in 0..forecast.arrivals.size {
      every i in 0..j { forecast.arrivals[i] <= forecast.arrivals[j] }
    }
}

// The sender has a packet and the receiver has room, and the packet's new place gets it to the
// portal as early as its old one promised.
pub spec fn moves_well(radios: [Radio], forecasts: [Forecast], cells: [Cell], at: Int) -> Bool {
  if not 0 <= at < cells.size { return false }
  Cell { sender, receiver, .. } = cells[at]
  if not (0 < sender < forecasts.size and receiver < forecasts.size) { return false }
  from = front(cells, at, sender)
  to = back(radios, forecasts, cells, at, receiver)
  promised = arrival(forecasts[sender], from)
  sender != receiver
    and from < back(radios, forecasts, cells, at, sender)
    and if receiver == portal {
      cells[at].end() <= promised
    } else {
      to - front(cells, at, receiver) < forecasts[receiver].peak
        and to < forecasts[receiver].arrivals.size
        and arrival(forecasts[receiver], to) <= promised
    }
}

// What's left moves to the front of the next cycle's line, and arrives no later for it.
pub spec fn ends_well(forecast: Forecast, length: Int, sent: Int, lined_up: Int) -> Bool {
  lined_up - sent == forecast.leftover and every place in 0..forecast.leftover {
    arrival(forecast, place) + length <= arrival(forecast, sent + place)
  }
}

pub spec fn is_sound(radios: [Radio], table: Timetable, forecasts: [Forecast]) -> Bool {
  cells = table.cells
  forecasts.size == radios.size
    and radios.size > 0
    and radios[portal].sends == 0
    and (every id in 0..radios.size { starts_well(radios[id], forecasts[id]) })
    and (every at in 0..cells.size { moves_well(radios, forecasts, cells, at) })
    and every id in 1..radios.size {
      ends_well(
        forecasts[id],
        table.length,
        front(cells, cells.size, id),
        back(radios, forecasts, cells, cells.size, id),
      )
    }
}

pub fn check(radios: [Radio], table: Timetable, forecasts: [Forecast]) {
  require forecasts.size == radios.size, radios.size > 0
  claim succeeds == is_sound(radios, table, forecasts)

  if radios[portal].sends != 0 { fail Breach.bad_start(portal) }
  for id, radio in radios {
    invariant every k in 0..id { starts_well(radios[k], forecasts[k]) }

    if not check_start(radio, forecasts[id]) { fail Breach.bad_start(id) }
  }

  cells = table.cells
  var fronts = List.filled(radios.size, 0)
  var backs = List.filled_by(radios.size, id => forecasts[id].leftover + radios[id].sends)
  for at, cell in cells {
    invariant every id in 0..radios.size {
      fronts[id] == front(cells, at, id) and backs[id] == back(radios, forecasts, cells, at, id)
    }

    invariant every k in 0..at { moves_well(radios, forecasts, cells, k) }

    if not check_move(cell, forecasts, fronts, backs) { fail Breach.bad_cell(at) }
    fronts[cell.sender] += 1
    backs[cell.receiver] += 1
  }

  for id in 1..radios.size {
    if not check_end(forecasts[id], table.length, fronts[id], backs[id]) { fail Breach.bad_end(id) }
  }
}

fn check_start(radio: Radio, forecast: Forecast) -> Bool {
  claim result == starts_well(radio, forecast)

  held = forecast.leftover + radio.sends
  forecast.leftover >= 0
    and forecast.delay >= 0
    and held <= forecast.peak <= radio.buffer
    and held <= forecast.arrivals.size
    and (radio.sends == 0 or forecast.arrivals[held - 1] <= forecast.delay)
    and forecast.arrivals.is_sorted()
}

fn check_move(cell: Cell, forecasts: [Forecast], fronts: [Int], backs: [Int]) -> Bool {
  Cell { sender, receiver, .. } = cell
  if sender == portal or sender == receiver or fronts[sender] >= backs[sender] { return false }
  promised = forecasts[sender].arrivals[fronts[sender]]
  if receiver == portal { return cell.end() <= promised }
  backs[receiver] - fronts[receiver] < forecasts[receiver].peak
    and forecasts[receiver].arrivals.get(backs[receiver]) is some(arrives)
    and arrives <= promised
}

fn check_end(forecast: Forecast, length: Int, sent: Int, lined_up: Int) -> Bool {
  claim result == ends_well(forecast, length, sent, lined_up)

  if lined_up - sent != forecast.leftover { return false }
  for place in 0..forecast.leftover {
    if forecast.arrivals[place] + length > forecast.arrivals[sent + place] { return false }
  }

  true
}

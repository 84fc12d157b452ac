import ./testing/tunnels { tunnel }
import ./survey
import ./timetable { Tries }

// Checks a table of two slots, for a tunnel of five relays and two channels. Each cell is given as
// (slot, channel, sender, receiver).
fn verdict(cells: [(u32, u16, u32, u32)]) -> Conflict? {
  network = survey.parse(tunnel([1, 1, 1, 1, 1], "channels 2"))
  table = Timetable {
    length: 2,
    cells: cells.map(((slot, channel, sender, receiver)) => Cell {
      slot,
      channel,
      sender,
      receiver,
    }),
  }

  check(network, table) catch conflict { return conflict }
  none
}

test "cells that interfere need another slot, another channel or more rock" {
  expect verdict([(0, 0, 1, 0), (0, 0, 3, 2)]) == :interference(1)
  expect verdict([(0, 0, 3, 2), (0, 0, 1, 0)]) == :interference(0)
  expect verdict([(0, 0, 1, 0), (1, 0, 3, 2)]) is none
  expect verdict([(0, 0, 1, 0), (0, 1, 3, 2)]) is none
  expect verdict([(0, 0, 1, 0), (0, 0, 4, 3)]) is none
}

test "a radio does one thing in a slot, whatever the channels" {
  expect verdict([(0, 0, 1, 0), (0, 1, 2, 1)]) == :radio_busy(0)
  expect verdict([(0, 0, 1, 2), (0, 1, 3, 2)]) == :radio_busy(0)
  expect verdict([(0, 0, 2, 1), (0, 1, 2, 3)]) == :radio_busy(0)
}

test "a cell has to be in order, and use a slot, a channel and a link that exist" {
  expect verdict([(1, 0, 1, 0), (0, 0, 5, 4), (1, 1, 2, 1)]) == :misplaced(1)
  expect verdict([(2, 0, 1, 0)]) == :misplaced(0)
  expect verdict([(0, 2, 1, 0)]) == :misplaced(0)
  expect verdict([(0, 0, each(0, 2, 6), 0)]) == :no_such_link(0)
}

// Checks a table of six slots for that tunnel. Each hop is toward the portal, and is given as
// (slot, channel, tries, sender).
fn verdict_with_spares(hops: [(u32, u16, Tries, u32)]) -> Conflict? {
  network = survey.parse(tunnel([1, 1, 1, 1, 1], "channels 2"))
  cells = hops.map(((slot, channel, tries, sender)) => {
    Cell { slot, channel, tries, sender, receiver: sender - 1 }
  })

  check(network, Timetable { length: 6, cells }) catch conflict { return conflict }
  none
}

test "a spare keeps its radios and its channel, and has to be within the cycle" {
  expect verdict_with_spares([(0, 0, 3, 2), (2, 1, 3, 1)]) == :radio_busy(0)
  expect verdict_with_spares([(0, 0, 3, 2), (3, 0, 3, 1)]) is none
  expect verdict_with_spares([(0, 0, 3, 2), (3, 0, 4, 1)]) == :misplaced(1)
  expect verdict_with_spares([(0, 0, 5, 1), (1, 1, 1, 3), (4, 0, 1, 3)]) == :interference(2)
  expect verdict_with_spares([(0, 0, 5, 3), (1, 1, 1, 1), (4, 0, 1, 1)]) == :interference(0)
  expect verdict_with_spares([(0, 0, 5, 3), (1, 1, 1, 1), (5, 0, 1, 1)]) is none
}

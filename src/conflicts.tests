import ./survey
import ./testing/tunnels { tunnel }
import ./timetable { Tries }

// Checks a table for a tunnel of five relays and two channels.
fn verdict(cells: [Cell], length: u32 = 2) -> Conflict? {
  network = survey.parse(tunnel([1, 1, 1, 1, 1], "channels 2"))
  check(network, Timetable { length, cells }) catch conflict { return conflict }
  none
}

fn cell(slot: u32, channel: u16, sender: RadioId, receiver: RadioId, tries: Tries = 1) -> Cell {
  Cell { slot, channel, tries, sender, receiver }
}

test "cells that interfere need another slot, another channel or more rock" {
  expect verdict([cell(0, 0, 1, 0), cell(0, 0, 3, 2)]) == :interference(1)
  expect verdict([cell(0, 0, 3, 2), cell(0, 0, 1, 0)]) == :interference(0)
  expect verdict([cell(0, 0, 1, 0), cell(1, 0, 3, 2)]) is none
  expect verdict([cell(0, 0, 1, 0), cell(0, 1, 3, 2)]) is none
  expect verdict([cell(0, 0, 1, 0), cell(0, 0, 4, 3)]) is none
}

test "a radio does one thing in a slot, whatever the channels" {
  expect verdict([cell(0, 0, 1, 0), cell(0, 1, 2, 1)]) == :radio_busy(0)
  expect verdict([cell(0, 0, 1, 2), cell(0, 1, 3, 2)]) == :radio_busy(0)
  expect verdict([cell(0, 0, 2, 1), cell(0, 1, 2, 3)]) == :radio_busy(0)
}

test "a cell has to be in order, and use a slot, a channel and a link that exist" {
  expect verdict([cell(1, 0, 1, 0), cell(0, 0, 5, 4), cell(1, 1, 2, 1)]) == :misplaced(1)
  expect verdict([cell(2, 0, 1, 0)]) == :misplaced(0)
  expect verdict([cell(0, 2, 1, 0)]) == :misplaced(0)
  expect verdict([cell(0, 0, each(0, 2, 6), 0)]) == :no_such_link(0)
}

test "a spare keeps its radios and its channel, and has to be within the cycle" {
  expect verdict([cell(0, 0, 2, 1, tries: 3), cell(2, 1, 1, 0, tries: 3)], 6) == :radio_busy(0)
  expect verdict([cell(0, 0, 2, 1, tries: 3), cell(3, 0, 1, 0, tries: 3)], 6) is none
  expect verdict([cell(0, 0, 2, 1, tries: 3), cell(3, 0, 1, 0, tries: 4)], 6) == :misplaced(1)
  expect verdict([cell(0, 0, 1, 0, tries: 5), cell(1, 1, 3, 2), cell(4, 0, 3, 2)], 6)
    == :interference(2)
  expect verdict([cell(0, 0, 3, 2, tries: 5), cell(1, 1, 1, 0), cell(4, 0, 1, 0)], 6)
    == :interference(0)
  expect verdict([cell(0, 0, 3, 2, tries: 5), cell(1, 1, 1, 0), cell(5, 0, 1, 0)], 6) is none
}

import ./routing
import ./survey
import ./testing/tunnels { in_turn, tunnel }

// Returns each relay's (leftover, peak, delay), if a tunnel's relays send in the given order.
fn outlook(sends: [Int], senders: [u32]) -> List<(Int, Int, Int)> {
  network = survey.parse(tunnel(sends, ""))
  forecasts = forecast(network, routing.route(network), in_turn(senders))
  forecasts[1..].map(found => (found.leftover, found.peak, found.delay))
}

test "a reading climbs three hops in a cycle if the slots are in order" {
  expect outlook([0, 0, 1], [3, 2, 1]) == [(0, 1, 0), (0, 1, 0), (0, 1, 3)]
}

test "it climbs one hop in a cycle if they're the wrong way around" {
  expect outlook([0, 0, 1], [1, 2, 3]) == [(1, 1, 0), (1, 1, 0), (0, 1, 7)]
}

test "a relay's own reading waits behind what's left over" {
  expect outlook([1, 1], [1, 1, 2]) == [(1, 2, 2), (0, 1, 4)]
}

test "the delay is that of a radio's last reading" {
  expect outlook([1, 2], [2, 2, 1, 1, 1]) == [(0, 3, 3), (0, 2, 5)]
}

test "a reading is taken to get through on its last try" {
  network = survey.parse(tunnel([0, 1], ""))
  cells: List<Cell> = [
    Cell { slot: 0, channel: 0, tries: 2, sender: 2, receiver: 1 },
    Cell { slot: 2, channel: 0, tries: 3, sender: 1, receiver: 0 },
  ]
  expect forecast(network, routing.route(network), Timetable { length: 5, cells })[2].delay == 5
}

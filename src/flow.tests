import ./forecast
import ./routing
import ./survey
import ./testing/tunnels { in_turn, tunnel }

// Checks a tunnel whose relays send in the given order, after `tamper` has changed the forecasts.
fn verdict(sends: [Int], senders: [u32], tamper: fn(edit List<Forecast>)) -> Breach? {
  network = survey.parse(tunnel(sends, "buffer 2"))
  table = in_turn(senders)
  var forecasts = forecast.forecast(network, routing.route(network), table)
  tamper(edit forecasts)
  check(network.radios, table, forecasts) catch breach { return breach }
  none
}

test "accepts true forecasts, whatever the order of the slots" {
  expect verdict([0, 0, 1], each([3, 2, 1], [1, 2, 3], [2, 3, 1]), (edit _) => {}) is none
}

test "rejects a table that overflows a relay, or sends more than it has" {
  expect verdict([1, 2], [2, 2, 1, 1, 1], (edit _) => {}) == :bad_start(1)
  expect verdict([1], [1, 1], (edit _) => {}) == :bad_end(1)
}

test "rejects forecasts that promise too much" {
  expect verdict([0, 1], [2, 1], (edit found) => found[2].delay = 1) == :bad_start(2)
  expect verdict([0, 1], [2, 1], (edit found) => found[1].peak = 0) == :bad_cell(0)
  expect verdict([0, 1], [2, 1], (edit found) => found[2].arrivals[0] = 1) == :bad_cell(0)
  expect verdict([0, 1], [2, 1], (edit found) => found[1].arrivals[0] = 1) == :bad_cell(1)
  expect verdict([0, 1], [1, 2], (edit found) => found[1].leftover = 0) == :bad_cell(0)
  expect verdict([0, 1], [1, 2], (edit found) => found[1].arrivals[1] = 2) == :bad_end(1)
}

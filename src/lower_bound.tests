import ./planner
import ./survey
import ./testing/tunnels { tunnel }

fn bound(text: Str) -> Int {
  network = survey.parse(text)
  shortest_cycle(network, planner.choose_routes(network))
}

test "the busiest relay sets it, or on one channel, three links in a row" {
  expect bound(tunnel([1, 1, 1, 1, 1], "channels 2")) == 9
  expect bound(tunnel([1, 1, 1, 1, 1], "channels 1")) == 12
  expect bound(tunnel([0, 0, 0, 0, 1], "channels 2")) == 2
  expect bound(tunnel([0, 0, 0, 0, 1], "channels 1")) == 3
}

test "the portal takes one packet at a time, however many channels there are" {
  expect bound("portal p\nchannels 9\nradio a sends 2\nradio b sends 3\nlink a p b") == 5
}

test "spares count, for a radio and for links that take turns" {
  mine = "portal p\ndeliver 99%\nradio a sends 0\nradio b sends 0\nradio c sends 2\n"
    + "link p a 90%\nlink a b\nlink b c 50%"
  expect bound("{mine}\nchannels 2") == 2 * (1 + 8)
  expect bound("{mine}\nchannels 1") == 2 * (3 + 1 + 8)
}

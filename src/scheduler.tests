import ./mines { tunnel }
import ./routing
import ./survey

fn table_for(text: Str) -> Timetable {
  network = survey.parse(text)
  schedule(network, routing.route(network))
}

// Both lengths are known to be the shortest: the first radio handles 2n - 1 packets, and on one
// channel the first three links have to take turns.
test "a tunnel of n sensors takes 2n - 1 slots, or 3n - 3 on one channel" {
  n = each(2, 3, 10, 25)
  buffer = each(1, 4)
  sends = List.filled(n, 1)
  expect table_for(tunnel(sends, "channels 2\nbuffer {buffer}")).length == 2 * n - 1
  expect table_for(tunnel(sends, "channels 1\nbuffer {buffer}")).length == 3 * n - 3
}

test "two tunnels reuse a slot and a channel, unless they hear each other" {
  apart = """
    portal p
    radio a sends 0
    radio b sends 1
    radio c sends 1
    link b a p c
    """
  expect table_for(apart).length == 2
  expect table_for("{apart}\ninterfere a c").length == 3
  expect table_for("{apart}\ninterfere a c\nchannels {each(2, 64, 65)}").length == 2
}

test "refuses a radio that can't hold its own readings, or a network with none" {
  expect table_for(tunnel([2, 3], "buffer 2")) fails :overfull(2)
  expect table_for(tunnel([0, 0], "")) fails :no_traffic
  expect table_for("portal p") fails :no_traffic
}

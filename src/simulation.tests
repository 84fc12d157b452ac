import ./forecast
import ./planner
import ./survey
import ./testing/tunnels { in_turn, tunnel }

// Runs a thousand cycles in a tunnel whose relays send in the given order, and hold two packets.
fn tallies(sends: [Int], senders: [u32], load: Percent, first_link: Quality) -> List<Tally> {
  network = survey.parse(tunnel(sends, "buffer 2"))
  var qualities: List<Quality> = List.filled(network.radios.size, 100)
  qualities[1] = first_link
  table = in_turn(senders)
  forecasts = forecast.forecast(network, planner.choose_routes(network), table)
  plan = Plan.accept(network, table, forecasts)
  run(plan, Conditions { cycles: 1000, load, qualities, seed: 1 })
}

test "delivers every reading, including those that are under way at the end" {
  expect tallies([0, 0, 1], [1, 2, 3], 100, 100) == [
    Tally {},
    Tally { peak: 1 },
    Tally { peak: 1 },
    Tally { made: 1000, delivered: 1000, worst_delay: 7, peak: 1 },
  ]
}

test "a full relay drops the newcomer, and keeps what it has" {
  var mine = Mine.new(2)
  for made_at in 0..3 { mine.store(1, 2, Packet { source: 1, made_at }) }
  expect mine.tallies == [Tally {}, Tally { peak: 2, dropped: 1 }]
  expect mine.queues[1].map(packet => packet.made_at) == [0, 1]
}

test "a lossy link at full load passes only its share, and the rest is dropped" {
  [_, relay, sensor] = tallies([0, 1], [2, 1], 100, 70) else panic("there are three radios")
  expect 650 < sensor.delivered < 750
  expect sensor.delivered + relay.dropped == 1000
  expect 250 < relay.retries < 350 and sensor.retries == 0
}

test "a light load leaves cells for retries" {
  [_, relay, sensor] = tallies([0, 1], [2, 1], 10, 90) else panic("there are three radios")
  expect 70 < sensor.made < 130
  expect sensor.delivered == sensor.made and relay.retries > 0 and sensor.worst_delay > 2
}

// Two tries lose a quarter, and the spare is needed half of the time.
test "with a target, a spare repeats a lost packet, and the sender gives it up after that" {
  network =
    survey.parse("portal p\ndeliver 75%\nradio a sends 0\nradio b sends 1\nlink p a 50%\nlink a b")
  plan = planner.make_plan(network, planner.choose_routes(network))
  conditions = Conditions { cycles: 1000, load: 100, qualities: [100, 50, 100], seed: 1 }
  [_, relay, sensor] = run(plan, conditions) else panic("there are three radios")
  expect 700 < sensor.delivered < 800 and sensor.delivered + relay.dropped == 1000
  expect 450 < relay.retries < 550 and sensor.retries == 0
  expect relay.peak == 1 and sensor.worst_delay == 3
}

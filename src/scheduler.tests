import random
import ./planner { Outcome, Refusal, outcome_of }
import ./testing/draw
import ./testing/mines { Mine }
import ./testing/tunnels { tunnel }

// Both lengths are known to be the shortest: the first radio handles 2n - 1 packets, and on one
// channel the first three links have to take turns.
test "a tunnel of n sensors takes 2n - 1 slots, or 3n - 3 on one channel" {
  n = each(2, 3, 10, 25)
  buffer = each(1, 4)
  sends = List.filled(n, 1)
  expect outcome_of(tunnel(sends, "channels 2\nbuffer {buffer}")).length == 2 * n - 1
  expect outcome_of(tunnel(sends, "channels 1\nbuffer {buffer}")).length == 3 * n - 3
}

test "a lone sensor far down a tunnel gets a short cycle, and its readings never wait" {
  (channels, length) = each((1, 3), (2, 2))
  outcome = outcome_of(tunnel(List.filled(39, 0) + [1], "channels {channels}\nbuffer 1"))
  expect outcome.length == length and outcome.forecasts[40].delay == 40
}

test "a sensor with no room to spare doesn't lengthen the cycle of the tunnel that it's in" {
  sends = List.filled(14, 0) + [1] + List.filled(19, 0) + [1]
  expect outcome_of(tunnel(sends, "channels 2\nbuffer 1")).length == 4
}

// A reading takes many cycles to climb these, so wherever the sensors are, some cycle is likely to
// end just as one of them is passed.
test "a tunnel with up to three sensors meets the lower bound, wherever they are" {
  var worse = List<Text>()
  for size in [5, 12, 23, 40] {
    for near in 0..size {
      for middle in near..size {
        sends = List.filled_by(size, i => Int(i == near or i == middle or i == size - 1))
        for channels in 1..=2 {
          Outcome { length, bound, .. } = outcome_of(tunnel(sends, "channels {channels}\nbuffer 1"))
          if length > bound {
            worse.push("{sends.map(n => "{n}").join("")} takes {length} slots for {bound}")
          }
        }
      }
    }
  }

  expect (worse.size, worse.first()) == (0, none)
}

test "long mines with few sensors are within 1% of the lower bound, all told" {
  found = List.filled_by(300, seed => outcome_of(draw.sparse_mine(u64(seed)).survey()))
  expect found.sum(mine => mine.length) <= found.sum(mine => mine.bound) * 101 / 100
}

// The cycles are as short as can be, shorter than the tunnel, about as long, and much longer.
test "a lone sensor's readings never wait, whatever cycle the survey sets" {
  slots = each(3, 4, 7, 20, 39, 40, 41, 200)
  settings = "channels {each(1, 2)}\nbuffer 1\ncycle {slots * 10}ms"
  outcome = outcome_of(tunnel(List.filled(39, 0) + [1], settings))
  expect outcome.length == slots and outcome.forecasts[40].delay == 40
}

test "if the survey's cycle has a slot for every hop, no reading waits for the next" (seed: u64) {
  mine = draw.random_mine(seed).survey()
  hops = outcome_of(mine).tree.routes[1..].sum(route => route.load)
  forecasts = outcome_of("{mine}cycle {hops * 10}ms").forecasts
  expect forecasts.all(found => found.leftover == 0 and found.delay <= hops)
}

// The mines that miss the lower bound, as seed:slots, with the shortest cycle that has been found.
// If a change finds a shorter one, lower its entry.
const records = """
  13:49 28:5 37:24 42:26 60:19 62:19 66:36 86:20 113:25 133:31 139:12 142:8 179:24 183:13 194:57
  215:16 224:94 238:7 253:8 256:15 356:15 393:4 396:18 433:12 437:13 459:36 461:22 491:65 527:121
  574:51 575:9 598:57 609:11 612:36 626:33 630:69 670:22 707:21 725:39 738:57 753:7 775:25 819:17
  847:35 854:43 881:61 887:14 888:9 920:14 928:11 947:15 948:26 970:8 993:8 999:16 1022:21 1036:21
  1053:31 1061:118 1087:24 1095:45 1110:15 1121:16 1136:29 1146:48 1168:17 1194:20 1204:51 1247:49
  1252:22 1303:25 1334:18 1343:19 1362:4 1370:16 1373:79 1374:19 1395:12 1443:43 1450:47 1458:26
  1477:31 1497:10
  """

fn record_for(seed: Int) -> Int? {
  records.words().filter_map(word => word.strip_prefix("{seed}:")).first()?.to_int()
}

test "each of 1,500 random mines meets the lower bound, or else its record" {
  var worse = List<Text>()
  for seed in 0..1500 {
    Outcome { length, bound, .. } = outcome_of(draw.tidy_mine(u64(seed)).survey())
    expect bound <= length
    record = record_for(seed) else bound
    if length > record { worse.push("mine {seed} takes {length} slots for {record}") }
  }

  expect worse == []
}

test "two tunnels reuse a slot and a channel, unless they hear each other" {
  apart = """
    portal p
    radio a sends 0
    radio b sends 1
    radio c sends 1
    link b a p c
    """
  expect outcome_of(apart).length == 2
  expect outcome_of("{apart}\ninterfere a c").length == 3
  expect outcome_of("{apart}\ninterfere a c\nchannels {each(2, 64, 65)}").length == 2
}

test "other hops come and go during a long hop's spares, unless they'd interfere" {
  apart = """
    portal p
    deliver 99%
    radio a sends 0
    radio b sends 1
    radio c sends 3
    link b a 50%
    link a p
    link p c 90%
    """
  expect outcome_of(apart).length == 7 + 1
  expect outcome_of("{apart}\ninterfere a c").length == 7 + 1 + 3 * 2
  expect outcome_of("{apart}\ninterfere a c\nchannels 2").length == 7 + 1
}

test "with a target, random mines' cycles are within 3% of the lower bound, all told" {
  found = List.filled_by(500, seed => {
    outcome_of("{draw.random_mine(u64(seed)).survey()}deliver 99%")
  })

  expect found.sum(mine => mine.length) <= found.sum(mine => mine.bound) * 103 / 100
  expect found.count(mine => mine.length == mine.bound) >= 363
}

// Its links need three or four tries, so its hops soon fall out of step.
test "a lone sensor's cycle is no longer than if every link were its worst" (seed: u64) {
  (channels, hops_in_turn) = each((1, 3), (2, 2))
  var rng = random.new(seed)
  var mine = Mine { channels }
  for id in 0..40 { _ = mine.add_radio(Int(id == 39), [id]) }
  for edit link in mine.links { link.quality = rng.between(90, 98) }
  expect outcome_of("{mine.survey()}deliver 99%").length <= hops_in_turn * 4
}

test "a lone sensor's readings wait only for their spares, if the cycle ends between hops" {
  cycle = each("", "cycle 90ms", "cycle 600ms", "cycle 30s")
  var mine = Mine { channels: 2 }
  for id in 0..40 { _ = mine.add_radio(Int(id == 39), [id]) }
  for edit link in mine.links { link.quality = 95 }
  expect outcome_of("{mine.survey()}deliver 99%\n{cycle}").forecasts[40].delay == 40 * 3
}

test "a set cycle is accepted exactly when it's as long as the one found without it" {
  for seed in 0..500 {
    mine = draw.uneven_tunnel(u64(seed)).survey()
    Outcome { length: found, bound, .. } = outcome_of(mine)
    for slots in bound - 1..=found + 2 {
      asking = "{mine}cycle {slots * 10}ms"
      if slots >= found {
        expect outcome_of(asking).length == slots
      } else {
        expect outcome_of(asking) fails Refusal.cycle_too_short(_, named) and named == found
      }
    }
  }
}

// A table was found for each of these lengths, though not for some longer ones.
test "a cycle that bisecting would miss is accepted" {
  (seed, slots) = each((89, 129), (182, 89), (290, 80), (436, 71), (533, 380), (735, 422))
  mine = "{draw.random_mine(u64(seed)).survey()}deliver 99%"
  expect outcome_of("{mine}\ncycle {slots * 10}ms").length == slots
}

// Bisecting finds 544 slots. No tactic fills a cycle of under 500, though that one has 3 to spare.
test "every length is tried, up to 100 radios and 500 slots" {
  var mine = """
    portal p
    deliver 99%
    radio a sends 0 buffer 2
    radio b sends 2 buffer 4
    radio c sends 1 buffer 3
    radio d sends 1 buffer 3
    link p a 12%
    link a b 13%
    link b c 14%
    link c d 4%
    """
  for i in 0..96 { mine.add("\nradio idle{i} sends 0\nlink p idle{i}") }
  expect outcome_of(mine).length == 497
  expect outcome_of("{mine}\ncycle 5s").length == 500
}

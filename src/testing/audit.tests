// Judges what the program prints against the slow models, and calls none of its code.
import ./mines { Mine, percentage }
import ./model
import ./printed { TargetColumns, TrafficRow, Transmission }
import ./traffic { Run, Totals }

// This many packets are expected to take a whole number of transmissions on each link that `draw`
// makes for a mine with no target.
const batch = 72

// Checks the output of a loss-free run with the given number of cycles, which has to be enough to
// fill the tunnels. Then the printed peaks and delays aren't just limits, but are reached, if
// each packet gets through on its last try. In the simulation it does on its first.
pub fn check_plan(mine: Mine, output: Str, cycles: Int) {
  length = printed.cycle_length(output)
  if output.contains("at least ") { expect printed.bound(output) < length }
  table = printed.transmissions(output)
  check_conflicts(mine, table, length)
  check_routes(mine, output, table)

  parents = printed.parents(output)
  tries = model.tries(mine, parents)
  check_spares(table, tries)
  firsts = table.filter(sent => not sent.is_spare)
  lasts = firsts.map(sent => Transmission { ..sent, slot: sent.slot + tries[sent.from] - 1 })
  (peaks, delays) = traffic.follow_packets(mine, lasts.sorted_by(sent => sent.slot), length, cycles)
  (_, best_delays) = traffic.follow_packets(mine, firsts, length, cycles)
  planned = printed.plan_rows(output)
  simulated = printed.traffic_rows(output)
  for id in 1..mine.sends.size {
    row = planned[id - 1]
    made = mine.sends[id] * cycles
    expect row.peak == peaks[id] and row.peak <= row.buffer and row.buffer == mine.buffers[id]
    expect row.max_delay == if mine.sends[id] == 0 { none } else { delays[id] }
    expect simulated[id - 1] == TrafficRow {
      radio: id,
      made,
      delivered: made,
      max_delay: if mine.sends[id] == 0 { none } else { best_delays[id] },
      peak: peaks[id],
    }
  }

  expect output.contains("Max delay: {(delays.max() else 0).with_commas()} slot")
  check_chances(mine, output, parents, tries)
  check_warning(mine, output, parents)
}

// Checks every number that's printed for a simulation on the survey's own links. To meet the same
// luck, it has to know the order in which a slot's cells draw their random numbers, which isn't
// printed. `turns` gives that, as each first try's (slot, sender).
pub fn check_traffic(mine: Mine, output: Str, run: Run, turns: [(Int, Int)]) {
  parents = printed.parents(output)
  qualities = model.uplink_qualities(mine, parents)
  firsts = printed.transmissions(output).filter(sent => not sent.is_spare)
  expect turns.sorted() == firsts.map(sent => (sent.slot, sent.from)).sorted()

  expected = traffic.replay(mine, run, printed.cycle_length(output), turns, parents, qualities)
  expect printed.traffic_rows(output) == List.filled_by(parents.size - 1, i => {
    Totals { made, delivered, delay, peak, dropped, retries, .. } = expected[i + 1]
    max_delay = if delivered == 0 { none } else { delay }
    TrafficRow { radio: i + 1, made, delivered, max_delay, peak, dropped, retries }
  })

  links = if qualities.all(quality => quality == 100) { "loss-free" } else { "lossy" }
  expect output.contains(
    " at {run.load}% load, on {links} links\n"
      + "Packets: {expected.sum(row => row.made)} made, {expected.sum(row => row.delivered)} delivered, "
      + "{expected.sum(row => row.dropped)} dropped\n"
  )

  // Unless the report warns, its peaks and delays have to hold on the real links.
  if output.contains("\nWarning: ") { return }
  for i, row in printed.plan_rows(output) {
    expect expected[i + 1].peak <= row.peak and expected[i + 1].overflows == 0
    if row.max_delay is some(delay) { expect expected[i + 1].delay <= delay }
  }
}

fn check_conflicts(mine: Mine, table: [Transmission], length: Int) {
  for i, a in table {
    expect a.slot < length and a.channel < mine.channels and mine.is_linked(a.from, a.to)
    for b in table[..i].filter(sent => sent.slot == a.slot) {
      expect Set.of([a.from, a.to, b.from, b.to]).size == 4
      expect a.channel != b.channel or not (mine.hears(a.to, b.from) or mine.hears(b.to, a.from))
    }
  }
}

// Each radio's path is the one of its cheapest that README.md's rule gives, its row describes that
// path, and the table has a transmission for each try of each hop of each packet.
fn check_routes(mine: Mine, output: Str, table: [Transmission]) {
  parents = printed.parents(output)
  expect parents == model.chosen_parents(mine)
  cheapest = model.cheapest_paths(mine, batch)
  var lengths = List.filled(mine.sends.size, 0), carried = List.filled(mine.sends.size, 0)
  for id in 1..mine.sends.size {
    var at = id, cost = 0
    while at != 0 {
      quality = mine.quality(at, parents[at]) else panic("r{at} has no link to its parent")
      cost += model.cost(mine, batch, quality)
      expect cost <= cheapest[id]
      lengths[id] += 1
      carried[at] += mine.sends[id]
      at = parents[at]
    }
  }

  planned = printed.plan_rows(output)
  tries = model.tries(mine, parents)
  needed = List.filled_by(tries.size, id => carried[id] * tries[id])
  expect planned.size == mine.sends.size - 1
  for id in 1..mine.sends.size {
    row = planned[id - 1]
    expect (row.radio, row.hops, row.sends, row.carries)
      == (id, lengths[id], mine.sends[id], carried[id])
    expect table.count(sent => sent.from == id and sent.to == parents[id]) == needed[id]
  }

  expect table.size == needed.sum()
}

// Each first try is followed by its spares, on the same channel, and there are no others.
fn check_spares(table: [Transmission], tries: [Int]) {
  expected = table.filter(sent => not sent.is_spare).flat_map(sent => {
    List.filled_by(tries[sent.from] - 1, i => Transmission {
      ..sent,
      slot: sent.slot + 1 + i,
      is_spare: true,
    })
  })

  expect table.filter(sent => sent.is_spare).sorted_by(sent => (sent.slot, sent.from))
    == expected.sorted_by(sent => (sent.slot, sent.from))
}

// Checks what a target adds to the report, against exact fractions.
fn check_chances(mine: Mine, output: Str, parents: [Int], tries: [Int]) {
  planned = printed.plan_rows(output)
  target = mine.target else {
    expect planned.all(row => row.for_target is none)
    return
  }

  chances = model.chances(mine, parents, tries)
  for row in planned {
    expect row.for_target == TargetColumns {
      tries: if row.carries == 0 { none } else { tries[row.radio] },
      delivery: chances
        .first_where(found => found.1 == row.radio)
        .map(found => percentage(found.0)),
    }
  }

  (lowest, worst) = chances.sorted()[0]
  expect lowest >= target
  expect output.lines()[2] == "Min delivery: {percentage(lowest)}, from r{worst}"
}

// Without a target, the summary ends with a count of any lossy links that have cells in the table.
fn check_warning(mine: Mine, output: Str, parents: [Int]) {
  summary = output.cut_text("\n\n").0.lines()
  senders = Set.of(printed.transmissions(output).map(sent => sent.from))
  count = senders.count(id => model.link_loss(mine, id, parents[id]) > 0)
  expect summary.size == if mine.target is none and count == 0 { 2 } else { 3 }
  if mine.target is not none or count == 0 { return }
  links = if count == 1 { "1 lossy link has" } else { "{count} lossy links have" }
  expect summary[2]
    == "Warning: delays and peaks assume no losses, but {links} no spares (add a deliver line)"
}

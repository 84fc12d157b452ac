// Lays out the results as text.
import unicode { Align }
import ./delivery
import ./lower_bound
import ./network { Network, loss_free, portal }
import ./plan { Plan }
import ./planner { Refusal, max_transmissions }
import ./route_tree { Tree }
import ./simulation { Conditions, Tally }
import ./timetable { Cell }

pub fn summary(plan: Plan, tree: Tree) -> Text {
  Plan { network, table, forecasts } = plan
  slowest = forecasts.find_max_by(forecast => forecast.delay) else panic("there's a portal")
  delay = slots_and_time(network, forecasts[slowest].delay)
  bound = lower_bound.shortest_cycle(network, tree)
  verdict = if network.cycle is not none {
    "as the survey asks"
  } else if table.length == bound {
    "the shortest that these routes allow"
  } else {
    "where these routes need at least {bound}"
  }

  "Cycle: {slots_and_time(network, table.length)}, {verdict}\n"
    + "Max delay: {delay}, from {network.radios[slowest].name}\n"
    + if network.target is none {
      loss_warning(tree)
    } else {
      "Min delivery: {min_delivery(network, tree)}\n"
    }
}

// Returns a line if any link that carries packets is lossy, and otherwise nothing.
fn loss_warning(tree: Tree) -> Text {
  count = tree.routes.count(route => route.load > 0 and route.uplink.quality != loss_free)
  if count == 0 { return "" }
  "Warning: delays and peaks assume no losses, but "
    + "{count.with_noun("lossy link has", "lossy links have")} no spares (add a deliver line)\n"
}

fn min_delivery(network: Network, tree: Tree) -> Text {
  chances = delivery.chances(network, tree)
  sensors = tree.parents_first.filter(id => network.radios[id].sends > 0)
  worst = sensors.min_by(id => (chances[id], id)) else panic("something is sent")
  "{percentage(chances[worst])}, from {network.radios[worst].name}"
}

fn percentage(thousandths: Int) -> Text {
  "{thousandths / 1000}.{(thousandths % 1000).zero_pad(3)}%"
}

fn slots_and_time(network: Network, slots: Int) -> Text {
  "{slots.with_noun("slot", "slots")} ({exact_time(i128(network.slot_time.ns) * slots)})"
}

// Writes every digit, in milliseconds or else in seconds, since a rounded delay could be exceeded.
fn exact_time(ns: i128) -> Text {
  (unit, places) = if ns < 1_000_000_000 { ("ms", 6) } else { ("s", 9) }
  unit_ns = Int(10).pow(places)
  number = "{ns / unit_ns}.{Int(ns % unit_ns).zero_pad(places)}"
  "{number.trim_end_chars("0").trim_suffix(".")}{unit}"
}

// Writes a line for each slot and channel that's in use. A table can have millions of cells, so
// it's passed on a slot at a time.
pub fn write_table<E>(plan: Plan, write: fn([u8]) fails E) {
  Plan { network, table, .. } = plan
  write("slot  channel  sender>receiver\n")
  var on_air = List<Cell>(), next = 0, slot = 0, line = ""
  while next < table.cells.size or not on_air.is_empty() {
    if on_air.is_empty() { slot = table.cells[next].slot }
    while next < table.cells.size and table.cells[next].slot == slot {
      on_air.push(table.cells[next])
      next += 1
    }

    for cells in on_air.sorted_by(cell => cell.channel).chunks_by(cell => cell.channel) {
      line.clear()
      line.add("{"{slot}".pad_start(4)}  {"{cells[0].channel}".pad_start(7)} ")
      for cell in cells {
        arrow = if cell.slot == slot { ">" } else { ">>" }
        line.add(" {network.radios[cell.sender].name}{arrow}{network.radios[cell.receiver].name}")
      }

      line.push('\n')
      write(line)
    }

    slot += 1
    on_air.retain(cell => cell.end() > slot)
  }
}

pub fn radios(plan: Plan, tree: Tree) -> Text {
  Plan { network, forecasts, .. } = plan
  var rows: List<List<Text>> = [
    ["radio", "parent", "hops", "sends", "carries", "peak", "buffer", "max delay"],
  ]
  for id, radio in network.radios {
    if id == portal { continue }
    route = tree.routes[id]
    rows.push([
      radio.name,
      network.radios[route.uplink.to].name,
      "{route.hops}",
      "{radio.sends}",
      "{route.load}",
      "{forecasts[id].peak}",
      "{radio.buffer}",
      if radio.sends == 0 { "-" } else { "{forecasts[id].delay}" },
    ])
  }

  if network.target is not none { add_delivery_columns(edit rows, network, tree) }
  unicode.format_table(rows, List.filled_by(rows[0].size, i => if i < 2 {
    Align.left
  } else {
    Align.right
  }))
}

// The heading stands where the portal's row would.
fn add_delivery_columns(edit rows: [List<Text>], network: Network, tree: Tree) {
  chances = delivery.chances(network, tree)
  rows[0].append(["tries", "delivery"])
  for id in 1..rows.size {
    route = tree.routes[id]
    rows[id].push(if route.load == 0 { "-" } else { "{route.tries}" })
    rows[id].push(if network.radios[id].sends == 0 { "-" } else { percentage(chances[id]) })
  }
}

pub fn traffic(network: Network, conditions: Conditions, tallies: [Tally]) -> Text {
  is_lossy = conditions.qualities.any(quality => quality != loss_free)
  links = if is_lossy { "lossy" } else { "loss-free" }
  cycles = conditions.cycles.with_noun("cycle", "cycles")
  heading = "Simulated {cycles} at {conditions.load}% load, on {links} links\n"
    + "Packets: {tallies.sum(tally => tally.made)} made, "
    + "{tallies.sum(tally => tally.delivered)} delivered, "
    + "{tallies.sum(tally => tally.dropped)} dropped\n"

  var rows: List<List<Text>> = [
    ["radio", "made", "delivered", "max delay", "peak", "dropped here", "retries"],
  ]
  for id, tally in tallies {
    if id == portal { continue }
    rows.push([
      network.radios[id].name,
      "{tally.made}",
      "{tally.delivered}",
      if tally.delivered == 0 { "-" } else { "{tally.worst_delay}" },
      "{tally.peak}",
      "{tally.dropped}",
      "{tally.retries}",
    ])
  }

  "{heading}\n{unicode.format_table(rows, [:left, :right, :right, :right, :right, :right, :right])}"
}

pub fn refusal(network: Network, reason: Refusal) -> Text {
  match reason {
    :unreachable(id) => "no links lead from {network.radios[id].name} to the portal"
    :limit_too_low(limit, best) => {
      "can't meet the delivery target within {Int(limit).with_noun("try", "tries")} "
        + "on these routes: min delivery would be {min_delivery(network, best)}"
    }
    :no_traffic => "no radio sends anything"
    :overfull(id) => {
      radio = network.radios[id]
      "{radio.name} makes {radio.sends} packets in a cycle, but can only hold {radio.buffer}"
    }
    :too_many_transmissions(count) => {
      "a cycle needs {"{count}".with_commas()} transmissions, "
        + "but a table can only hold {max_transmissions.with_commas()}"
    }
    :cycle_too_short(asked, found) => {
      "found no table for a cycle of {slots_and_time(network, asked)}: "
        + "the shortest that was found has {slots_and_time(network, found)}"
    }
  }
}

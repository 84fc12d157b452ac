// Why a run that keeps pace meets the plan's forecasts. The forecasts describe a mine in which
// every cell is in use. A real run may have fewer packets, as it does at the start or once one is
// given up, but then each queue is only shorter, each packet is only nearer the front, and so it
// only arrives sooner.
part of simulation

spec fn is_in_time(packet: Packet, forecasts: [Forecast], arrives: Int) -> Bool {
  packet.source < forecasts.size and arrives <= packet.made_at + forecasts[packet.source].delay
}

// The queue fits in the places from front to back, and each packet's place gets it out in time.
spec fn keeps_up(mine: Mine, plan: Plan, id: Int, front: Int, back: Int, now: Int) -> Bool {
  if not (0 <= id < mine.queues.size and id < plan.forecasts.size) { return false }
  queue = mine.queues[id]
  forecast = plan.forecasts[id]
  queue.size <= back - front and back <= forecast.arrivals.size and every k in 0..queue.size {
    is_in_time(queue[k], plan.forecasts, now + flow.arrival(forecast, front + k))
  }
}

spec fn leftover(plan: Plan, id: Int) -> Int {
  if 0 <= id < plan.forecasts.size { plan.forecasts[id].leftover } else { 0 }
}

// Between cycles.
spec fn is_rested(mine: Mine, plan: Plan, now: Int) -> Bool {
  meets_forecasts(mine.tallies, plan.forecasts)
    and every id in 1..plan.forecasts.size { keeps_up(mine, plan, id, 0, leftover(plan, id), now) }
}

// As a cycle begins, when the radios before `current` have made their readings, and it has made
// `done`.
spec fn is_filled_up_to(mine: Mine, plan: Plan, current: Int, done: Int, now: Int) -> Bool {
  meets_forecasts(mine.tallies, plan.forecasts) and every id in 1..plan.network.radios.size {
    made = if id < current {
      plan.network.radios[id].sends
    } else if id == current {
      done
    } else {
      0
    }

    keeps_up(mine, plan, id, 0, leftover(plan, id) + made, now)
  }
}

// During a cycle, once `done` cells have passed.
spec fn is_on_track(mine: Mine, plan: Plan, done: Int, now: Int) -> Bool {
  cells = plan.table.cells
  meets_forecasts(mine.tallies, plan.forecasts) and every id in 1..plan.forecasts.size {
    back = flow.back(plan.network.radios, plan.forecasts, cells, done, id)
    keeps_up(mine, plan, id, flow.front(cells, done, id), back, now)
  }
}

// Every packet that hasn't been delivered or dropped is in a queue, whatever the links lose.
spec fn is_balanced(mine: Mine) -> Bool {
  unaccounted(mine.tallies) == mine.queues.sum(queue => queue.size)
}

spec fn gives_nothing_up(mine: Mine) -> Bool {
  every tally in mine.tallies { tally.given_up == 0 }
}

// Why the colorer's cells never conflict. Each cell leaves marks on the radios around it, the marks
// last as long as the slot, and a new cell only goes where there are none. Each spare leaves them
// again.
part of coloring

spec fn are_relays(network: Network, ids: [RadioId]) -> Bool {
  every id in ids { 0 < id < network.radios.size }
}

// The colorer's copy of the mine agrees with the network and the tree.
spec fn is_set_up(colorer: Colorer) -> Bool {
  network = colorer.network
  is_well_formed(network)
    and is_tree(network, colorer.tree)
    and colorer.relays.size == network.radios.size
    and colorer.children.size == network.radios.size
    and colorer.relays[portal].unsent == 0
    and (every channel in 0..64 {
      has_bit(colorer.all_channels, channel) == (channel < network.channels)
    })
    and (every id in 1..network.radios.size { has_every_child(colorer.children, colorer.tree, id) })
    and (every siblings in colorer.children { are_relays(network, siblings) })
    and every id, relay in colorer.relays {
      relay.parent == parent_of(colorer.tree.routes, id)
        and relay.tries == route_tree.tries_of(colorer.tree.routes, id)
        and relay.buffer == network.radios[id].buffer
    }
}

pub spec fn is_between_slots(colorer: Colorer) -> Bool {
  is_set_up(colorer)
    and is_counted(colorer, colorer.cells.size)
    and is_making_progress(colorer)
    and can_share_a_cycle(colorer.network, transmissions_in(colorer.cells), colorer.cells)
    and knows_ongoing(colorer, colorer.cells.size)
}

pub spec fn is_quiet(colorer: Colorer) -> Bool { colorer.ongoing.is_empty() }

spec fn ends_by(colorer: Colorer, slot: Int) -> Bool {
  colorer.slots_used <= slot
    and (every cell in colorer.cells { cell.end() <= slot })
    and every cell in colorer.ongoing { cell.end() <= slot }
}

// The first `done` cells began in earlier slots, and are listed as ongoing until they end.
spec fn knows_ongoing(colorer: Colorer, done: Int) -> Bool {
  (cells, now) = (colorer.cells, colorer.slots_used)
  0 <= done <= cells.size
    and (every i in 0..done {
      cells[i].slot < now and (cells[i].end() <= now or colorer.ongoing.has(cells[i]))
    })
    and every cell in colorer.ongoing { now < cell.end() and cell.channel < 64 }
}

spec fn is_busy(air: [Airwaves], slot: Int, id: Int) -> Bool {
  0 <= id < air.size and air[id].slot == slot and air[id].is_busy
}

spec fn hears_a_sender(air: [Airwaves], cell: Cell, id: Int) -> Bool {
  0 <= id < air.size
    and air[id].slot == cell.slot
    and cell.channel < 64
    and has_bit(air[id].heard_senders, cell.channel)
}

spec fn hears_a_receiver(air: [Airwaves], cell: Cell, id: Int) -> Bool {
  0 <= id < air.size
    and air[id].slot == cell.slot
    and cell.channel < 64
    and has_bit(air[id].heard_receivers, cell.channel)
}

spec fn is_marked(network: Network, air: [Airwaves], cell: Cell) -> Bool {
  radios = network.radios
  cell.sender < radios.size
    and cell.receiver < radios.size
    and is_busy(air, cell.slot, cell.sender)
    and is_busy(air, cell.slot, cell.receiver)
    and (every id in radios[cell.sender].hears { hears_a_sender(air, cell, id) })
    and (every id in radios[cell.receiver].hears { hears_a_receiver(air, cell, id) })
}

spec fn keeps_marks(before: [Airwaves], after: [Airwaves], slot: Int) -> Bool {
  before.size == after.size and every id, was in before {
    now = after[id]
    if was.slot == slot {
      now.slot == slot
        and (now.is_busy or not was.is_busy)
        and (every channel in 0..64 {
          if has_bit(was.heard_senders, channel) { has_bit(now.heard_senders, channel) }
        })
        and (every channel in 0..64 {
          if has_bit(was.heard_receivers, channel) { has_bit(now.heard_receivers, channel) }
        })
    }
  }
}

// The cells from `first` on are those of the slot that's being filled.
spec fn is_placing(colorer: Colorer, first: Int) -> Bool {
  cells = colorer.cells
  0 <= first <= cells.size
    and can_share_a_cycle(colorer.network, transmissions_in(cells), cells)
    and colorer.slots_used <= transmissions_in(cells)
    and (every i in 0..first { cells[i].slot < colorer.slots_used })
    and (every i in first..cells.size { cells[i].slot == colorer.slots_used })
    and every cell in cells {
      if cell.end() > colorer.slots_used {
        is_marked(colorer.network, colorer.air, Cell { ..cell, slot: colorer.slots_used })
      }
    }
}

// This is where it matters that hearing goes both ways.
proof fn unmarked_is_clear(network: Network, air: [Airwaves], placed: Cell, new: Cell) {
  require is_well_formed(network), is_marked(network, air, Cell { ..placed, slot: new.slot })
  require not is_busy(air, new.slot, new.sender), not is_busy(air, new.slot, new.receiver)
  require not hears_a_receiver(air, new, new.sender), not hears_a_sender(air, new, new.receiver)
  claim not conflicts.clash(network, placed, new)
}

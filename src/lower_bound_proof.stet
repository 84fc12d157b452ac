// Why no table beats the bound. Both of its parts count cells that can't share a place in the
// table.
part of lower_bound

spec fn has_time_for_each_radio(network: Network, tree: Tree, length: Int) -> Bool {
  load_of(tree.routes, portal) <= length and every id in 1..network.radios.size {
    2 * load_of(tree.routes, id) - network.radios[id].sends <= length
  }
}

proof fn radios_take_turns(network: Network, tree: Tree, table: Timetable) {
  require serves(network, tree, table)
  claim has_time_for_each_radio(network, tree, table.length)

  cells = table.cells
  prove every id in 0..network.radios.size {
    front(cells, cells.size, id) + tree.routes[id].load - network.radios[id].sends <= table.length
  } by {
    one_cell_per_slot(network, table, cells.size, id, table.length)
    workable.receives_its_load(network, tree, cells, id)
  }
}

proof fn one_cell_per_slot(network: Network, table: Timetable, done: Int, id: Int, slots: Int) {
  require is_conflict_free(network, table), 0 <= done <= table.cells.size, slots >= 0
  require every at in 0..done {
    if table.cells[at].sender == id or table.cells[at].receiver == id {
      table.cells[at].slot < slots
    }
  }

  decreases done
  claim front(table.cells, done, id) + received(table.cells, done, id) <= slots

  if done == 0 { return }
  cell = table.cells[done - 1]
  one_cell_per_slot(
    network,
    table,
    done - 1,
    id,
    if cell.sender == id or cell.receiver == id { cell.slot } else { slots },
  )
}

// A radio is only marked as near a sender, or near its parent, if it is.
spec fn are_true_marks(
  network: Network,
  tree: Tree,
  near_sender: [RadioId],
  near_parent: [RadioId],
) -> Bool {
  (every id, sender in near_sender { sender == portal or is_near(network, sender, id) })
    and every id, sender in near_parent {
      sender == portal or is_near(network, parent_of(tree.routes, sender), id)
    }
}

spec fn is_near(network: Network, a: Int, b: Int) -> Bool {
  0 <= a < network.radios.size and any heard in network.radios[a].hears { heard == b }
}

spec fn uplinks_conflict(network: Network, tree: Tree, a: Int, b: Int) -> Bool {
  (to_a, to_b) = (parent_of(tree.routes, a), parent_of(tree.routes, b))
  to_a == b or to_b == a or is_near(network, to_a, b) or is_near(network, to_b, a)
}

spec fn is_crowd(network: Network, tree: Tree, crowd: [RadioId]) -> Bool {
  (every id in crowd { 0 < id < network.radios.size }) and every j in 0..crowd.size {
    every i in 0..j {
      crowd[i] != crowd[j] and uplinks_conflict(network, tree, crowd[i], crowd[j])
    }
  }
}

proof fn crowd_takes_turns(network: Network, tree: Tree, table: Timetable, crowd: [RadioId]) {
  require serves(network, tree, table), is_crowd(network, tree, crowd)
  claim crowd.sum(id => load_of(tree.routes, id)) <= table.length * network.channels

  cells = table.cells
  theirs = cells.filter(cell => crowd.has(cell.sender))
  counts_each_cell_once(cells, cells.size, crowd)
  prove every j in 0..cells.size {
    every i in 0..j {
      if crowd.has(cells[i].sender) and crowd.has(cells[j].sender) {
        position(network, cells[i]) != position(network, cells[j])
      }
    }
  }

  pigeonhole_in_range(theirs, cell => position(network, cell), 0, table.length * network.channels)
}

// Numbers the table's pairs of a slot and a channel.
spec fn position(network: Network, cell: Cell) -> Int {
  cell.slot * network.channels + cell.channel
}

proof fn counts_each_cell_once(cells: [Cell], done: Int, crowd: [RadioId]) {
  require 0 <= done <= cells.size,
    every j in 0..crowd.size {
      every i in 0..j { crowd[i] != crowd[j] }
    }

  claim crowd.sum(id => front(cells, done, id))
    == cells[..done].count(cell => crowd.has(cell.sender))

  if done == 0 { return }
  counts_each_cell_once(cells, done - 1, crowd)
}

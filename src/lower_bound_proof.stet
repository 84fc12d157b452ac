// Why no table beats the bound. Both of its parts count transmissions that can't share a place in
// the table.
part of lower_bound

// What a sender's slots take of a radio's time: all of them, if it's at an end of the uplink.
spec fn share_of(tree: Tree, sender: Int, id: Int, slots: Int) -> Int {
  (if sender == id { slots } else { 0 })
    + if parent_of(tree.routes, sender) == id { slots } else { 0 }
}

pub spec fn slots_needed(tree: Tree, senders: [RadioId], id: Int) -> Int {
  senders.sum(sender => share_of(tree, sender, id, transmissions_of(tree.routes, sender)))
}

spec fn has_time_for_each_radio(network: Network, tree: Tree, length: Int) -> Bool {
  every id in 0..network.radios.size { slots_needed(tree, tree.parents_first, id) <= length }
}

proof fn radios_take_turns(network: Network, tree: Tree, table: Timetable) {
  require serves(network, tree, table)
  claim has_time_for_each_radio(network, tree, table.length)

  workable.uses_every_try(tree, table.cells)
  prove every id in 0..network.radios.size {
    slots_needed(tree, tree.parents_first, id) <= table.length
  } by {
    one_cell_per_slot(network, tree, table, table.cells.size, id, table.length)
  }
}

proof fn one_cell_per_slot(
  network: Network,
  tree: Tree,
  table: Timetable,
  done: Int,
  id: Int,
  slots: Int,
) {
  require serves(network, tree, table), 0 <= done <= table.cells.size, slots >= 0
  require every at in 0..done {
    if table.cells[at].sender == id or table.cells[at].receiver == id {
      table.cells[at].end() <= slots
    }
  }

  decreases done
  claim tree.parents_first.sum(
    sender => share_of(tree, sender, id, airtime(table.cells, done, sender))
  ) <= slots

  if done == 0 { return }
  cell = table.cells[done - 1]
  one_cell_per_slot(
    network,
    tree,
    table,
    done - 1,
    id,
    if cell.sender == id or cell.receiver == id { cell.slot } else { slots },
  )

  if tree.parents_first.find(cell.sender) is some(at) {
    sum_differs_at(
      tree.parents_first,
      at,
      sender => share_of(tree, sender, id, airtime(table.cells, done, sender)),
      sender => share_of(tree, sender, id, airtime(table.cells, done - 1, sender)),
    )
  }
}

// A radio is only marked as near a sender, or near its parent, if it is.
spec fn are_true_marks(
  network: Network,
  tree: Tree,
  near_sender: [RadioId],
  near_parent: [RadioId],
) -> Bool {
  (every id, sender in near_sender { sender == portal or is_near(network, sender, id) })
    and every id, sender in near_parent {
      sender == portal or is_near(network, parent_of(tree.routes, sender), id)
    }
}

spec fn is_near(network: Network, a: Int, b: Int) -> Bool {
  0 <= a < network.radios.size and any heard in network.radios[a].hears { heard == b }
}

spec fn uplinks_conflict(network: Network, tree: Tree, a: Int, b: Int) -> Bool {
  (to_a, to_b) = (parent_of(tree.routes, a), parent_of(tree.routes, b))
  to_a == b or to_b == a or is_near(network, to_a, b) or is_near(network, to_b, a)
}

spec fn is_crowd(network: Network, tree: Tree, crowd: [RadioId]) -> Bool {
  (every id in crowd { 0 < id < network.radios.size }) and every j in 0..crowd.size {
    every i in 0..j {
      crowd[i] != crowd[j] and uplinks_conflict(network, tree, crowd[i], crowd[j])
    }
  }
}

proof fn crowd_takes_turns(network: Network, tree: Tree, table: Timetable, crowd: [RadioId]) {
  require serves(network, tree, table), is_crowd(network, tree, crowd)
  claim crowd.sum(id => transmissions_of(tree.routes, id)) <= table.length * network.channels

  workable.uses_every_try(tree, table.cells)
  counts_each_cell_once(table.cells, table.cells.size, crowd, network.channels)
  fits_on_channels(network, tree, table, crowd, network.channels)
}

// The crowd's tries on the first few channels, once `done` cells have passed.
spec fn crowd_time(cells: [Cell], done: Int, crowd: [RadioId], channels: Int) -> Int {
  if not 0 < done <= cells.size { return 0 }
  cell = cells[done - 1]
  crowd_time(cells, done - 1, crowd, channels)
    + if crowd.has(cell.sender) and cell.channel < channels { cell.tries } else { 0 }
}

proof fn fits_on_channels(
  network: Network,
  tree: Tree,
  table: Timetable,
  crowd: [RadioId],
  channels: Int,
) {
  require serves(network, tree, table), is_crowd(network, tree, crowd), channels >= 0
  decreases channels
  claim crowd_time(table.cells, table.cells.size, crowd, channels) <= table.length * channels

  if channels == 0 { return }

  fits_on_channels(network, tree, table, crowd, channels - 1)
  fits_on_channel(network, tree, table, crowd, channels - 1, table.cells.size, table.length)
}

proof fn fits_on_channel(
  network: Network,
  tree: Tree,
  table: Timetable,
  crowd: [RadioId],
  channel: Int,
  done: Int,
  slots: Int,
) {
  require serves(network, tree, table), is_crowd(network, tree, crowd)
  require 0 <= done <= table.cells.size, slots >= 0
  require every at in 0..done {
    cell = table.cells[at]
    if crowd.has(cell.sender) and cell.channel == channel { cell.end() <= slots }
  }

  decreases done
  claim crowd_time(table.cells, done, crowd, channel + 1)
    <= crowd_time(table.cells, done, crowd, channel) + slots

  if done == 0 { return }
  last = table.cells[done - 1]
  is_counted = crowd.has(last.sender) and last.channel == channel
  fits_on_channel(
    network,
    tree,
    table,
    crowd,
    channel,
    done - 1,
    if is_counted { last.slot } else { slots },
  )
}

proof fn counts_each_cell_once(cells: [Cell], done: Int, crowd: [RadioId], channels: Int) {
  require every cell in cells { cell.channel < channels }
  require 0 <= done <= cells.size,
    every j in 0..crowd.size {
      every i in 0..j { crowd[i] != crowd[j] }
    }

  claim crowd.sum(id => airtime(cells, done, id)) == crowd_time(cells, done, crowd, channels)

  if done == 0 { return }
  counts_each_cell_once(cells, done - 1, crowd, channels)
}

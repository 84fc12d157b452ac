// What the scheduler promises of a table. It's all that the forecasts need, in order to pass their
// check.
import ./conflicts { is_conflict_free }
import ./flow { front, received }
import ./network { Network, Radio }
import ./route_tree { Tree, transmissions_of, inflow, is_tree, parent_of, tries_of }
import ./timetable { Cell, Timetable }

// What a relay has gained since the last cycle ended, once `done` cells have passed.
pub spec fn level(radios: [Radio], cells: [Cell], done: Int, id: Int) -> Int {
  if not 0 <= id < radios.size { return 0 }
  radios[id].sends + received(cells, done, id) - front(cells, done, id)
}

// Every cell goes from a relay to its parent, and has all of that link's tries.
pub spec fn follows_routes(tree: Tree, cells: [Cell]) -> Bool {
  every cell in cells {
    0 < cell.sender < tree.routes.size
      and cell.receiver == parent_of(tree.routes, cell.sender)
      and cell.tries == tries_of(tree.routes, cell.sender)
  }
}

// Each relay has one cell for each packet that it carries.
pub spec fn carries_everything(tree: Tree, cells: [Cell]) -> Bool {
  follows_routes(tree, cells)
    and every id in 1..tree.routes.size { front(cells, cells.size, id) == tree.routes[id].load }
}

// Each relay's highest level fits in its buffer, on top of what its lowest needs to be left over.
pub spec fn fits_buffers(radios: [Radio], cells: [Cell]) -> Bool {
  every id in 1..radios.size {
    every high in 0..=cells.size {
      every low in 0..=cells.size {
        level(radios, cells, high, id) - min(level(radios, cells, low, id), 0) <= radios[id].buffer
      }
    }
  }
}

pub spec fn is_workable(network: Network, tree: Tree, table: Timetable) -> Bool {
  is_conflict_free(network, table)
    and carries_everything(tree, table.cells)
    and fits_buffers(network.radios, table.cells)
}

// A table for these routes has a transmission for each try of each hop of each packet.
pub spec fn transmission_count(tree: Tree) -> Int {
  range_list(1, tree.routes.size).sum(id => transmissions_of(tree.routes, id))
}

// The slots that a radio sends in, once `done` cells have passed.
pub spec fn airtime(cells: [Cell], done: Int, id: Int) -> Int {
  if not 0 < done <= cells.size { return 0 }
  airtime(cells, done - 1, id)
    + if cells[done - 1].sender == id { cells[done - 1].tries } else { 0 }
}

pub proof fn uses_every_try(tree: Tree, cells: [Cell]) {
  require carries_everything(tree, cells)
  claim every id in 1..tree.routes.size {
    airtime(cells, cells.size, id) == transmissions_of(tree.routes, id)
  } by {
    airtime_counts_tries(tree, cells, cells.size, id)
  }
}

proof fn airtime_counts_tries(tree: Tree, cells: [Cell], done: Int, id: Int) {
  require follows_routes(tree, cells), 0 <= done <= cells.size
  claim airtime(cells, done, id) == front(cells, done, id) * tries_of(tree.routes, id)

  if done > 0 { airtime_counts_tries(tree, cells, done - 1, id) }
}

pub proof fn has_transmission_count(tree: Tree, cells: [Cell]) {
  require carries_everything(tree, cells)
  claim cells.sum(cell => cell.tries) == transmission_count(tree)

  each_cell_has_one_sender(tree, cells, cells.size)
  uses_every_try(tree, cells)
}

proof fn each_cell_has_one_sender(tree: Tree, cells: [Cell], done: Int) {
  require follows_routes(tree, cells), 0 <= done <= cells.size
  claim range_list(1, tree.routes.size).sum(id => airtime(cells, done, id))
    == cells[..done].sum(cell => cell.tries)

  if done == 0 { return }
  each_cell_has_one_sender(tree, cells, done - 1)
  sum_differs_at(
    range_list(1, tree.routes.size),
    cells[done - 1].sender - 1,
    id => airtime(cells, done, id),
    id => airtime(cells, done - 1, id),
  )
}

pub proof fn received_from_children(
  network: Network,
  tree: Tree,
  cells: [Cell],
  done: Int,
  id: Int,
) {
  require is_tree(network, tree), follows_routes(tree, cells), 0 <= done <= cells.size
  claim received(cells, done, id)
    == tree.parents_first.sum(child => sent_to(tree, cells, done, child, id))

  if done == 0 { return }
  received_from_children(network, tree, cells, done - 1, id)
  if tree.parents_first.find(cells[done - 1].sender) is some(at) {
    sum_differs_at(
      tree.parents_first,
      at,
      child => sent_to(tree, cells, done, child, id),
      child => sent_to(tree, cells, done - 1, child, id),
    )
  }
}

pub spec fn sent_to(tree: Tree, cells: [Cell], done: Int, sender: Int, receiver: Int) -> Int {
  if parent_of(tree.routes, sender) == receiver { front(cells, done, sender) } else { 0 }
}

// A radio has all that it carries once its children have sent all of theirs.
pub proof fn receives_its_load(network: Network, tree: Tree, cells: [Cell], id: Int) {
  require is_tree(network, tree), follows_routes(tree, cells), 0 <= id < network.radios.size
  require every child in 1..tree.routes.size {
    if parent_of(tree.routes, child) == id {
      front(cells, cells.size, child) == tree.routes[child].load
    }
  }

  claim network.radios[id].sends + received(cells, cells.size, id) == tree.routes[id].load

  received_from_children(network, tree, cells, cells.size, id)
}

pub proof fn receives_no_more(network: Network, tree: Tree, cells: [Cell], id: Int) {
  require is_tree(network, tree), follows_routes(tree, cells), 0 <= id < network.radios.size
  require every child in 1..tree.routes.size {
    front(cells, cells.size, child) <= tree.routes[child].load
  }

  claim network.radios[id].sends + received(cells, cells.size, id) <= tree.routes[id].load

  received_from_children(network, tree, cells, cells.size, id)
}

// What the scheduler promises of a table. It's all that the forecasts need, in order to pass their
// check.
import ./conflicts { is_conflict_free }
import ./flow { front, received }
import ./network { Network, Radio }
import ./routing { Tree, inflow, is_tree, load_of, parent_of }
import ./timetable { Cell, Timetable }

// What a relay has gained since the last cycle ended, once `done` cells have passed.
pub spec fn level(radios: [Radio], cells: [Cell], done: Int, id: Int) -> Int {
  if not 0 <= id < radios.size { return 0 }
  radios[id].sends + received(cells, done, id) - front(cells, done, id)
}

// Every cell goes from a relay to its parent.
pub spec fn follows_routes(tree: Tree, cells: [Cell]) -> Bool {
  every cell in cells {
    0 < cell.sender < tree.routes.size and cell.receiver == parent_of(tree.routes, cell.sender)
  }
}

// Each relay has one cell for each packet that it carries.
pub spec fn carries_everything(tree: Tree, cells: [Cell]) -> Bool {
  follows_routes(tree, cells)
    and every id in 1..tree.routes.size { front(cells, cells.size, id) == tree.routes[id].load }
}

// Each relay's highest level fits in its buffer, on top of what its lowest needs to be left over.
pub spec fn fits_buffers(radios: [Radio], cells: [Cell]) -> Bool {
  every id in 1..radios.size {
    every high in 0..=cells.size {
      every low in 0..=cells.size {
        level(radios, cells, high, id) - min(level(radios, cells, low, id), 0) <= radios[id].buffer
      }
    }
  }
}

pub spec fn is_workable(network: Network, tree: Tree, table: Timetable) -> Bool {
  is_conflict_free(network, table)
    and carries_everything(tree, table.cells)
    and fits_buffers(network.radios, table.cells)
}

// Adding cells doesn't change what the earlier ones did.
pub proof fn earlier_counts_stay(cells: [Cell], longer: [Cell], done: Int, id: Int) {
  require cells.is_prefix_of(longer), 0 <= done <= cells.size
  claim front(longer, done, id) == front(cells, done, id)
  claim received(longer, done, id) == received(cells, done, id)
}

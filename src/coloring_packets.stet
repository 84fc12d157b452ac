// Why the colorer's table fits the buffers. Its counts follow the cells, and a radio only gets a
// cell when it has a packet and its parent has room.
part of coloring

// Each relay has room for its own readings, on top of what's left over.
pub spec fn leaves_room(network: Network, leftovers: [Int]) -> Bool {
  leftovers.size == network.radios.size and every id in 1..leftovers.size {
    0 <= leftovers[id] <= network.radios[id].buffer - network.radios[id].sends
  }
}

pub spec fn is_finished(colorer: Colorer) -> Bool {
  every relay in colorer.relays { relay.unsent == 0 }
}

spec fn is_able(relays: [Relay], id: Int) -> Bool {
  if not (0 <= id < relays.size and relays[id].parent < relays.size) { return false }
  relay = relays[id]
  parent = relays[relay.parent]
  relay.unsent > 0 and relay.held > 0 and (relay.parent == portal or parent.held < parent.buffer)
}

spec fn same_counts(before: [Relay], after: [Relay]) -> Bool {
  before.size == after.size and every id, was in before {
    now = after[id]
    now.parent == was.parent
      and now.tries == was.tries
      and now.buffer == was.buffer
      and now.held == was.held
      and now.unsent == was.unsent
  }
}

// The packets of the first `done` cells have been moved, with no relay below empty or above full,
// and the other cells' can be.
spec fn is_counted(colorer: Colorer, done: Int) -> Bool {
  (radios, cells, relays) = (colorer.network.radios, colorer.cells, colorer.relays)
  0 <= done <= cells.size
    and relays.size == radios.size
    and leaves_room(colorer.network, colorer.leftovers)
    and follows_routes(colorer.tree, cells)
    and (every at in done..cells.size { is_able(relays, cells[at].sender) })
    and (every id in 1..relays.size {
      relays[id].held == colorer.leftovers[id] + level(radios, cells, done, id)
        and relays[id].unsent
          == route_tree.load_of(colorer.tree.routes, id) - front(cells, done, id)
        and relays[id].unsent >= 0
    })
    and every id in 1..relays.size {
      every at in 0..=done {
        0 <= colorer.leftovers[id] + level(radios, cells, at, id) <= radios[id].buffer
      }
    }
}

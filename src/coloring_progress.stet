// Why the colorer never gets stuck, if it starts with nothing left over. Every radio that's able to
// send is in the ready list, and until the table is finished there's one.
part of coloring

spec fn unsent_transmissions(relays: [Relay]) -> Int {
  relays.sum(relay => transmissions_left(relay))
}

spec fn transmissions_left(relay: Relay) -> Int { relay.unsent * relay.tries }

spec fn transmissions_in(cells: [Cell]) -> Int { cells.sum(cell => cell.tries) }

spec fn is_list_true(colorer: Colorer) -> Bool {
  is_in_list_if_marked(colorer) and every id in colorer.ready { is_able(colorer.relays, id) }
}

spec fn keeps_listed(before: [Relay], after: [Relay]) -> Bool {
  every id in 1..before.size {
    if is_listed_if_able(before, id) { is_listed_if_able(after, id) }
  }
}

spec fn is_in_list_if_marked(colorer: Colorer) -> Bool {
  every id, relay in colorer.relays {
    if relay.is_listed {
      any listed in colorer.ready { listed == id }
    }
  }
}

spec fn is_listed_if_able(relays: [Relay], id: Int) -> Bool {
  not is_able(relays, id) or relays[id].is_listed
}

spec fn has_every_child(children: [List<RadioId>], tree: Tree, id: Int) -> Bool {
  parent = parent_of(tree.routes, id)
  parent < children.size and any child in children[parent] { child == id }
}

// The cell gave the radio a packet, or made room in its parent.
spec fn wakes(relays: [Relay], cell: Cell, id: Int) -> Bool {
  0 <= id < relays.size
    and cell.sender < relays.size
    and (cell.receiver == id
      or (cell.sender == relays[id].parent
        and relays[cell.sender].held + 1 == relays[cell.sender].buffer))
}

spec fn is_woken(relays: [Relay], cells: [Cell], from: Int, to: Int, id: Int) -> Bool {
  0 <= from and to <= cells.size and any at in from..to { wakes(relays, cells[at], id) }
}

// Every radio that's able to send is listed, unless one of the cells from `first` on has just woken
// it.
spec fn is_listed_up_to(colorer: Colorer, first: Int) -> Bool {
  first >= 0 and every id in 1..colorer.relays.size {
    is_listed_if_able(colorer.relays, id)
      or is_woken(colorer.relays, colorer.cells, first, colorer.cells.size, id)
  }
}

spec fn is_fresh(air: [Airwaves], slot: Int) -> Bool {
  every heard in air { heard.slot < slot }
}

// No slot has been wasted, and no radio that's able to send has been overlooked.
spec fn is_making_progress(colorer: Colorer) -> Bool {
  is_list_true(colorer)
    and (every id in 1..colorer.relays.size { is_listed_if_able(colorer.relays, id) })
    and is_fresh(colorer.air, colorer.slots_used)
    and ends_by(colorer, transmissions_in(colorer.cells))
    and transmissions_in(colorer.cells) + unsent_transmissions(colorer.relays)
      == workable.transmission_count(colorer.tree)
}

pub spec fn starts_empty(colorer: Colorer) -> Bool {
  every count in colorer.leftovers { count == 0 }
}

spec fn is_stuck(colorer: Colorer) -> Bool {
  is_set_up(colorer)
    and is_counted(colorer, colorer.cells.size)
    and starts_empty(colorer)
    and every id in 1..colorer.relays.size { not is_able(colorer.relays, id) }
}

// If a relay held a packet, so would its parent, and so on up to one that could send to the portal.
proof fn stuck_relays_are_empty(colorer: Colorer, id: Int) {
  require is_stuck(colorer), 0 < id < colorer.relays.size
  decreases colorer.tree.routes[id].hops
  claim colorer.relays[id].held == 0

  workable.receives_no_more(colorer.network, colorer.tree, colorer.cells, id)
  parent = parent_of(colorer.tree.routes, id)
  if parent != portal { stuck_relays_are_empty(colorer, parent) }
}

// An empty relay whose children are finished is finished too.
proof fn stuck_relays_are_finished(colorer: Colorer, id: Int) {
  require is_stuck(colorer), 0 < id < colorer.relays.size
  decreases colorer.relays.size - colorer.tree.routes[id].hops
  claim colorer.relays[id].unsent == 0

  prove every child in 1..colorer.relays.size {
    if parent_of(colorer.tree.routes, child) == id { colorer.relays[child].unsent == 0 }
  } by {
    stuck_relays_are_finished(colorer, child)
  }

  stuck_relays_are_empty(colorer, id)
  workable.receives_its_load(colorer.network, colorer.tree, colorer.cells, id)
}

// A cycle with a slot for every transmission has time for any packet that's still to be sent.
proof fn has_time_for_all(colorer: Colorer, id: Int) {
  require is_between_slots(colorer), is_able(colorer.relays, id)
  claim colorer.slots_used + colorer.relays[id].tries <= workable.transmission_count(colorer.tree)

  prove every relay in colorer.relays { transmissions_left(relay) >= 0 }
}

proof fn starts_with_everything_unsent(relays: [Relay], tree: Tree, count: Int) {
  require 0 < count <= relays.size, relays[portal].unsent == 0
  require every id in 1..relays.size {
    transmissions_left(relays[id]) == route_tree.transmissions_of(tree.routes, id)
  }

  claim relays[..count].sum(relay => transmissions_left(relay))
    == range_list(1, count).sum(id => route_tree.transmissions_of(tree.routes, id))

  if count > 1 { starts_with_everything_unsent(relays, tree, count - 1) }
}

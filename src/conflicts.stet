// Checks that radios can follow a table without getting in each other's way. It shares no code with
// the scheduler, which is free to be clever.
import ./network { Network, RadioId }
import ./timetable { Cell, Timetable }

// Each case holds the position of a cell that's at fault.
pub type Conflict = misplaced(Int) | no_such_link(Int) | radio_busy(Int) | interference(Int)

pub spec fn hears(network: Network, listener: RadioId, talker: RadioId) -> Bool {
  listener < network.radios.size and network.radios[listener].hears.has(talker)
}

pub spec fn interfere(network: Network, a: Cell, b: Cell) -> Bool {
  hears(network, a.receiver, b.sender) or hears(network, b.receiver, a.sender)
}

pub spec fn share_a_radio(a: Cell, b: Cell) -> Bool {
  a.sender == b.sender
    or a.sender == b.receiver
    or a.receiver == b.sender
    or a.receiver == b.receiver
}

pub spec fn is_available(network: Network, length: Int, cell: Cell) -> Bool {
  cell.end() <= length
    and cell.channel < network.channels
    and cell.sender < network.radios.size
    and cell.receiver < network.radios.size
    and cell.sender != cell.receiver
    and network.radios[cell.sender].links.any(link => link.to == cell.receiver)
}

pub spec fn share_a_slot(a: Cell, b: Cell) -> Bool { a.slot < b.end() and b.slot < a.end() }

pub spec fn clash(network: Network, a: Cell, b: Cell) -> Bool {
  share_a_slot(a, b)
    and (share_a_radio(a, b) or (a.channel == b.channel and interfere(network, a, b)))
}

pub spec fn is_conflict_free(network: Network, table: Timetable) -> Bool {
  can_share_a_cycle(network, table.length, table.cells)
}

pub spec fn can_share_a_cycle(network: Network, length: Int, cells: [Cell]) -> Bool {
  (every cell in cells { is_available(network, length, cell) })
    and (every j in 0..cells.size {
      every i in 0..j { cells[i].slot <= cells[j].slot }
    })
    and (every j in 0..cells.size {
      every i in 0..j { not clash(network, cells[i], cells[j]) }
    })
}

pub fn check(network: Network, table: Timetable) {
  claim succeeds == is_conflict_free(network, table)

  cells = table.cells
  for i, cell in cells {
    invariant every k in 0..i { is_available(network, table.length, cells[k]) }
    invariant every j in 0..i {
      every k in 0..j { cells[k].slot <= cells[j].slot }
    }

    if cell.end() > table.length or cell.channel >= network.channels { fail Conflict.misplaced(i) }
    if i > 0 and cells[i - 1].slot > cell.slot { fail Conflict.misplaced(i) }
    if not is_link(network, cell.sender, cell.receiver) { fail Conflict.no_such_link(i) }
  }

  // Cells that share any slot share one in which one of them starts, so only those are checked.
  var cell_of = List.filled(network.radios.size, 0), on_air = List<Int>(), start = 0
  while start < cells.size {
    invariant is_strictly_rising(on_air) and every i in on_air { 0 <= i < start }
    invariant if start < cells.size { lists_all_on_air(cells, on_air, start, cells[start].slot) }

    slot = cells[start].slot
    on_air.retain(i => cells[i].end() > slot)
    var end = start + 1
    while end < cells.size and cells[end].slot == slot { end += 1 }
    for i in start..end {
      invariant lists_all_on_air(cells, on_air, i, slot)

      on_air.push(i)
    }

    check_slot(network, cells, on_air, proof_only(slot), edit cell_of)
    start = end
  }
}

fn is_link(network: Network, from: RadioId, to: RadioId) -> Bool {
  from != to
    and from < network.radios.size
    and to < network.radios.size
    and network.radios[from].links.any(link => link.to == to)
}

// The radio's entry points at one of the first `done` cells on the air that it's in.
spec fn is_in_cell(cells: [Cell], on_air: [Int], cell_of: [Int], done: Int, id: RadioId) -> Bool {
  cell_of.get(id) is some(at)
    and at < done
    and on_air.get(at) is some(position)
    and cells.get(position) is some(cell)
    and (cell.sender == id or cell.receiver == id)
}

// These are the positions, in order, of cells that all have a try in the slot.
spec fn are_on_air(cells: [Cell], on_air: [Int], slot: Int) -> Bool {
  (every i in on_air {
    0 <= i < cells.size and cells[i].slot <= slot < cells[i].end()
  }) and is_strictly_rising(on_air)
}

spec fn is_strictly_rising(positions: [Int]) -> Bool {
  every j in 0..positions.size {
    every i in 0..j { positions[i] < positions[j] }
  }
}

// Each of the first `done` cells is listed, unless it has ended before the slot.
spec fn lists_all_on_air(cells: [Cell], on_air: [Int], done: Int, slot: Int) -> Bool {
  done <= cells.size and every i in 0..done { cells[i].end() <= slot or on_air.has(i) }
}

// Checks the cells that are on the air in a slot, in time that grows with their receivers'
// neighbors and not with the pairs of cells. cell_of is scratch space, which says which of them
// each radio is in.
fn check_slot(
  network: Network,
  cells: [Cell],
  on_air: [Int],
  slot: ProofOnly<u32>,
  edit cell_of: [Int],
) {
  proved require are_on_air(cells, on_air, slot)
  claim succeeds == every j in 0..on_air.size {
    every i in 0..j { not clash(network, cells[on_air[i]], cells[on_air[j]]) }
  }

  for i, at in on_air {
    invariant every k in 0..i {
      is_in_cell(cells, on_air, cell_of, i, cells[on_air[k]].sender)
        and is_in_cell(cells, on_air, cell_of, i, cells[on_air[k]].receiver)
    }

    cell_of[cells[at].sender] = i
    cell_of[cells[at].receiver] = i
  }

  // If a radio is in two cells, the later one has overwritten the other.
  for i, at in on_air {
    invariant every k in 0..i {
      cell_of[cells[on_air[k]].sender] == k and cell_of[cells[on_air[k]].receiver] == k
    }

    if cell_of[cells[at].sender] != i or cell_of[cells[at].receiver] != i {
      fail Conflict.radio_busy(at)
    }
  }

  for i, at in on_air {
    invariant every a in 0..i {
      every b in 0..on_air.size {
        if a != b and cells[on_air[a]].channel == cells[on_air[b]].channel {
          not hears(network, cells[on_air[a]].receiver, cells[on_air[b]].sender)
        }
      }
    }

    neighbors = network.radios[cells[at].receiver].hears
    for neighbor in neighbors {
      j = cell_of[neighbor]
      if j == i or not 0 <= j < on_air.size { continue }
      other = cells[on_air[j]]
      if other.sender == neighbor and other.channel == cells[at].channel {
        fail Conflict.interference(at)
      }
    }
  }
}

// Checks that radios can follow a table without getting in each other's way. It shares no code with
// the scheduler, which is free to be clever.
import ./network { Network, RadioId }
import ./timetable { Cell, Timetable }

// Each case holds the position of a cell that's at fault.
pub type Conflict = misplaced(Int) | no_such_link(Int) | radio_busy(Int) | interference(Int)

pub spec fn hears(network: Network, listener: RadioId, talker: RadioId) -> Bool {
  listener < network.radios.size and network.radios[listener].hears.has(talker)
}

pub spec fn interfere(network: Network, a: Cell, b: Cell) -> Bool {
  hears(network, a.receiver, b.sender) or hears(network, b.receiver, a.sender)
}

pub spec fn share_a_radio(a: Cell, b: Cell) -> Bool {
  a.sender == b.sender
    or a.sender == b.receiver
    or a.receiver == b.sender
    or a.receiver == b.receiver
}

pub spec fn is_available(network: Network, length: Int, cell: Cell) -> Bool {
  cell.slot < length
    and cell.channel < network.channels
    and cell.sender < network.radios.size
    and cell.receiver < network.radios.size
    and cell.sender != cell.receiver
    and network.radios[cell.sender].links.any(link => link.to == cell.receiver)
}

pub spec fn clash(network: Network, a: Cell, b: Cell) -> Bool {
  a.slot == b.slot
    and (share_a_radio(a, b) or (a.channel == b.channel and interfere(network, a, b)))
}

pub spec fn is_conflict_free(network: Network, table: Timetable) -> Bool {
  can_share_a_cycle(network, table.length, table.cells)
}

pub spec fn can_share_a_cycle(network: Network, length: Int, cells: [Cell]) -> Bool {
  (every cell in cells { is_available(network, length, cell) })
    and (every j in 0..cells.size {
      every i in 0..j { cells[i].slot <= cells[j].slot }
    })
    and (every j in 0..cells.size {
      every i in 0..j { not clash(network, cells[i], cells[j]) }
    })
}

pub fn check(network: Network, table: Timetable) {
  claim succeeds == is_conflict_free(network, table)

  cells = table.cells
  for i, cell in cells {
    invariant every k in 0..i { is_available(network, table.length, cells[k]) }
    invariant every j in 0..i {
      every k in 0..j { cells[k].slot <= cells[j].slot }
    }

    if cell.slot >= table.length or cell.channel >= network.channels { fail Conflict.misplaced(i) }
    if i > 0 and cells[i - 1].slot > cell.slot { fail Conflict.misplaced(i) }
    if not is_link(network, cell.sender, cell.receiver) { fail Conflict.no_such_link(i) }
  }

  var cell_of = List.filled(network.radios.size, 0), start = 0
  while start < cells.size {
    invariant if 0 < start < cells.size { cells[start - 1].slot < cells[start].slot }

    var end = start + 1
    while end < cells.size and cells[end].slot == cells[start].slot { end += 1 }

    check_slot(network, cells, start, end, edit cell_of)
    start = end
  }
}

fn is_link(network: Network, from: RadioId, to: RadioId) -> Bool {
  from != to
    and from < network.radios.size
    and to < network.radios.size
    and network.radios[from].links.any(link => link.to == to)
}

// The radio's entry points at one of the cells from start to end that it's in.
spec fn is_in_cell(cells: [Cell], cell_of: [Int], start: Int, end: Int, id: RadioId) -> Bool {
  cell_of.get(id) is some(at)
    and start <= at < end
    and cells.get(at) is some(cell)
    and (cell.sender == id or cell.receiver == id)
}

// Checks the cells from start to end, in time that grows with their receivers' neighbors and not
// with the pairs of cells. cell_of is scratch space, which says which cell each radio is in.
fn check_slot(network: Network, cells: [Cell], start: Int, end: Int, edit cell_of: [Int]) {
  require 0 <= start <= end <= cells.size
  proved require every i in start..end { cells[i].slot == cells[start].slot }
  claim succeeds == every j in start..end {
    every i in start..j { not clash(network, cells[i], cells[j]) }
  }

  for i in start..end {
    invariant every k in start..i {
      is_in_cell(cells, cell_of, start, i, cells[k].sender)
        and is_in_cell(cells, cell_of, start, i, cells[k].receiver)
    }

    cell_of[cells[i].sender] = i
    cell_of[cells[i].receiver] = i
  }

  // If a radio is in two cells, the later one has overwritten the other.
  for i in start..end {
    invariant every k in start..i {
      cell_of[cells[k].sender] == k and cell_of[cells[k].receiver] == k
    }

    if cell_of[cells[i].sender] != i or cell_of[cells[i].receiver] != i {
      fail Conflict.radio_busy(i)
    }
  }

  for i in start..end {
    invariant every a in start..i {
      every b in start..end {
        if a != b and cells[a].channel == cells[b].channel {
          not hears(network, cells[a].receiver, cells[b].sender)
        }
      }
    }

    neighbors = network.radios[cells[i].receiver].hears
    for neighbor in neighbors {
      j = cell_of[neighbor]
      if j == i or not start <= j < end { continue }
      if cells[j].sender == neighbor and cells[j].channel == cells[i].channel {
        fail Conflict.interference(i)
      }
    }
  }
}

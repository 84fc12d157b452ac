// Finds the true shortest cycle of a small mine, by trying every table. Like the model, it calls
// none of the program's code.
import ./mines { Mine }
import ./printed

// Returns the fewest slots that hold every hop on the printed routes. Buffers are left out, as they
// can only make a cycle longer.
pub fn shortest_cycle(mine: Mine, output: Str) -> Int {
  parents = printed.parents(output)
  slots = fullest_slots(mine, parents)

  // Each of these says how many cells each radio still needs, after some table of this length.
  var needs = Set.of([printed.loads(output)]), length = 0
  while not needs.any(cells => cells.all(count => count == 0)) {
    var next = Set<List<Int>>()
    for cells in needs {
      for senders in slots {
        next.add(List.filled_by(cells.size, id => max(cells[id] - Int(senders.has(id)), 0)))
      }
    }

    needs = next
    length += 1
  }

  length
}

// Lists the groups of radios that can send in one slot, and that no other radio could join.
fn fullest_slots(mine: Mine, parents: [Int]) -> List<List<Int>> {
  // A slot is a list of (sender, channel).
  var slots: List<List<(Int, Int)>> = [[]]
  for id in 1..parents.size {
    for slot in copy slots {
      for channel in 0..mine.channels {
        fits = slot.all(((other, its_channel)) => {
          Set.of([id, parents[id], other, parents[other]]).size == 4
            and (channel != its_channel
              or not (mine.hears(parents[id], other) or mine.hears(parents[other], id)))
        })

        if fits { slots.push(slot + [(id, channel)]) }
      }
    }
  }

  groups = Set.of(slots.map(slot => slot.map(((sender, _)) => sender))).keys()
  groups.filter(
    group => not groups.any(other => other.size > group.size and group.all(id => other.has(id)))
  )
}

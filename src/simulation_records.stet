// Why a run's peaks and delays can't be too low.
part of simulation

spec fn are_peaks_current(mine: Mine) -> Bool {
  mine.queues.size == mine.tallies.size
    and every id, queue in mine.queues { queue.size <= mine.tallies[id].peak }
}

// Peaks keep up with the queues, and no peak or worst delay is forgotten.
spec fn keeps_records(before: Mine, after: Mine) -> Bool {
  after.tallies.size == before.tallies.size
    and (are_peaks_current(after) or not are_peaks_current(before))
    and every id, was in before.tallies {
      after.tallies[id].peak >= was.peak and after.tallies[id].worst_delay >= was.worst_delay
    }
}

spec fn next_to_send(queues: [Deque<Packet>], id: Int) -> Packet? {
  if 0 <= id < queues.size and queues[id].size > 0 { queues[id][0] } else { none }
}

// The only packet that's new to a queue is the sender's oldest, at the receiver.
spec fn moves_only_its_packet(before: [Deque<Packet>], after: [Deque<Packet>], cell: Cell) -> Bool {
  after.size == before.size and every id, queue in after {
    every packet in queue {
      before[id].items().has(packet)
        or (id == cell.receiver and next_to_send(before, cell.sender) == packet)
    }
  }
}

// Only that packet can count as delivered, at the portal, and its delay runs to the end of the
// slot.
spec fn times_its_packet(before: Mine, after: [Tally], cell: Cell, now: Int) -> Bool {
  after.size == before.tallies.size and every id, tally in after {
    if tally.delivered != before.tallies[id].delivered {
      cell.receiver == portal
        and next_to_send(before.queues, cell.sender) is some(packet)
        and packet.source == id
        and tally.worst_delay >= now + cell.slot + 1 - packet.made_at
    }
  }
}

// By this time, the packet has had a slot for each hop that it has made.
spec fn is_due(packet: Packet, hops: [Int], holder: Int, time: Int) -> Bool {
  packet.made_at + (hops.get(packet.source) else 0) - (hops.get(holder) else 0) <= time
}

// Every packet is due by the end of the cycle, and by each cell that its holder still has.
spec fn is_paced(mine: Mine, plan: Plan, hops: [Int], done: Int, now: Int) -> Bool {
  cells = plan.table.cells
  done >= 0 and takes_a_slot_per_hop(mine.tallies, hops) and every id, queue in mine.queues {
    every k in 0..queue.size {
      is_due(queue[k], hops, id, now + plan.table.length) and every at in done..cells.size {
        if cells[at].sender == id { is_due(queue[k], hops, id, now + cells[at].slot) }
      }
    }
  }
}

spec fn is_unhurried(mine: Mine, plan: Plan, done: Int, now: Int) -> Bool {
  every hops: List<Int> {
    if are_hop_counts(plan, hops) { is_paced(mine, plan, hops, done, now) }
  }
}

proof fn stays_paced(before: Mine, after: Mine, plan: Plan, hops: [Int], at: Int, now: Int) {
  require 0 <= at < plan.table.cells.size,
    are_hop_counts(plan, hops),
    is_paced(before, plan, hops, at, now)
  require keeps_records(before, after),
    moves_only_its_packet(before.queues, after.queues, plan.table.cells[at])
  require times_its_packet(before, after.tallies, plan.table.cells[at], now)
  claim is_paced(after, plan, hops, at + 1, now)

  cells = plan.table.cells
  cell = cells[at]
  prove cell.slot < plan.table.length
  prove every later in at + 1..cells.size {
    if cells[later].sender == cell.receiver { cells[later].slot > cell.slot }
  }

  if next_to_send(before.queues, cell.sender) is some(packet) {
    prove is_due(packet, hops, cell.sender, now + cell.slot)
    prove is_due(packet, hops, cell.receiver, now + cell.slot + 1)
  }

  prove takes_a_slot_per_hop(after.tallies, hops)
}

// Why a run makes the readings that it should, and credits each delivery to the radio that made it.
part of simulation

// The radios before `current` have had their chance to make a cycle's readings, and it has had
// `done` chances.
spec fn has_made(
  before: [Tally],
  after: [Tally],
  plan: Plan,
  load: Int,
  current: Int,
  done: Int,
) -> Bool {
  after.size == before.size and every id, tally in after {
    sends = plan.network.radios.get(id)?.sends else 0
    chances = if id < current { sends } else if id == current { done } else { 0 }
    made = tally.made - before[id].made
    0 <= made <= chances and (load != 100 or made == chances) and (load != 0 or made == 0)
  }
}

spec fn under_way(queues: [Deque<Packet>], source: Int) -> Int {
  claim result >= 0

  queues.sum(queue => queue.items().count(packet => packet.source == source))
}

// No radio has more readings delivered or under way than it has made.
spec fn is_traceable(mine: Mine) -> Bool {
  every id, tally in mine.tallies {
    tally.delivered >= 0 and tally.delivered + under_way(mine.queues, id) <= tally.made
  }
}

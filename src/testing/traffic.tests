// A slow, plain model of how packets move through a table. It calls none of the program's code.
import random
import ./mines { Mine }
import ./model
import ./printed { Transmission }

// Returns each radio's fullest queue and longest delay, if queues have no limit.
pub fn follow_packets(
  mine: Mine,
  table: [Transmission],
  length: Int,
  cycles: Int,
) -> (List<Int>, List<Int>) {
  var queues = List.filled(mine.sends.size, List<(Int, Int)>())
  var peaks = List.filled(mine.sends.size, 0), delays = List.filled(mine.sends.size, 0)
  for cycle in 0..2 * cycles {
    for id, sends in mine.sends {
      if cycle < cycles { queues[id].grow_by(sends, (id, cycle * length)) }
      peaks[id] = max(peaks[id], queues[id].size)
    }

    for sent in table {
      if queues[sent.from].is_empty() { continue }
      (source, made_at) = queues[sent.from].remove(0)
      if sent.to == 0 {
        delays[source] = max(delays[source], cycle * length + sent.slot + 1 - made_at)
      } else {
        queues[sent.to].push((source, made_at))
        peaks[sent.to] = max(peaks[sent.to], queues[sent.to].size)
      }
    }
  }

  expect queues.all(queue => queue.is_empty())
  (peaks, delays)
}

// The command's options for a simulation.
pub data Run { cycles: Int, load: Int, seed: u64 }

pub data Totals {
  made: Int = 0,
  delivered: Int = 0,
  delay: Int = 0,
  peak: Int = 0,
  dropped: Int = 0,
  retries: Int = 0,
  overflows: Int = 0,
}

// Returns what happens to each radio in a simulation, given each first try's (slot, sender).
pub fn replay(
  mine: Mine,
  run: Run,
  length: Int,
  turns: [(Int, Int)],
  parents: [Int],
  qualities: [Int],
) -> List<Totals> {
  var queues = List.filled(mine.sends.size, List<(Int, Int)>())
  var found = List.filled(mine.sends.size, Totals {})
  tries = model.tries(mine, parents)
  var rng = random.new(run.seed), cycle = 0
  while cycle < run.cycles or queues.any(queue => not queue.is_empty()) {
    for id, sends in mine.sends {
      for _ in 0..sends {
        if not is_lucky(if cycle < run.cycles { run.load } else { 0 }, edit rng) { continue }
        found[id].made += 1
        offer((id, cycle * length), mine.buffers[id], edit queues[id], edit found[id])
      }
    }

    for (slot, from) in turns {
      if queues[from].is_empty() { continue }
      var is_lost = not is_lucky(qualities[from], edit rng)
      if is_lost and mine.target is none {
        found[from].retries += 1
        continue
      }

      (source, made_at) = queues[from].remove(0)
      var spares_used = 0
      while is_lost and spares_used < tries[from] - 1 {
        spares_used += 1
        is_lost = not is_lucky(qualities[from], edit rng)
      }

      found[from].retries += spares_used
      to = parents[from]
      if is_lost {
        found[from].dropped += 1
      } else if to == 0 {
        arrives = cycle * length + slot + spares_used + 1
        found[source].delivered += 1
        found[source].delay = max(found[source].delay, arrives - made_at)
      } else {
        offer((source, made_at), mine.buffers[to], edit queues[to], edit found[to])
      }
    }

    cycle += 1
  }

  found
}

fn is_lucky(percent: Int, edit rng: random.Rng) -> Bool {
  percent == 100 or rng.below(100) < percent
}

fn offer(packet: (Int, Int), buffer: Int, edit queue: List<(Int, Int)>, edit totals: Totals) {
  totals.overflows += Int(queue.size >= buffer)
  if queue.size < buffer { queue.push(packet) } else { totals.dropped += 1 }
  totals.peak = max(totals.peak, queue.size)
}

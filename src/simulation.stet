// Runs packets through a table. A relay sends its oldest packet in each of its cells, and keeps it
// for its next cell if the link loses it. A packet that reaches a full relay is dropped.
import random { Rng }
import ./network { Network, Quality, RadioId, portal }
import ./timetable { Cell, Timetable }

pub type Percent = Int where 0 <= it <= 100

pub data Conditions {
  cycles: u32,               // how long the radios go on making readings
  load: Percent,             // the chance that each planned reading is made
  qualities: List<Quality>,  // of each radio's uplink
  seed: u64,
}

// What happened to one radio.
pub data Tally {
  made: Int = 0,
  delivered: Int = 0,    // of the readings that it made
  worst_delay: Int = 0,  // of those that were delivered
  peak: Int = 0,
  dropped: Int = 0,  // packets from any radio that found its buffer full
  retries: Int = 0,
}

data Packet { source: RadioId, made_at: Int }

type Mine { queues: List<Deque<Packet>>, tallies: List<Tally> }

// Starts with empty buffers, and runs on after the last reading until they're empty again.
pub fn run(network: Network, table: Timetable, conditions: Conditions) -> List<Tally> {
  var mine = Mine {
    queues: List.filled(network.radios.size, Deque<Packet>()),
    tallies: List.filled(network.radios.size, Tally {}),
  }

  var rng = random.new(conditions.seed), cycle = 0, now = 0
  while cycle < conditions.cycles or mine.queues.any(queue => not queue.is_empty()) {
    if cycle < conditions.cycles { mine.make_readings(network, conditions.load, now, edit rng) }
    for cell in table.cells {
      if mine.queues[cell.sender].is_empty() { continue }
      if happens(conditions.qualities[cell.sender], edit rng) {
        mine.transmit(network, cell, now)
      } else {
        mine.tallies[cell.sender].retries += 1
      }
    }

    cycle += 1
    now += table.length
  }

  mine.tallies
}

inline fn happens(chance: Percent, edit rng: Rng) -> Bool {
  chance == 100 or rng.below(100) < chance
}

fn Mine.make_readings(edit self, network: Network, load: Percent, now: Int, edit rng: Rng) {
  for id, radio in network.radios {
    for _ in 0..radio.sends {
      if not happens(load, edit rng) { continue }
      @tallies[id].made += 1
      @store(RadioId(id), radio.buffer, Packet { source: RadioId(id), made_at: now })
    }
  }
}

fn Mine.transmit(edit self, network: Network, cell: Cell, cycle_start: Int) {
  packet = @queues[cell.sender].pop_front() else panic("the sender has a packet")
  if cell.receiver == portal {
    edit tally = @tallies[packet.source]
    tally.delivered += 1
    tally.worst_delay = max(tally.worst_delay, cycle_start + cell.slot + 1 - packet.made_at)
  } else {
    @store(cell.receiver, network.radios[cell.receiver].buffer, packet)
  }
}

inline fn Mine.store(edit self, id: RadioId, buffer: u32, packet: Packet) {
  if @queues[id].size >= buffer {
    @tallies[id].dropped += 1
  } else {
    @queues[id].push_back(packet)
    @tallies[id].peak = max(@tallies[id].peak, @queues[id].size)
  }
}

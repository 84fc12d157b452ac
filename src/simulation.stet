// Runs packets through a table. A relay sends its oldest packet in each of its cells, and repeats
// it in the cell's spares until it gets through. If it never does, a mine with a target gives it
// up, and any other keeps it for the next cell. A packet that reaches a full relay is dropped.
part simulation_proof, simulation_readings, simulation_records

import random { Rng }
import ./flow
import ./forecast { Forecast }
import ./network { Quality, RadioId, portal }
import ./plan { Plan }
import ./timetable { Cell }

pub type Percent = Int where 0 <= it <= 100

// With more than this, a count of the longest cycle's slots could overflow.
pub type Cycles = Int where 0 <= it <= 1_000_000_000

pub data Conditions {
  cycles: Cycles,            // how long the radios go on making readings
  load: Percent,             // the chance that each planned reading is made
  qualities: List<Quality>,  // of each radio's uplink
  seed: u64,
}

// What happened to one radio.
pub data Tally {
  made: Int = 0,
  delivered: Int = 0,    // of the readings that it made
  worst_delay: Int = 0,  // of those that were delivered
  peak: Int = 0,
  dropped: Int = 0,   // packets from any radio that found its buffer full, or that it gave up
  given_up: Int = 0,  // of those that were dropped
  retries: Int = 0,
}

data Packet { source: RadioId, made_at: Int }

type Mine { queues: List<Deque<Packet>>, tallies: List<Tally> }

pub spec fn is_loss_free(conditions: Conditions) -> Bool {
  every quality in conditions.qualities { quality == 100 }
}

// No packet stays behind after its cell, as it's either sure to get through or given up.
pub spec fn keeps_pace(plan: Plan, conditions: Conditions) -> Bool {
  is_loss_free(conditions) or plan.network.target is not none
}

// No relay overflowed, and none was fuller or its readings later than its forecast says.
pub spec fn meets_forecasts(tallies: [Tally], forecasts: [Forecast]) -> Bool {
  tallies.size == forecasts.size and every id, tally in tallies {
    tally.dropped == tally.given_up
      and tally.peak <= forecasts[id].peak
      and tally.worst_delay <= forecasts[id].delay
  }
}

// The packets that were made, and neither delivered nor dropped.
pub spec fn unaccounted(tallies: [Tally]) -> Int {
  tallies.sum(tally => tally.made - tally.delivered - tally.dropped)
}

// No cell takes a packet more than one hop nearer the portal. That's true of the printed hops.
pub spec fn are_hop_counts(plan: Plan, hops: [Int]) -> Bool {
  hops.size == plan.network.radios.size > 0
    and hops[portal] == 0
    and every cell in plan.table.cells {
      (hops.get(cell.sender) else 0) <= (hops.get(cell.receiver) else 0) + 1
    }
}

pub spec fn takes_a_slot_per_hop(tallies: [Tally], hops: [Int]) -> Bool {
  every id, tally in tallies {
    tally.delivered == 0 or tally.worst_delay >= (hops.get(id) else 0)
  }
}

pub spec fn has_held_own_readings(tallies: [Tally], plan: Plan) -> Bool {
  every id, tally in tallies { tally.peak >= (plan.network.radios.get(id)?.sends else 0) }
}

// Starts with empty buffers, and runs on after the last reading until they're empty again.
pub fn run(plan: Plan, conditions: Conditions) -> List<Tally> {
  claim if keeps_pace(plan, conditions) { meets_forecasts(result, plan.forecasts) }
  claim unaccounted(result) == 0
  claim result.size == plan.network.radios.size

  // A run that did nothing would meet those, so these say what it has to do.
  claim every id, tally in result {
    planned = plan.network.radios[id].sends * conditions.cycles
    0 <= tally.delivered <= tally.made <= planned
      and (conditions.load < 100 or tally.made == planned)
  }

  claim if is_loss_free(conditions) {
    every tally in result { tally.dropped == 0 and tally.delivered == tally.made }
  }

  claim every hops: List<Int> {
    if are_hop_counts(plan, hops) { takes_a_slot_per_hop(result, hops) }
  }

  claim if conditions.load == 100 and conditions.cycles > 0 { has_held_own_readings(result, plan) }

  var mine = Mine.new(plan.network.radios.size)
  var rng = random.new(conditions.seed), cycle = 0, now = 0
  while cycle < conditions.cycles or mine.queues.any(queue => not queue.is_empty()) {
    invariant if keeps_pace(plan, conditions) { is_rested(mine, plan, now) }
    invariant if is_loss_free(conditions) { gives_nothing_up(mine) }
    invariant is_balanced(mine)
    invariant is_unhurried(mine, plan, 0, now) and are_peaks_current(mine)
    invariant if conditions.load == 100 and min(cycle, conditions.cycles) > 0 {
      has_held_own_readings(mine.tallies, plan)
    }

    invariant is_traceable(mine) and mine.tallies.size == plan.network.radios.size and cycle >= 0
    invariant every id, tally in mine.tallies {
      planned = plan.network.radios[id].sends * min(cycle, conditions.cycles)
      tally.made <= planned and (conditions.load < 100 or tally.made == planned)
    }

    load = if cycle < conditions.cycles { conditions.load } else { 0 }
    mine.make_readings(plan, load, now, edit rng)
    mine.follow_table(plan, conditions, now, edit rng)
    cycle += 1
    now += plan.table.length
  }

  prove every tally in mine.tallies { tally.delivered <= tally.made }
  mine.tallies
}

fn Mine.new(radio_count: Size) -> Mine {
  Mine {
    queues: List.filled(radio_count, Deque<Packet>()),
    tallies: List.filled(radio_count, Tally {}),
  }
}

inline fn happens(chance: Percent, edit rng: Rng) -> Bool {
  chance == 100 or rng.below(100) < chance
}

fn Mine.make_readings(edit self, plan: Plan, load: Percent, now: Int, edit rng: Rng) {
  claim if is_rested(old self, plan, now) { is_on_track(self, plan, 0, now) }
  claim if is_balanced(old self) { is_balanced(self) }
  claim if is_traceable(old self) { is_traceable(self) }
  claim if is_unhurried(old self, plan, 0, now) { is_unhurried(self, plan, 0, now) }
  claim keeps_records(old self, self)
  claim if load == 100 and are_peaks_current(old self) { has_held_own_readings(@tallies, plan) }
  claim if gives_nothing_up(old self) { gives_nothing_up(self) }
  claim has_made(old @tallies, @tallies, plan, load, plan.network.radios.size, 0)

  spec was_rested = is_rested(self, plan, now)
  for id, radio in plan.network.radios {
    for done in 0..radio.sends {
      invariant if is_unhurried(old self, plan, 0, now) { is_unhurried(self, plan, 0, now) }
      invariant keeps_records(old self, self)
      invariant if load == 100 and are_peaks_current(old self) {
        (done == 0 or (id < @queues.size and @queues[id].size >= done)) and every k in 0..id {
          k >= @tallies.size or @tallies[k].peak >= plan.network.radios[k].sends
        }
      }

      invariant has_made(old @tallies, @tallies, plan, load, id, done)
      invariant if is_traceable(old self) { is_traceable(self) }
      invariant if was_rested { is_filled_up_to(self, plan, id, done, now) }

      if happens(load, edit rng) {
        @tallies[id].made += 1
        @store(RadioId(id), radio.buffer, Packet { source: RadioId(id), made_at: now })
      }
    }
  }
}

fn Mine.follow_table(edit self, plan: Plan, conditions: Conditions, now: Int, edit rng: Rng) {
  claim if keeps_pace(plan, conditions) and is_on_track(old self, plan, 0, now) {
    is_rested(self, plan, now + plan.table.length)
  }

  claim if is_balanced(old self) { is_balanced(self) }
  claim if is_traceable(old self) { is_traceable(self) }
  claim every id, tally in @tallies { tally.made == (old @tallies)[id].made }
  claim if is_unhurried(old self, plan, 0, now) {
    is_unhurried(self, plan, 0, now + plan.table.length)
  }

  claim keeps_records(old self, self)
  claim if is_loss_free(conditions) and gives_nothing_up(old self) { gives_nothing_up(self) }

  spec is_ideal = keeps_pace(plan, conditions) and is_on_track(self, plan, 0, now)
  for at, cell in plan.table.cells {
    invariant if is_ideal { is_on_track(self, plan, at, now) }
    invariant if is_unhurried(old self, plan, 0, now) { is_unhurried(self, plan, at, now) }

    spec before = self
    @use_cell(plan, at, conditions.qualities[cell.sender], now, edit rng)
    prove every hops: List<Int> {
      if are_hop_counts(plan, hops) and is_paced(before, plan, hops, at, now) {
        is_paced(self, plan, hops, at + 1, now)
      }
    } by {
      stays_paced(before, self, plan, hops, at, now)
    }
  }
}

inline fn Mine.use_cell(edit self, plan: Plan, at: Int, quality: Quality, now: Int, edit rng: Rng) {
  require 0 <= at < plan.table.cells.size
  claim if (quality == 100 or plan.network.target is not none)
      and is_on_track(old self, plan, at, now) {
    is_on_track(self, plan, at + 1, now)
  }

  claim if is_balanced(old self) { is_balanced(self) }
  claim if is_traceable(old self) { is_traceable(self) }
  claim every id, tally in @tallies { tally.made == (old @tallies)[id].made }
  claim keeps_records(old self, self)
  claim if quality == 100 and gives_nothing_up(old self) { gives_nothing_up(self) }
  claim moves_only_its_packet(old @queues, @queues, plan.table.cells[at])
  claim times_its_packet(old self, @tallies, plan.table.cells[at], now)

  cell = plan.table.cells[at]
  if @queues[cell.sender].is_empty() { return }
  var spares_used = 0
  if not happens(quality, edit rng) {
    if plan.network.target is none {
      @tallies[cell.sender].retries += 1
      return
    }

    spares_used = try_spares(cell, quality, edit rng) else {
      @give_up(cell)
      return
    }

    @tallies[cell.sender].retries += spares_used
  }

  packet = @queues[cell.sender].pop_front() else panic("the sender has a packet")
  if cell.receiver == portal {
    edit tally = @tallies[packet.source]
    tally.delivered += 1
    tally.worst_delay = max(tally.worst_delay, now + cell.slot + spares_used + 1 - packet.made_at)
  } else {
    @store(cell.receiver, plan.network.radios[cell.receiver].buffer, packet)
  }
}

// Returns how many spares it took to get a lost packet through, or none if they all lost it too.
fn try_spares(cell: Cell, quality: Quality, edit rng: Rng) -> Int? {
  claim if result is some(used) { 0 < used < cell.tries }

  for used in 1..Int(cell.tries) {
    if happens(quality, edit rng) { return used }
  }

  none
}

inline fn Mine.give_up(edit self, cell: Cell) {
  _ = @queues[cell.sender].pop_front() else panic("the sender has a packet")
  edit tally = @tallies[cell.sender]
  tally.retries += cell.tries - 1
  tally.dropped += 1
  tally.given_up += 1
}

inline fn Mine.store(edit self, id: RadioId, buffer: u32, packet: Packet) {
  if @queues[id].size >= buffer {
    @tallies[id].dropped += 1
  } else {
    @queues[id].push_back(packet)
    @tallies[id].peak = max(@tallies[id].peak, @queues[id].size)
  }
}

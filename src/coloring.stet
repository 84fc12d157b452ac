// Fills one cycle, a slot at a time. It follows the packets as it goes, so that a radio is only
// given a cell when it has something to send and its parent has room. That's what lines up a
// reading's hops in consecutive slots. A packet is counted as moved when its first try is placed,
// since neither radio can do anything else until its last.
part coloring_air, coloring_packets, coloring_progress

import ./conflicts { can_share_a_cycle }
import ./flow { front, received }
import ./lower_bound
import ./network { Network, RadioId, is_well_formed, portal }
import ./route_tree { Tree, is_tree, parent_of }
import ./timetable { Cell, Timetable, Tries }
import ./workable { follows_routes, is_workable, level }

// Bit n stands for channel n, so channels past the 64th go unused.
type ChannelSet = u64

// How a cycle is filled. The radios with the most work left always choose first.
// - counts_spares: work is measured in slots. If it's in packets, quick hops keep a slow one going.
// - waits_for_all: no hop starts until all those before it have ended.
// Where links differ in their tries, each tactic finds short cycles that the others miss.
pub table Tactic | counts_spares: Bool | waits_for_all: Bool {
  most_slots     | true                | false
  most_packets   | false               | false
  in_rounds      | false               | true
}

type Relay {
  parent: RadioId,
  tries: Tries,
  held: Int,
  buffer: Int,
  unsent: Int,     // the packets that it still has to send in this cycle
  work_left: Int,  // to send and to receive, in slots or in packets
  is_listed: Bool = false,
}

// What the cells that are already in a slot rule out for one radio.
type Airwaves {
  slot: Int = -1,
  is_busy: Bool = false,
  heard_senders: ChannelSet = 0,    // it can't receive on these
  heard_receivers: ChannelSet = 0,  // it can't send on these
}

// A radio's entry is cleared when a later slot first touches it, so a slot costs nothing for the
// radios that it leaves alone.
inline fn Airwaves.advance_to(edit self, slot: Int) {
  if @slot != slot { self = Airwaves { slot } }
}

pub type Colorer {
  pub readonly network: read Network,
  pub readonly tree: ProofOnly<Tree>,
  pub readonly leftovers: ProofOnly<List<Int>>,
  tactic: Tactic,
  children: List<List<RadioId>>,
  all_channels: ChannelSet,
  relays: List<Relay>,
  air: List<Airwaves>,
  ready: List<RadioId>,  // the radios that could send, if no other did
  cells: List<Cell>,
  ongoing: List<Cell>,  // the cells of earlier slots that have a spare in the next
  slots_used: u32,
}

// `leftovers` has the packets that each relay still holds from the cycle before.
pub fn Colorer.new(network: Network, tree: Tree, leftovers: [Int], tactic: Tactic) -> Colorer {
  proved require is_well_formed(network) and is_tree(network, tree)
  proved require leaves_room(network, leftovers)
  claim identical(result.network, network)
    and identical(result.tree, tree)
    and result.leftovers == leftovers
  claim is_between_slots(result) and is_quiet(result) and result.slots_used == 0

  var children = List.filled(network.radios.size, List<RadioId>())
  for at, id in tree.parents_first {
    invariant every k in 0..at { has_every_child(children, tree, tree.parents_first[k]) }

    children[tree.routes[id].uplink.to].push(id)
  }

  busy_slots = lower_bound.busy_slots(tree)
  relays = List.filled_by(network.radios.size, id => {
    radio = network.radios[id]
    route = tree.routes[id]
    Relay {
      parent: route.uplink.to,
      tries: route.tries,
      held: leftovers[id] + radio.sends,
      buffer: radio.buffer,
      unsent: if id == portal { 0 } else { route.load },
      work_left: if tactic.counts_spares { busy_slots[id] } else { 2 * route.load - radio.sends },
    }
  })

  var colorer = Colorer {
    network,
    tree: proof_only(tree),
    leftovers: proof_only(leftovers),
    tactic,
    children,
    all_channels: first_channels(network.channels),
    relays,
    air: List.filled(network.radios.size, Airwaves {}),
    ready: [],
    cells: [],
    ongoing: [],
    slots_used: 0,
  }

  proof starts_with_everything_unsent(colorer.relays, tree, colorer.relays.size)
  spec first_relays = colorer.relays
  for at, id in tree.parents_first {
    invariant is_set_up(colorer)
      and is_list_true(colorer)
      and same_counts(first_relays, colorer.relays)
    invariant every k in 0..at { is_listed_if_able(colorer.relays, tree.parents_first[k]) }

    colorer.list_if_ready(id)
  }

  colorer
}

fn first_channels(count: u32) -> ChannelSet {
  claim every channel in 0..64 { has_bit(result, channel) == (channel < count) }

  u64.max_value() >> (64 - min(Int(count), 64))
}

// Fills slots until every radio has a cell for each packet that it carries, or the cycle is as long
// as it may be. It can't get stuck: of the radios that still need cells and hold a packet, the one
// nearest the portal can always send.
pub fn Colorer.fill(edit self, max_slots: u32) {
  proved require is_between_slots(self) and is_quiet(self)
  claim is_between_slots(self) and is_quiet(self) and @slots_used <= max(old @slots_used, max_slots)
  claim if starts_empty(self) and workable.transmission_count(@tree) <= max_slots {
    is_finished(self)
  }

  while not @ongoing.is_empty() or @ready.any(id => @has_time(id, max_slots)) {
    invariant is_between_slots(self) and ends_by(self, max(old @slots_used, max_slots))
    decreases max(old @slots_used, max_slots) - @slots_used

    @fill_slot(max_slots)
  }

  prove if workable.transmission_count(@tree) <= max_slots { @ready.is_empty() } by {
    if not @ready.is_empty() { has_time_for_all(self, @ready[0]) }
  }

  prove if starts_empty(self) and @ready.is_empty() {
    every id in 1..@relays.size { @relays[id].unsent == 0 }
  } by {
    prove every id in 1..@relays.size { @relays[id].unsent == 0 } by {
      stuck_relays_are_finished(self, id)
    }
  }
}

pub fn Colorer.missing_cells(self) -> Int {
  proved require is_between_slots(self)
  claim result >= 0 and (result == 0) == is_finished(self)

  @relays.sum(relay => relay.unsent)
}

// Guesses what each relay holds between cycles, once the table has settled. It needs room for its
// next readings, so a packet that's in their way goes back to the radio that sent it, and waits
// there. Forgetting that packet would leave the relays beyond with nothing to send in the next
// cycle.
pub fn Colorer.next_leftovers(self) -> List<Int> {
  proved require is_between_slots(self)
  claim leaves_room(@network, result)

  rooms = @network.radios.map(radio => Int(radio.buffer) - radio.sends)
  var held = @relays.map(relay => relay.held)
  for cell in reverse @cells {
    invariant every id in 1..held.size { held[id] >= 0 }

    if cell.receiver != portal and held[cell.receiver] > rooms[cell.receiver] {
      held[cell.receiver] -= 1
      held[cell.sender] += 1
    }
  }

  List.filled_by(held.size, id => min(held[id], rooms[id]))
}

pub fn Colorer.into_table(take self) -> Timetable {
  proved require is_between_slots(self) and is_quiet(self) and is_finished(self)
  claim is_workable(old @network, old @tree, result) and result.length == old @slots_used

  Timetable { length: @slots_used, cells: @cells }
}

// All of a packet's tries have to be within the cycle.
inline fn Colorer.has_time(self, sender: RadioId, max_slots: u32) -> Bool {
  Int(@slots_used) + @relays[sender].tries <= max_slots
}

fn Colorer.fill_slot(edit self, max_slots: u32) {
  proved require is_between_slots(self)
  proved require not is_quiet(self) or any id in @ready { @has_time(id, max_slots) }
  claim is_between_slots(self) and @slots_used > old @slots_used
  claim every slot: Int {
    if slot >= max_slots and ends_by(old self, slot) { ends_by(self, slot) }
  }

  first_cell = @cells.size
  @place_cells(max_slots)
  @move_packets(first_cell)
  @update_ready(first_cell)
  @advance(first_cell)
}

// Skips to the end of the cell that ends first, since no other can be placed until then, or to the
// end of the last, if the tactic waits for all.
fn Colorer.advance(edit self, first_cell: Int) {
  proved require knows_ongoing(self, first_cell)
    and (first_cell < @cells.size or not is_quiet(self))
  proved require every i in first_cell..@cells.size {
    @cells[i].slot == @slots_used and @cells[i].channel < 64
  }

  claim knows_ongoing(self, @cells.size) and @slots_used > old @slots_used
  claim every slot: Int {
    if ends_by(old self, slot) { ends_by(self, slot) }
  }

  // A table without spares is quicker to fill if its cells stay out of the list.
  if @ongoing.is_empty() and @cells[first_cell..].all(cell => cell.tries == 1) {
    @slots_used += 1
    return
  }

  @ongoing.extend(@cells[first_cell..])
  awaited = @ongoing.min_by(cell => if @tactic.waits_for_all { -cell.end() } else { cell.end() })
    else panic("the slot has a cell")
  @slots_used = u32(awaited.end())
  @ongoing.retain(cell => cell.end() > @slots_used)
}

fn Colorer.place_cells(edit self, max_slots: u32) {
  proved require is_between_slots(self)
  claim is_placing(self, old @cells.size) and is_counted(self, old @cells.size)
  claim is_list_true(self) and is_fresh(@air, @slots_used + 1)
  claim knows_ongoing(self, old @cells.size) and (old @cells).is_prefix_of(@cells)
  claim every i in old @cells.size..@cells.size { @cells[i].end() <= max_slots }
  claim if is_quiet(self) and (any id in old @ready { @has_time(id, max_slots) }) {
    @cells.size > old @cells.size
  }

  for at, cell in @ongoing {
    invariant every k in 0..at {
      is_marked(@network, @air, Cell { ..@ongoing[k], slot: @slots_used })
    }

    mark(edit @air, @network, Cell { ..cell, slot: @slots_used })
  }

  // The radios with the most left to do choose first, since the cycle lasts until they finish.
  @ready.sort_by_int(id => -@relays[id].work_left)
  for i in 0..@ready.size {
    invariant follows_routes(@tree, @cells)
      and every k in old @cells.size..@cells.size { is_able(@relays, @cells[k].sender) }
    invariant is_placing(self, old @cells.size) and (old @cells).is_prefix_of(@cells)
    invariant if is_quiet(self) and @cells.size == old @cells.size {
      is_fresh(@air, @slots_used) and every k in 0..i { not @has_time(@ready[k], max_slots) }
    }

    if @has_time(@ready[i], max_slots) { @try_to_place(@ready[i], proof_only(old @cells.size)) }
  }

  prove every id in 1..@relays.size {
    every done in 0..=old @cells.size {
      front(@cells, done, id) == front(old @cells, done, id)
        and level(@network.radios, @cells, done, id) == level(@network.radios, old @cells, done, id)
    }
  }
}

fn Colorer.move_packets(edit self, first_cell: Int) {
  proved require is_set_up(self) and is_placing(self, first_cell) and is_counted(self, first_cell)
  claim is_set_up(self) and is_counted(self, @cells.size)
  claim unsent_transmissions(@relays)
    == unsent_transmissions(old @relays) - transmissions_in(@cells[first_cell..])
  claim every id, relay in @relays { relay.is_listed == (old @relays)[id].is_listed }
  claim every id in 1..@relays.size {
    if is_able(@relays, id) {
      is_able(old @relays, id) or is_woken(@relays, @cells, first_cell, @cells.size, id)
    }
  }

  for i in first_cell..@cells.size {
    invariant is_set_up(self) and is_counted(self, i)
    invariant unsent_transmissions(@relays)
      == unsent_transmissions(old @relays) - transmissions_in(@cells[first_cell..i])
    invariant every id in 1..@relays.size {
      if is_able(@relays, id) {
        is_able(old @relays, id) or is_woken(@relays, @cells, first_cell, i, id)
      }
    }

    prove every k in i + 1..@cells.size { not conflicts.share_a_radio(@cells[i], @cells[k]) }
    spec before = @relays
    @move_packet(@cells[i])

    // A radio only becomes able to send by getting this packet, or the room that it leaves.
    prove every id in 1..@relays.size {
      if is_able(@relays, id) { is_able(before, id) or wakes(@relays, @cells[i], id) }
    }
  }
}

// Only the cells from first_cell on can have changed who is able to send.
fn Colorer.update_ready(edit self, first_cell: Int) {
  proved require is_set_up(self)
    and is_listed_up_to(self, first_cell)
    and are_relays(@network, @ready)
    and is_in_list_if_marked(self)
  claim is_set_up(self) and is_list_true(self) and same_counts(old @relays, @relays)
  claim every id in 1..@relays.size { is_listed_if_able(@relays, id) }

  for at, id in @ready {
    invariant is_set_up(self) and same_counts(old @relays, @relays) and is_in_list_if_marked(self)
    invariant every k in 0..at {
      @relays[@ready[k]].is_listed == is_able(old @relays, @ready[k])
    }

    @relays[id].is_listed = can_send(@relays, id)
  }

  @ready.retain(id => @relays[id].is_listed)
  for i in first_cell..@cells.size {
    invariant is_set_up(self) and is_list_true(self) and same_counts(old @relays, @relays)
    invariant is_listed_up_to(self, i)

    spec before = @relays
    Cell { sender, receiver, .. } = @cells[i]
    @list_if_ready(receiver)
    was_full = @relays[sender].held + 1 == @relays[sender].buffer
    if was_full {
      for k in 0..@children[sender].size {
        invariant is_set_up(self) and is_list_true(self) and same_counts(old @relays, @relays)
        invariant keeps_listed(before, @relays) and is_listed_if_able(@relays, receiver)
        invariant every j in 0..k { is_listed_if_able(@relays, @children[sender][j]) }

        @list_if_ready(@children[sender][k])
      }
    }

    prove every id in 1..@relays.size {
      if wakes(before, @cells[i], id) { is_listed_if_able(@relays, id) }
    }
  }
}

// Gives the sender the lowest channel on which it neither disturbs nor is disturbed, if there's
// one.
fn Colorer.try_to_place(edit self, sender: RadioId, first_cell: ProofOnly<Int>) {
  proved require is_set_up(self) and is_placing(self, first_cell) and 0 < sender < @relays.size
  claim is_placing(self, first_cell)
  claim if is_fresh(old @air, @slots_used + 1) { is_fresh(@air, @slots_used + 1) }
  claim if is_fresh(old @air, @slots_used) { @cells.size > old @cells.size }
  claim @cells == old @cells
    or (@cells.size == old @cells.size + 1
      and (old @cells).is_prefix_of(@cells)
      and @cells[old @cells.size].sender == sender
      and @cells[old @cells.size].tries == @relays[sender].tries
      and @cells[old @cells.size].receiver == @relays[sender].parent)

  receiver = @relays[sender].parent
  slot = @slots_used
  @air[sender].advance_to(slot)
  @air[receiver].advance_to(slot)
  prove is_placing(self, first_cell)
  if @air[sender].is_busy or @air[receiver].is_busy { return }
  free = @all_channels & ~(@air[sender].heard_receivers | @air[receiver].heard_senders)
  prove has_bit(@all_channels, 0)
  if free == 0 { return }

  channel = free.trailing_zeros()
  cell = Cell { slot, channel: u16(channel), tries: @relays[sender].tries, sender, receiver }
  prove every i in 0..@cells.size { not conflicts.clash(@network, @cells[i], cell) } by {
    if @cells[i].end() > slot { unmarked_is_clear(@network, @air, @cells[i], cell) }
  }

  @cells.push(cell)
  mark(edit @air, @network, cell)
}

// Notes what the cell rules out for its two radios, and for those that hear them.
inline fn mark(edit air: [Airwaves], network: Network, cell: Cell) {
  proved require cell.channel < 64
  claim keeps_marks(old air, air, cell.slot) and is_marked(network, air, cell)
  claim if is_fresh(old air, cell.slot + 1) { is_fresh(air, cell.slot + 1) }

  Cell { slot, channel, sender, receiver, .. } = cell
  air[sender].advance_to(slot)
  air[receiver].advance_to(slot)
  air[sender].is_busy = true
  air[receiver].is_busy = true
  for at, id in network.radios[sender].hears {
    invariant every k in 0..at { hears_a_sender(air, cell, network.radios[sender].hears[k]) }

    air[id].advance_to(slot)
    air[id].heard_senders = with_channel(air[id].heard_senders, channel)
  }

  for at, id in network.radios[receiver].hears {
    invariant keeps_marks(old air, air, slot)
      and is_busy(air, slot, sender)
      and is_busy(air, slot, receiver)

    // As for the sender, each neighbor that's been visited has its mark.
    invariant every k in 0..at {
      hears_a_receiver(air, cell, network.radios[receiver].hears[k])
    }

    air[id].advance_to(slot)
    air[id].heard_receivers = with_channel(air[id].heard_receivers, channel)
  }
}

inline fn with_channel(channels: ChannelSet, added: u32) -> ChannelSet {
  claim every channel in 0..64 {
    has_bit(result, channel) == (has_bit(channels, channel) or channel == added)
  }

  channels | u64(1) << added
}

fn Colorer.move_packet(edit self, cell: Cell) {
  @relays[cell.sender].held -= 1
  @relays[cell.sender].unsent -= 1
  @relays[cell.receiver].held += 1
  work = if @tactic.counts_spares { cell.tries } else { 1 }
  @relays[cell.sender].work_left -= work
  @relays[cell.receiver].work_left -= work
}

fn Colorer.list_if_ready(edit self, id: RadioId) {
  if @relays[id].is_listed or not can_send(@relays, id) { return }
  @relays[id].is_listed = true
  @ready.push(id)
}

fn can_send(relays: [Relay], id: RadioId) -> Bool {
  claim result == is_able(relays, id)

  relay = relays[id]
  parent = relays[relay.parent]
  relay.unsent > 0 and relay.held > 0 and (relay.parent == portal or parent.held < parent.buffer)
}

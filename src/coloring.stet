// Fills one cycle, a slot at a time. It follows the packets as it goes, so that a radio is only
// given a cell when it has something to send and its parent has room. That's what lines up a
// reading's hops in consecutive slots.
import ./network { Network, RadioId, portal }
import ./routing { Tree }
import ./timetable { Cell, Timetable }

// Bit n stands for channel n, so channels past the 64th go unused.
type ChannelSet = u64

type Relay {
  parent: RadioId,
  held: Int,
  buffer: Int,
  unsent: Int,      // the cells that it still needs in this cycle
  unreceived: Int,  // the cells that its children still need
  is_listed: Bool = false,
}

// What the cells that are already in a slot rule out for one radio.
type Airwaves {
  slot: Int = -1,
  is_busy: Bool = false,
  heard_senders: ChannelSet = 0,    // it can't receive on these
  heard_receivers: ChannelSet = 0,  // it can't send on these
}

// A radio's entry is cleared when a later slot first touches it, so a slot costs nothing for the
// radios that it leaves alone.
inline fn Airwaves.advance_to(edit self, slot: Int) {
  if @slot != slot { self = Airwaves { slot } }
}

pub type Colorer {
  network: read Network,
  children: List<List<RadioId>>,
  all_channels: ChannelSet,
  relays: List<Relay>,
  air: List<Airwaves>,
  ready: List<RadioId>,  // the radios that could send, if no other did
  cells: List<Cell>,
  slots_used: u32,
}

// `leftovers` has the packets that each relay still holds from the cycle before.
pub fn Colorer.new(network: Network, tree: Tree, leftovers: [Int]) -> Colorer {
  var children = List.filled(network.radios.size, List<RadioId>())
  for id in tree.parents_first { children[tree.routes[id].uplink.to].push(id) }

  relays = List.filled_by(network.radios.size, id => {
    radio = network.radios[id]
    route = tree.routes[id]
    Relay {
      parent: route.uplink.to,
      held: leftovers[id] + radio.sends,
      buffer: radio.buffer,
      unsent: if id == portal { 0 } else { route.load },
      unreceived: route.load - radio.sends,
    }
  })

  var colorer = Colorer {
    network,
    children,
    all_channels: u64.max_value() >> (64 - min(Int(network.channels), 64)),
    relays,
    air: List.filled(network.radios.size, Airwaves {}),
    ready: [],
    cells: [],
    slots_used: 0,
  }

  for id in tree.parents_first { colorer.list_if_ready(id) }

  colorer
}

// Fills slots until every radio has a cell for each packet that it carries, or the cycle is as long
// as it may be. It can't get stuck: of the radios that still need cells and hold a packet, the one
// nearest the portal can always send.
pub fn Colorer.fill(edit self, max_slots: u32) {
  while @slots_used < max_slots and not @ready.is_empty() { @fill_slot() }
}

pub fn Colorer.missing_cells(self) -> Int { @relays.sum(relay => relay.unsent) }

pub fn Colorer.held(self, id: Int) -> Int { @relays[id].held }

pub fn Colorer.into_table(take self) -> Timetable {
  Timetable { length: @slots_used, cells: @cells }
}

fn Colorer.fill_slot(edit self) {
  // The radios with the most left to do choose first, since the cycle lasts until they finish.
  @ready.sort_by_int(id => -(@relays[id].unsent + @relays[id].unreceived))
  first_cell = @cells.size
  for i in 0..@ready.size { @try_to_place(@ready[i]) }

  for i in first_cell..@cells.size { @move_packet(@cells[i]) }

  for id in @ready { @relays[id].is_listed = can_send(@relays, id) }

  @ready.retain(id => @relays[id].is_listed)
  for i in first_cell..@cells.size {
    Cell { sender, receiver, .. } = @cells[i]
    @list_if_ready(receiver)
    was_full = @relays[sender].held + 1 == @relays[sender].buffer
    if was_full {
      for k in 0..@children[sender].size { @list_if_ready(@children[sender][k]) }
    }
  }

  @slots_used += 1
}

// Gives the sender the lowest channel on which it neither disturbs nor is disturbed, if there's
// one.
fn Colorer.try_to_place(edit self, sender: RadioId) {
  receiver = @relays[sender].parent
  slot = @slots_used
  @air[sender].advance_to(slot)
  @air[receiver].advance_to(slot)
  if @air[sender].is_busy or @air[receiver].is_busy { return }
  free = @all_channels & ~(@air[sender].heard_receivers | @air[receiver].heard_senders)
  if free == 0 { return }

  channel = free.trailing_zeros()
  @cells.push(Cell { slot, channel: u32(channel), sender, receiver })
  @air[sender].is_busy = true
  @air[receiver].is_busy = true
  for id in @network.radios[sender].hears {
    @air[id].advance_to(slot)
    @air[id].heard_senders |= u64(1) << channel
  }

  for id in @network.radios[receiver].hears {
    @air[id].advance_to(slot)
    @air[id].heard_receivers |= u64(1) << channel
  }
}

fn Colorer.move_packet(edit self, cell: Cell) {
  @relays[cell.sender].held -= 1
  @relays[cell.sender].unsent -= 1
  @relays[cell.receiver].held += 1
  @relays[cell.receiver].unreceived -= 1
}

fn Colorer.list_if_ready(edit self, id: RadioId) {
  if @relays[id].is_listed or not can_send(@relays, id) { return }
  @relays[id].is_listed = true
  @ready.push(id)
}

fn can_send(relays: [Relay], id: RadioId) -> Bool {
  relay = relays[id]
  parent = relays[relay.parent]
  relay.unsent > 0 and relay.held > 0 and (relay.parent == portal or parent.held < parent.buffer)
}

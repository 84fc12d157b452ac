// The repeating table that the radios follow.
import ./network { RadioId }

// How many times a packet may be sent over a link. The worst link needs a few thousand at most.
pub type Tries = u16 where it >= 1

// One hop of a packet, with all of its tries. Each try is a transmission, and each after the first
// is a spare, in the next slot on the same channel. Several cells can share a slot and a channel,
// if rock keeps them apart.
pub data Cell { slot: u32, channel: u16, tries: Tries = 1, sender: RadioId, receiver: RadioId }

// The slot after its last try.
pub inline fn Cell.end(self) -> Int {
  claim result - @slot == @tries

  Int(@slot) + @tries
}

// The length is in slots, and the cells are in order of their slots.
pub data Timetable { length: u32, cells: List<Cell> }

// The repeating table that the radios follow.
import ./network { RadioId }

// One transmission. Several can share a slot and a channel, if rock keeps them apart.
pub data Cell { slot: u32, channel: u32, sender: RadioId, receiver: RadioId }

// The length is in slots, and the cells are in order of their slots.
pub data Timetable { length: u32, cells: List<Cell> }

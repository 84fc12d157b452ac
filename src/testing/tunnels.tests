// Surveys and tables for the tests to share.
import ../timetable { Cell, Timetable }

// A straight tunnel, in which radio 1 is next to the portal and each hears only its neighbors.
pub fn tunnel(sends: [Int], settings: Str) -> Text {
  var survey = "portal r0\n{settings}\n"
  for i, count in sends {
    survey.add("radio r{i + 1} sends {count}\nlink r{i} r{i + 1}\n")
  }

  survey
}

// A table for such a tunnel, with one sender in each slot.
pub fn in_turn(senders: [u32]) -> Timetable {
  cells = List.filled_by(senders.size, slot => {
    Cell { slot: u32(slot), channel: 0, sender: senders[slot], receiver: senders[slot] - 1 }
  })

  Timetable { length: u32(senders.size), cells }
}

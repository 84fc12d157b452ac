// A mine as the tests describe it, and its survey.
import random

// The quality is a percentage.
pub data Link { a: Int, b: Int, quality: Int = 100 }

// Radio n is named rn, and r0 is the portal, which is all that a mine starts with.
pub data Mine {
  channels: Int,
  sends: List<Int> = [0],
  buffers: List<Int> = [0],
  links: List<Link> = [],
  interference: List<(Int, Int)> = [],
  target: Int? = none,  // in thousandths of a percent
  max_tries: Int? = none,
}

// Links a new radio to these, and returns its number.
pub fn Mine.add_radio(edit self, sends: Int, neighbors: [Int]) -> Int {
  id = @sends.size
  @sends.push(sends)
  @buffers.push(max(sends, 4))
  for neighbor in neighbors { @links.push(Link { a: neighbor, b: id }) }
  id
}

pub fn Mine.quality(self, a: Int, b: Int) -> Int? {
  @links.first_where(link => (link.a, link.b) == (a, b) or (link.a, link.b) == (b, a))?.quality
}

pub fn Mine.is_linked(self, a: Int, b: Int) -> Bool { @quality(a, b) is not none }

pub fn Mine.hears(self, a: Int, b: Int) -> Bool {
  @is_linked(a, b) or @interference.has((a, b)) or @interference.has((b, a))
}

// Gives every radio but the portal a new number.
pub fn Mine.shuffled(self, edit rng: random.Rng) -> Mine {
  var new_ids = List.filled_by(@sends.size, id => id)
  rng.shuffle(edit new_ids[1..])
  old_ids = List.filled_by(new_ids.size, id => id).sorted_by(id => new_ids[id])
  Mine {
    ..self,
    sends: old_ids.map(id => @sends[id]),
    buffers: old_ids.map(id => @buffers[id]),
    links: @links.map(link => Link { ..link, a: new_ids[link.a], b: new_ids[link.b] }),
    interference: @interference.map(((a, b)) => (new_ids[a], new_ids[b])),
  }
}

pub fn Mine.survey(self) -> Text {
  var text = "portal r0\nchannels {@channels}\n"
  if @target is some(target) { text.add("deliver {percentage(target)}\n") }
  if @max_tries is some(limit) { text.add("tries {limit}\n") }
  for id in 1..@sends.size {
    text.add("radio r{id} sends {@sends[id]} buffer {@buffers[id]}\n")
  }

  for link in @links { text.add("link r{link.a} r{link.b} {link.quality}%\n") }
  for (a, b) in @interference { text.add("interfere r{a} r{b}\n") }
  text
}

// Writes the same survey with its pairs in any order and direction, and with some links joined into
// tunnels. They come before the radios.
pub fn Mine.rewritten_survey(self, edit rng: random.Rng) -> Text {
  var links =
    @links.map(link => if rng.chance(0.5) { link } else { Link { ..link, a: link.b, b: link.a } })

  rng.shuffle(edit links)
  var lines = @interference.map(((a, b)) => if rng.chance(0.5) {
    "interfere r{a} r{b}\n"
  } else {
    "interfere r{b} r{a}\n"
  })

  while links.pop() is some(Link { a, b, quality }) {
    var names = "r{a} r{b}", end = b
    while links.find_where(link => link.a == end and link.quality == quality) is some(at) {
      end = links.remove(at).b
      names.add(" r{end}")
    }

    lines.push("link {names} {quality}%\n")
  }

  rng.shuffle(edit lines)
  lines.join("") + Mine { ..self, links: [], interference: [] }.survey()
}

pub fn percentage(thousandths: Int) -> Text {
  digits = thousandths.zero_pad(4)
  "{digits.first_bytes(digits.size - 3)}.{digits.last_bytes(3)}%"
}

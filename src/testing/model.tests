// A slow, plain reading of the spec. It calls none of the program's code.
import big { Nat }
import random

// The quality is a percentage.
pub data Link { a: Int, b: Int, quality: Int = 100 }

// Radio n is named rn, and r0 is the portal, which is all that a mine starts with.
pub data Mine {
  channels: Int,
  sends: List<Int> = [0],
  buffers: List<Int> = [0],
  links: List<Link> = [],
  interference: List<(Int, Int)> = [],
  target: Int? = none,  // in thousandths of a percent
  max_tries: Int? = none,
}

// The most tries that any link would get without a limit.
pub fn Mine.most_tries(self) -> Int {
  @unlimited_tries(@chosen_parents()).max() else panic("there's a portal")
}

pub fn percentage(thousandths: Int) -> Text {
  digits = thousandths.zero_pad(4)
  "{digits.first_bytes(digits.size - 3)}.{digits.last_bytes(3)}%"
}

// Links a new radio to these, and returns its number.
pub fn Mine.add_radio(edit self, sends: Int, neighbors: [Int]) -> Int {
  id = @sends.size
  @sends.push(sends)
  @buffers.push(max(sends, 4))
  for neighbor in neighbors { @links.push(Link { a: neighbor, b: id }) }
  id
}

// Gives every radio but the portal a new number.
pub fn Mine.shuffled(self, edit rng: random.Rng) -> Mine {
  var new_ids = List.filled_by(@sends.size, id => id)
  rng.shuffle(edit new_ids[1..])
  old_ids = List.filled_by(new_ids.size, id => id).sorted_by(id => new_ids[id])
  Mine {
    ..self,
    sends: old_ids.map(id => @sends[id]),
    buffers: old_ids.map(id => @buffers[id]),
    links: @links.map(link => Link { ..link, a: new_ids[link.a], b: new_ids[link.b] }),
    interference: @interference.map(((a, b)) => (new_ids[a], new_ids[b])),
  }
}

pub fn Mine.survey(self) -> Text {
  var text = "portal r0\nchannels {@channels}\n"
  if @target is some(target) { text.add("deliver {percentage(target)}\n") }
  if @max_tries is some(limit) { text.add("tries {limit}\n") }
  for id in 1..@sends.size {
    text.add("radio r{id} sends {@sends[id]} buffer {@buffers[id]}\n")
  }

  for link in @links { text.add("link r{link.a} r{link.b} {link.quality}%\n") }
  for (a, b) in @interference { text.add("interfere r{a} r{b}\n") }
  text
}

// Writes the same survey with its pairs in any order and direction, and with some links joined into
// tunnels. They come before the radios.
pub fn Mine.rewritten_survey(self, edit rng: random.Rng) -> Text {
  var links =
    @links.map(link => if rng.chance(0.5) { link } else { Link { ..link, a: link.b, b: link.a } })

  rng.shuffle(edit links)
  var lines = @interference.map(((a, b)) => if rng.chance(0.5) {
    "interfere r{a} r{b}\n"
  } else {
    "interfere r{b} r{a}\n"
  })

  while links.pop() is some(Link { a, b, quality }) {
    var names = "r{a} r{b}", end = b
    while links.find_where(link => link.a == end and link.quality == quality) is some(at) {
      end = links.remove(at).b
      names.add(" r{end}")
    }

    lines.push("link {names} {quality}%\n")
  }

  rng.shuffle(edit lines)
  lines.join("") + Mine { ..self, links: [], interference: [] }.survey()
}

pub fn Mine.quality(self, a: Int, b: Int) -> Int? {
  @links.first_where(link => (link.a, link.b) == (a, b) or (link.a, link.b) == (b, a))?.quality
}

pub fn Mine.is_linked(self, a: Int, b: Int) -> Bool { @quality(a, b) is not none }

pub fn Mine.hears(self, a: Int, b: Int) -> Bool {
  @is_linked(a, b) or @interference.has((a, b)) or @interference.has((b, a))
}

fn exact(number: Int) -> Nat { Nat.from_u64(u64(number)) }

// The fewest tries that lose no more than one of this many shares, with no rounding.
fn fewest_tries(target: Int, quality: Int, shares: Int) -> Int {
  var lost = exact(100_000 * shares), allowed = exact(100_000 - target), tries = 0
  while lost.compare(allowed) > 0 {
    lost = lost.mul(exact(100 - quality))
    allowed = allowed.mul(exact(100))
    tries += 1
  }

  tries
}

pub fn Mine.uplink_qualities(self, parents: [Int]) -> List<Int> {
  List.filled_by(parents.size, id => @quality(id, parents[id]) else 100)
}

// Returns each uplink's tries, which are cut to the limit. Where that takes a route below the
// target, each of its lossy links has the limit.
pub fn Mine.tries(self, parents: [Int]) -> List<Int> {
  unlimited = @unlimited_tries(parents)
  (some(target), some(limit)) = (@target, @max_tries) else return unlimited
  qualities = @uplink_qualities(parents)
  var tries = unlimited.map(count => min(count, limit))
  for (chance, source) in @chances(parents, tries) {
    if chance >= target { continue }
    for id in relays_down_to(parents, source).filter(id => qualities[id] < 100) {
      tries[id] = limit
    }
  }

  tries
}

// Returns each uplink's tries, by having each radio that makes readings hand out its shares.
fn Mine.unlimited_tries(self, parents: [Int]) -> List<Int> {
  var tries = List.filled(parents.size, 1)
  target = @target else return tries
  qualities = @uplink_qualities(parents)
  for source, sends in @sends {
    if sends == 0 { continue }
    lossy = relays_down_to(parents, source).filter(id => qualities[id] < 100)
    for id in lossy {
      tries[id] = max(tries[id], fewest_tries(target, qualities[id], lossy.size))
    }
  }

  tries
}

// Returns (chance, radio) for each radio that makes readings. A chance is an exact fraction until
// it's rounded down to thousandths of a percent.
pub fn Mine.chances(self, parents: [Int], tries: [Int]) -> List<(Int, Int)> {
  qualities = @uplink_qualities(parents)
  var chances = List<(Int, Int)>()
  for id, sends in @sends {
    if sends == 0 { continue }
    var passed = exact(100_000), sent = exact(1)
    for relay in relays_down_to(parents, id) {
      outcomes = exact(100).pow(tries[relay])
      losses = exact(100 - qualities[relay]).pow(tries[relay])
      passed = passed.mul(outcomes.checked_sub(losses) else panic("a chance is at most 1"))
      sent = sent.mul(outcomes)
    }

    chance = Int(passed.div_rem(sent)?.quotient.to_u64() else panic("a chance is at most 1"))
    chances.push((chance, id))
  }

  chances
}

// The lowest (chance, radio) on these routes, if every link had this many tries.
pub fn Mine.lowest_chance(self, parents: [Int], tries: Int) -> (Int, Int) {
  @chances(parents, List.filled(parents.size, tries)).sorted()[0]
}

// Without a target, this is the transmissions that it's expected to take to get these packets
// across, rounded down.
pub fn Mine.cost(self, packets: Int, quality: Int) -> Int {
  if @target is some(target) { fewest_tries(target, quality, 1) } else { packets * 100 / quality }
}

// Returns the cost of each radio's cheapest path, by trying every link again and again.
pub fn Mine.cheapest_paths(self, packets: Int) -> List<Int> {
  var costs = List.filled(@sends.size, @links.sum(link => @cost(packets, link.quality)))
  costs[0] = 0
  for _ in @sends {
    for Link { a, b, quality } in @links {
      costs[a] = min(costs[a], costs[b] + @cost(packets, quality))
      costs[b] = min(costs[b], costs[a] + @cost(packets, quality))
    }
  }

  costs
}

const million = 1_000_000

// Returns each radio's neighbors that are on one of its cheapest paths.
fn Mine.cheapest_parents(self) -> List<List<Int>> {
  ids = List.filled_by(@sends.size, id => id)
  costs = @cheapest_paths(million)
  ids.map(id => ids.filter(parent => {
    @quality(id, parent) is some(quality) and costs[parent] + @cost(million, quality) == costs[id]
  }))
}

// Returns what each relay carries, if only some radios pass their packets on.
fn Mine.carried(self, parents: [Int], passes_on: [Bool]) -> List<Int> {
  var carried = List.filled(@sends.size, 0)
  for source, sends in @sends {
    for relay in reverse relays_down_to(parents, source) {
      carried[relay] += sends
      if not passes_on[relay] { break }
    }
  }

  carried
}

pub fn Mine.link_loss(self, a: Int, b: Int) -> Int {
  100 - (@quality(a, b) else panic("there's a link"))
}

// The losses of a radio's links, in percent, added up.
pub fn Mine.path_loss(self, parents: [Int], id: Int) -> Int {
  relays_down_to(parents, id).sum(relay => @link_loss(relay, parents[relay]))
}

// Returns the least that any cheapest path of each radio loses, by trying them all.
pub fn Mine.least_losses(self) -> List<Int> {
  choices = @cheapest_parents()
  List.filled_by(choices.size, id => @least_loss(choices, id))
}

fn Mine.least_loss(self, choices: [List<Int>], id: Int) -> Int {
  choices[id].map(parent => @link_loss(id, parent) + @least_loss(choices, parent)).min() else 0
}

// Returns the parents whose paths tie with the radio's own, in their cost and in what their relays
// carry for other radios, but lose less.
pub fn Mine.better_ties(self, parents: [Int], id: Int) -> List<Int> {
  carried = @carried(parents, List.filled_by(parents.size, other => other != id))
  loads = relays_down_to(parents, parents[id]).map(relay => carried[relay])
  @cheapest_parents()[id].filter(parent => {
    relays_down_to(parents, parent).map(relay => carried[relay]) == loads
      and @link_loss(id, parent) + @path_loss(parents, parent) < @path_loss(parents, id)
  })
}

// Follows README.md's rule for equally cheap paths, counting every packet afresh for each choice.
pub fn Mine.chosen_parents(self) -> List<Int> {
  ids = List.filled_by(@sends.size, id => id)
  costs = @cheapest_paths(million)
  choices = @cheapest_parents()
  var parents = choices.map(options => options.first() else 0)
  var has_chosen = choices.map(options => options.size == 1)
  turns = ids.filter(id => choices[id].size > 1).sorted_by(id => (-costs[id], choices[id].size, id))
  for id in turns + turns {
    has_chosen[id] = false
    carried = @carried(parents, has_chosen)
    open = ids.map(other => if has_chosen[other] { [parents[other]] } else { choices[other] })
    parents[id] = choices[id].sorted_by(parent => {
      loss = @link_loss(id, parent) + @least_loss(open, parent)
      (relays_down_to(parents, parent).map(relay => carried[relay]), loss, parent)
    })[0]

    has_chosen[id] = true
  }

  while turns.any(id => not @better_ties(parents, id).is_empty()) {
    for id in reverse turns {
      parents[id] = @better_ties(parents, id)
          .min_by(parent => { @link_loss(id, parent) + @path_loss(parents, parent) })
        else continue
    }
  }

  parents
}

fn relays_down_to(parents: [Int], id: Int) -> List<Int> {
  if id == 0 { [] } else { relays_down_to(parents, parents[id]) + [id] }
}

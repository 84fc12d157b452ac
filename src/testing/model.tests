// A slow, plain reading of the rules for routes, tries and chances. It calls none of the program's
// code.
import big { Nat }
import ./mines { Link, Mine }

const million = 1_000_000

// Follows README.md's rule for equally cheap paths, counting every packet afresh for each choice.
pub fn chosen_parents(mine: Mine) -> List<Int> {
  ids = List.filled_by(mine.sends.size, id => id)
  costs = cheapest_paths(mine, million)
  choices = cheapest_parents(mine)
  var parents = choices.map(options => options.first() else 0)
  var has_chosen = choices.map(options => options.size == 1)
  turns = ids.filter(id => choices[id].size > 1).sorted_by(id => (-costs[id], choices[id].size, id))
  for id in turns + turns {
    has_chosen[id] = false
    carried = packets_carried(mine, parents, has_chosen)
    open = ids.map(other => if has_chosen[other] { [parents[other]] } else { choices[other] })
    parents[id] = choices[id].sorted_by(parent => {
      loss = link_loss(mine, id, parent) + least_loss(mine, open, parent)
      (relays_down_to(parents, parent).map(relay => carried[relay]), loss, parent)
    })[0]

    has_chosen[id] = true
  }

  while turns.any(id => not better_ties(mine, parents, id).is_empty()) {
    for id in reverse turns {
      parents[id] = better_ties(mine, parents, id).min_by(parent => {
        link_loss(mine, id, parent) + path_loss(mine, parents, parent)
      }) else continue
    }
  }

  parents
}

// Returns the parents whose paths tie with the radio's own, in their cost and in what their relays
// carry for other radios, but lose less.
pub fn better_ties(mine: Mine, parents: [Int], id: Int) -> List<Int> {
  carried = packets_carried(mine, parents, List.filled_by(parents.size, other => other != id))
  loads = relays_down_to(parents, parents[id]).map(relay => carried[relay])
  cheapest_parents(mine)[id].filter(parent => {
    relays_down_to(parents, parent).map(relay => carried[relay]) == loads
      and link_loss(mine, id, parent) + path_loss(mine, parents, parent)
        < path_loss(mine, parents, id)
  })
}

// Returns each radio's neighbors that are on one of its cheapest paths.
fn cheapest_parents(mine: Mine) -> List<List<Int>> {
  ids = List.filled_by(mine.sends.size, id => id)
  costs = cheapest_paths(mine, million)
  ids.map(id => ids.filter(parent => {
    mine.quality(id, parent) is some(quality)
      and costs[parent] + cost(mine, million, quality) == costs[id]
  }))
}

// Returns the cost of each radio's cheapest path, by trying every link again and again.
pub fn cheapest_paths(mine: Mine, packets: Int) -> List<Int> {
  var costs =
    List.filled(mine.sends.size, mine.links.sum(link => cost(mine, packets, link.quality)))
  costs[0] = 0
  for _ in mine.sends {
    for Link { a, b, quality } in mine.links {
      costs[a] = min(costs[a], costs[b] + cost(mine, packets, quality))
      costs[b] = min(costs[b], costs[a] + cost(mine, packets, quality))
    }
  }

  costs
}

// Without a target, this is the transmissions that it's expected to take to get these packets
// across, rounded down.
pub fn cost(mine: Mine, packets: Int, quality: Int) -> Int {
  if mine.target is some(target) {
    fewest_tries(target, quality, 1)
  } else {
    packets * 100 / quality
  }
}

// Returns what each relay carries, if only some radios pass their packets on.
fn packets_carried(mine: Mine, parents: [Int], passes_on: [Bool]) -> List<Int> {
  var carried = List.filled(mine.sends.size, 0)
  for source, sends in mine.sends {
    for relay in reverse relays_down_to(parents, source) {
      carried[relay] += sends
      if not passes_on[relay] { break }
    }
  }

  carried
}

pub fn link_loss(mine: Mine, a: Int, b: Int) -> Int {
  100 - (mine.quality(a, b) else panic("there's a link"))
}

// The losses of a radio's links, in percent, added up.
pub fn path_loss(mine: Mine, parents: [Int], id: Int) -> Int {
  relays_down_to(parents, id).sum(relay => link_loss(mine, relay, parents[relay]))
}

// Returns the least that any cheapest path of each radio loses, by trying them all.
pub fn least_losses(mine: Mine) -> List<Int> {
  choices = cheapest_parents(mine)
  List.filled_by(choices.size, id => least_loss(mine, choices, id))
}

fn least_loss(mine: Mine, choices: [List<Int>], id: Int) -> Int {
  choices[id].map(parent => link_loss(mine, id, parent) + least_loss(mine, choices, parent)).min()
    else 0
}

fn relays_down_to(parents: [Int], id: Int) -> List<Int> {
  if id == 0 { [] } else { relays_down_to(parents, parents[id]) + [id] }
}

// Returns each uplink's tries, which are cut to the limit. Where that takes a route below the
// target, each of its lossy links has the limit.
pub fn tries(mine: Mine, parents: [Int]) -> List<Int> {
  unlimited = unlimited_tries(mine, parents)
  (some(target), some(limit)) = (mine.target, mine.max_tries) else return unlimited
  qualities = uplink_qualities(mine, parents)
  var tries = unlimited.map(count => min(count, limit))
  for (chance, source) in chances(mine, parents, tries) {
    if chance >= target { continue }
    for id in relays_down_to(parents, source).filter(id => qualities[id] < 100) {
      tries[id] = limit
    }
  }

  tries
}

// Returns each uplink's tries, by having each radio that makes readings hand out its shares.
fn unlimited_tries(mine: Mine, parents: [Int]) -> List<Int> {
  var tries = List.filled(parents.size, 1)
  target = mine.target else return tries
  qualities = uplink_qualities(mine, parents)
  for source, sends in mine.sends {
    if sends == 0 { continue }
    lossy = relays_down_to(parents, source).filter(id => qualities[id] < 100)
    for id in lossy {
      tries[id] = max(tries[id], fewest_tries(target, qualities[id], lossy.size))
    }
  }

  tries
}

// The most tries that any link would get without a limit.
pub fn most_tries(mine: Mine) -> Int {
  unlimited_tries(mine, chosen_parents(mine)).max() else panic("there's a portal")
}

// The fewest tries that lose no more than one of this many shares, with no rounding.
fn fewest_tries(target: Int, quality: Int, shares: Int) -> Int {
  var lost = exact(100_000 * shares), allowed = exact(100_000 - target), tries = 0
  while lost.compare(allowed) > 0 {
    lost = lost.mul(exact(100 - quality))
    allowed = allowed.mul(exact(100))
    tries += 1
  }

  tries
}

// Returns (chance, radio) for each radio that makes readings. A chance is an exact fraction until
// it's rounded down to thousandths of a percent.
pub fn chances(mine: Mine, parents: [Int], tries: [Int]) -> List<(Int, Int)> {
  qualities = uplink_qualities(mine, parents)
  var chances = List<(Int, Int)>()
  for id, sends in mine.sends {
    if sends == 0 { continue }
    var passed = exact(100_000), sent = exact(1)
    for relay in relays_down_to(parents, id) {
      outcomes = exact(100).pow(tries[relay])
      losses = exact(100 - qualities[relay]).pow(tries[relay])
      passed = passed.mul(outcomes.checked_sub(losses) else panic("a chance is at most 1"))
      sent = sent.mul(outcomes)
    }

    chance = Int(passed.div_rem(sent)?.quotient.to_u64() else panic("a chance is at most 1"))
    chances.push((chance, id))
  }

  chances
}

// The lowest (chance, radio) on these routes, if every link had this many tries.
pub fn lowest_chance(mine: Mine, parents: [Int], tries: Int) -> (Int, Int) {
  chances(mine, parents, List.filled(parents.size, tries)).sorted()[0]
}

pub fn uplink_qualities(mine: Mine, parents: [Int]) -> List<Int> {
  List.filled_by(parents.size, id => mine.quality(id, parents[id]) else 100)
}

fn exact(number: Int) -> Nat { Nat.from_u64(u64(number)) }

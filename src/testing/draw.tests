// Draws random mines. Each seed has to keep its mine, so don't reorder the calls of `rng`.
import random
import ./mines { Link, Mine }
import ./model

// Makes branching tunnels, with some crosscuts and some thin rock. No link loses anything, and the
// radios are listed outward from the portal.
pub fn tidy_mine(seed: u64) -> Mine {
  var rng = random.new(seed)
  var mine = Mine { channels: rng.between(1, 3) }
  size = rng.between(2, 24)
  sensor_chance = rng.float()
  for id in 1..size {
    sends = if id == size - 1 or rng.chance(sensor_chance) { rng.between(1, 3) } else { 0 }
    mine.sends.push(sends)
    mine.buffers.push(max(sends + rng.below(3), 1))
    parent = if rng.chance(0.75) { id - 1 } else { rng.below(id) }
    mine.links.push(Link { a: parent, b: id })
    other = rng.below(id)
    if other == parent or rng.chance(0.7) { continue }
    if rng.chance(0.3) {
      mine.links.push(Link { a: other, b: id })
    } else {
      mine.interference.push((other, id))
    }
  }

  mine
}

// Makes long tunnels with few branches and few sensors, in which no radio has room to spare.
pub fn sparse_mine(seed: u64) -> Mine {
  var rng = random.new(seed)
  var mine = Mine { channels: rng.between(1, 3) }
  size = rng.between(30, 100)
  for id in 1..size {
    sends = if id == size - 1 or rng.chance(0.06) { rng.between(1, 2) } else { 0 }
    mine.sends.push(sends)
    mine.buffers.push(max(sends, 1))
    mine.links.push(Link { a: if rng.chance(0.98) { id - 1 } else { rng.below(id) }, b: id })
  }

  mine
}

// On each of these, `audit`'s batch of packets takes a whole number of transmissions.
const lossy_qualities = [90, 80, 75, 60, 50, 40, 30]

// Makes such a mine with more crosscuts and some lossy links, and lists it in any order.
pub fn random_mine(seed: u64) -> Mine {
  var mine = tidy_mine(seed), rng = random.new(~seed)
  size = mine.sends.size
  for _ in 0..rng.below(4) {
    (a, b) = (rng.below(size), rng.below(size))
    if a != b and not mine.hears(a, b) { mine.links.push(Link { a, b }) }
  }

  loss_chance = rng.float()
  for edit link in mine.links {
    if rng.chance(loss_chance) {
      link.quality = lossy_qualities[rng.below(lossy_qualities.size)]
    }
  }

  rng.shuffle(edit mine.links)
  mine.shuffled(edit rng)
}

// Makes two ramps that are joined by crosscuts, so that many radios have equally cheap paths, and
// lists them in any order. Some links lose half, which costs as much as two that lose nothing.
pub fn ramp_mine(seed: u64) -> Mine {
  var rng = random.new(seed)
  var mine = Mine { channels: rng.between(1, 4) }
  var east = 0, west = 0
  for _ in 0..rng.between(2, 7) {
    (upper_east, upper_west) = (east, west)
    east = mine.add_radio(rng.below(2), [upper_east])
    west = mine.add_radio(rng.below(2), [upper_west])
    if rng.chance(0.5) { _ = mine.add_radio(rng.below(5), [east, west]) }
    if rng.chance(0.3) {
      _ = mine.add_radio(rng.below(5), [[east, west][rng.below(2)]])
    }

    if rng.chance(0.3) { mine.interference.push((east, west)) }
    if upper_east == 0 { continue }
    if rng.chance(0.3) { mine.links.push(Link { a: east, b: upper_west }) }
    if rng.chance(0.3) { mine.links.push(Link { a: west, b: upper_east }) }
  }

  _ = mine.add_radio(rng.between(1, 4), [east, west])
  for edit link in mine.links {
    if rng.chance(0.1) { link.quality = 50 }
  }

  mine.shuffled(edit rng)
}

// Makes such ramps with a target, and with links that all cost the same but differ in their losses.
pub fn uneven_mine(seed: u64) -> Mine {
  var mine = ramp_mine(seed), rng = random.new(~seed)
  for edit link in mine.links { link.quality = rng.between(79, 89) }
  Mine { ..mine, target: 99_000 }
}

// Makes a short tunnel with a target and uneven links, whose shortest cycle is often hard to find.
pub fn uneven_tunnel(seed: u64) -> Mine {
  var rng = random.new(seed)
  var mine = Mine { channels: rng.between(1, 2) }
  size = rng.between(5, 10)
  for id in 0..size {
    _ = mine.add_radio(Int(id == size - 1 or rng.chance(0.3)), [id])
  }

  for edit buffer in mine.buffers { buffer = rng.between(1, 3) }
  for edit link in mine.links { link.quality = rng.between(60, 99) }
  Mine { ..mine, target: 99_000 }
}

// Makes up to six radios around the portal, of which any two may interfere.
pub fn small_mine(seed: u64) -> Mine {
  var rng = random.new(seed)
  var mine = Mine { channels: rng.between(1, 3) }
  size = rng.between(2, 7)
  thin_rock = rng.float()
  for id in 1..size {
    sends = if id == size - 1 { rng.between(1, 2) } else { rng.below(2) }
    mine.sends.push(sends)
    mine.buffers.push(max(sends + rng.below(2), 1))
    parent = if rng.chance(0.5) { id - 1 } else { rng.below(id) }
    mine.links.push(Link { a: parent, b: id })
    for other in 0..id {
      if other != parent and rng.chance(thin_rock) { mine.interference.push((other, id)) }
    }
  }

  mine.shuffled(edit rng)
}

// Gives the mine a target, which is often a round one that some link meets exactly.
pub fn with_target(mine: Mine, seed: u64) -> Mine {
  var rng = random.new(seed ^ 1)
  targets = [50_000, 75_000, 90_000, 96_000, 99_000, 99_900, 99_999, rng.between(1, 99_999)]
  Mine { ..mine, target: targets[rng.below(targets.size)] }
}

// Gives the mine a limit on tries, which is often just below the most that a link would get.
pub fn with_limit(mine: Mine, seed: u64) -> Mine {
  var rng = random.new(seed ^ 2)
  most = model.most_tries(mine)
  Mine { ..mine, max_tries: if rng.chance(0.5) { max(most - 1, 1) } else { rng.between(1, most) } }
}

// The same, but the limit is raised until the target can be met.
pub fn with_workable_limit(mine: Mine, seed: u64) -> Mine {
  (some(target), some(drawn)) =
    (mine.target, with_limit(mine, seed).max_tries) else panic("it has both")
  parents = model.chosen_parents(mine)
  var limit = drawn
  while model.lowest_chance(mine, parents, limit).0 < target { limit += 1 }
  Mine { ..mine, max_tries: limit }
}

// The test runs with the mine as it is, with a target, and with a limit on tries as well.
pub fn each_variant(mine: Mine, seed: u64) -> Mine {
  each(mine, with_target(mine, seed), with_workable_limit(with_target(mine, seed), seed))
}

fn fingerprint(draw: fn(u64) -> Text) -> u32 {
  var hash: u32 = 0
  for seed in 0..200 {
    for byte in draw(u64(seed)).bytes { hash = hash *% 31 +% u32(byte) }
  }

  hash
}

// Other tests keep records by seed, such as the shortest cycle that's been found for each mine.
test "each seed draws the mine that it always has" {
  found = [
    fingerprint(seed => tidy_mine(seed).survey()),
    fingerprint(seed => sparse_mine(seed).survey()),
    fingerprint(seed => random_mine(seed).survey()),
    fingerprint(seed => ramp_mine(seed).survey()),
    fingerprint(seed => uneven_mine(seed).survey()),
    fingerprint(seed => uneven_tunnel(seed).survey()),
    fingerprint(seed => small_mine(seed).survey()),
    fingerprint(seed => with_limit(with_target(random_mine(seed), seed), seed).survey()),
    fingerprint(seed => with_workable_limit(with_target(random_mine(seed), seed), seed).survey()),
  ]
  expect found == [
    1092162095, 989430620, 1345501694, 3640047626, 3360506848, 1159074999, 181028649, 3185558903,
    2290260445,
  ]
}

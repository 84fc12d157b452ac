// The mine's radios, and who hears whom.
import time { NanoDuration }

// A radio's position in `Network.radios`.
pub type RadioId = u32

pub const portal: RadioId = 0

// The percentage of transmissions that get through.
pub type Quality = Int where 1 <= it <= 100

pub const loss_free: Quality = 100

// The least chance of delivery that a reading may have, in thousandths of a percent.
pub type Target = Int where 0 < it < 100_000

// How many times in a row a radio can send a packet, counting the first.
pub type TryLimit = u32 where it >= 1

pub data Link { to: RadioId, quality: Quality }

pub data Radio {
  name: Text,
  sends: u32,   // the packets that it makes as each cycle begins
  buffer: u32,  // the packets that it can hold, its own included
  links: List<Link> = [],
  hears: List<RadioId> = [],  // its links, and the radios that only interfere with it
}

// The portal is the first radio. It sends nothing and keeps whatever arrives, whatever its buffer.
pub data Network {
  radios: List<Radio>,
  channels: u32,
  slot_time: NanoDuration,
  cycle: u32? = none,      // in slots, if the radios have to report at a set pace
  target: Target? = none,  // without one, the table has no spares
  max_tries: TryLimit? = none,
}

pub spec fn is_linked(radios: [Radio], from: Int, to: Int) -> Bool {
  0 <= from < radios.size and any link in radios[from].links { link.to == to }
}

// Links and hearing go both ways, and join radios that exist.
pub spec fn is_mutual(radios: [Radio]) -> Bool {
  every id, radio in radios {
    (every link in radio.links {
      link.to != id
        and link.to < radios.size
        and any back in radios[link.to].links { back.to == id and back.quality == link.quality }
    })
      and every other in radio.hears {
        other < radios.size and any heard in radios[other].hears { heard == id }
      }
  }
}

// Radios that can pass packets can also disturb each other, so the rule against interference
// covers every link.
pub spec fn links_are_heard(radios: [Radio]) -> Bool {
  every radio in radios {
    every link in radio.links {
      any heard in radio.hears { heard == link.to }
    }
  }
}

// What the planner relies on, which is true of every survey that's accepted.
pub spec fn is_well_formed(network: Network) -> Bool {
  radios = network.radios
  network.channels > 0
    and radios.size > 0
    and radios[portal].sends == 0
    and (every id in 1..radios.size { radios[id].buffer > 0 })
    and is_mutual(radios)
    and links_are_heard(radios)
}

// Hearing goes both ways: even if only one of two radios can disturb the other's packets, its
// acknowledgments do the same when it's the receiver.
pub fn Network.add_interference(edit self, a: RadioId, b: RadioId) {
  claim if is_well_formed(old self) { is_well_formed(self) }

  @radios[a].hears.push(b)
  @radios[b].hears.push(a)
}

pub fn Network.add_link(edit self, a: RadioId, b: RadioId, quality: Quality) {
  claim if is_well_formed(old self) and a != b { is_well_formed(self) }

  @add_interference(a, b)
  @radios[a].links.push(Link { to: b, quality })
  @radios[b].links.push(Link { to: a, quality })
}

// Puts each radio's neighbors in the order of the radios, so that nothing that's worked out from
// the network can depend on the order in which its pairs were added.
pub fn Network.sort_neighbors(edit self) {
  claim if is_well_formed(old self) { is_well_formed(self) }

  for edit radio in @radios {
    radio.links.sort_by(link => link.to)
    radio.hears.sort()
  }
}

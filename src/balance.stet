// Spreads the traffic over equally cheap paths, since the busiest relay sets the cycle. README.md
// gives the rule and its limit.
import ./network { Link, Radio, RadioId, loss_free, portal }

// The first radios choose without knowing what the later ones will do, so all of them choose again.
// On random ramps, more rounds shortened the cycles by less than 0.1%.
const rounds = 2

// Until a relay has chosen, its packets aren't counted beyond it.
type Relay { uplink: Link, load: Int, has_chosen: Bool }

// The losses of a path's links, in percent, added up.
type Loss = Int where it >= 0

// The link leads to a radio that's nearer the portal, so following such links comes to an end.
pub spec fn is_nearer(costs: [Int], id: Int, link: Link) -> Bool {
  0 <= id < costs.size and link.to < costs.size and 0 <= costs[link.to] < costs[id]
}

spec fn all_lead_nearer(costs: [Int], relays: [Relay]) -> Bool {
  relays.size == costs.size
    and every id in 1..relays.size { is_nearer(costs, id, relays[id].uplink) }
}

// Each relay has a choice, and every choice leads nearer the portal.
pub spec fn are_choices(costs: [Int], choices: [List<Link>], order: [RadioId]) -> Bool {
  choices.size == costs.size
    and (every id in order { 0 < id < costs.size })
    and every id in 1..choices.size {
      choices[id].size > 0 and every link in choices[id] { is_nearer(costs, id, link) }
    }
}

spec fn are_among(choices: [List<Link>], relays: [Relay]) -> Bool {
  relays.size == choices.size and every id in 1..relays.size { choices[id].has(relays[id].uplink) }
}

// Returns one of each radio's choices, and for the portal, a link to itself. A tie in the loads
// goes to the path that loses less, and then to the first.
pub fn choose_uplinks(
  radios: [Radio],
  choices: [List<Link>],
  farthest_first: [RadioId],
  costs: ProofOnly<List<Int>>,
) -> List<Link> {
  proved require costs.size == radios.size and are_choices(costs, choices, farthest_first)
  claim result.size == radios.size
  claim every id in 1..result.size { choices[id].has(result[id]) }

  var relays = List.filled_by(radios.size, id => {
    uplink = if id == portal { Link { to: portal, quality: loss_free } } else { choices[id][0] }
    Relay { uplink, load: radios[id].sends, has_chosen: choices[id].size == 1 }
  })

  for id in farthest_first {
    if relays[id].has_chosen { relays[relays[id].uplink.to].load += relays[id].load }
  }

  for _ in 0..rounds {
    // These stay true for the round, as a radio chooses before any of those that it could go by.
    losses = path_losses(relays, choices, farthest_first)
    for id in farthest_first {
      if choices[id].size == 1 { continue }
      load = relays[id].load
      add_beyond(edit relays, id, -load, costs)
      lightest = choices[id].min_by(link => {
        (path_loads(relays, link.to, costs), loss_by(link, losses))
      }) else panic("it has a path")

      relays[id] = Relay { uplink: lightest, load, has_chosen: true }
      add_beyond(edit relays, id, load, costs)
    }
  }

  settle_ties(edit relays, choices, farthest_first, costs)
  relays.map(relay => relay.uplink)
}

// A later choice can leave a radio on a path that ties with one that loses less. Moving it there
// only swaps the two paths' loads, so this goes on for as long as the losses fall.
fn settle_ties(
  edit relays: [Relay],
  choices: [List<Link>],
  farthest_first: [RadioId],
  costs: ProofOnly<List<Int>>,
) {
  proved require are_choices(costs, choices, farthest_first) and are_among(choices, relays)
  claim are_among(choices, relays)

  var losses = path_losses(relays, choices, farthest_first)
  loop {
    decreases losses.sum()

    before = losses.sum()
    for id in reverse farthest_first {
      losses[id] = loss_by(relays[id].uplink, losses)
      for link in choices[id] {
        if loss_by(link, losses) >= losses[id] { continue }
        Relay { uplink, load, .. } = relays[id]
        add_beyond(edit relays, id, -load, costs)
        if path_loads(relays, link.to, costs) == path_loads(relays, uplink.to, costs) {
          relays[id].uplink = link
          losses[id] = loss_by(link, losses)
        }

        add_beyond(edit relays, id, load, costs)
      }
    }

    if losses.sum() >= before { return }
  }
}

// Counts more packets, or fewer, at the relays that a radio's packets pass.
fn add_beyond(edit relays: [Relay], id: RadioId, packets: Int, costs: ProofOnly<List<Int>>) {
  proved require all_lead_nearer(costs, relays) and id < relays.size
  claim every k, relay in relays { relay.uplink == (old relays)[k].uplink }

  var at = id
  while at != portal and relays[at].has_chosen {
    decreases costs[at]

    at = relays[at].uplink.to
    relays[at].load += packets
  }
}

// Returns what each relay carries, from the portal out to this one. Lists compare by their first
// difference, so the relays that two paths share don't hide the rest.
fn path_loads(relays: [Relay], id: RadioId, costs: ProofOnly<List<Int>>) -> List<Int> {
  proved require all_lead_nearer(costs, relays) and id < relays.size

  var loads = List<Int>(), at = id
  while at != portal {
    decreases costs[at]

    loads.push(relays[at].load)
    at = relays[at].uplink.to
  }

  loads.reverse()
  loads
}

// Returns what each radio's path loses. Until a radio has chosen, that's the least that it could.
fn path_losses(relays: [Relay], choices: [List<Link>], farthest_first: [RadioId]) -> List<Loss> {
  var losses: List<Loss> = List.filled(relays.size, 0)
  for id in reverse farthest_first {
    losses[id] = if relays[id].has_chosen {
      loss_by(relays[id].uplink, losses)
    } else {
      choices[id].map(link => loss_by(link, losses)).min() else panic("it has a path")
    }
  }

  losses
}

fn loss_by(link: Link, losses: [Loss]) -> Loss { loss_free - link.quality + losses[link.to] }

import ./routing
import ./survey
import ./testing/draw
import ./testing/mines { Mine }
import ./testing/model

// Returns the parents of the named radios. Each of `radios` is a name and what it sends.
fn parents_of(names: Str, radios: Str, links: Str) -> Text {
  var text = "portal p\n{links}\n"
  for radio in radios.words() { text.add("radio {radio.replace(":", " sends ")}\n") }
  network = survey.parse(text)
  routes = routing.route(network).routes
  names.words()
    .map(name => {
      id = network.radios.find_where(radio => radio.name == name) else panic("there's no {name}")
      network.radios[routes[id].uplink.to].name
    })
    .join(" ")
}

test "a trunk that both ramps share doesn't hide the busier one" {
  links = "link p trunk e1 e2 face w2 w1 trunk"
  expect parents_of("face", "trunk:0 e1:1 e2:0 w1:0 w2:0 face:1", links) == "w2"
}

test "the relay nearest the portal counts for more than all those below it" {
  links = "link p e1 e2 e3 face w3 w2 w1 p"
  expect parents_of("face", "e1:4 e2:0 e3:0 w1:0 w2:0 w3:3 face:1", links) == "w3"
}

test "equal faces take equal ramps in turn, in the order of the radio lines" {
  links = "link w p e\nlink w a e\nlink w b e\nlink w c e"
  expect parents_of("a b c", "e:0 w:0 a:1 b:1 c:1", links) == "e w e"
}

// At first, the face doesn't know that the pump's packets reach e1 whichever way they go.
test "a radio chooses again, once the packets of those after it are counted" {
  links = "link p e1 e2 e3 face w3 w2 w1 p\nlink e2 pump bypass e1"
  expect parents_of("face", "e1:0 e2:0 e3:0 w1:1 w2:0 w3:0 bypass:0 pump:4 face:2", links) == "w3"
}

test "a link that loses half ties with two that lose nothing, and needs no relay" {
  expect parents_of("face", "relay:0 face:1", "link p relay face\nlink p face 50%") == "p"
}

// Both paths take five transmissions, but one's losses add up to 120% and the other's to 75%.
test "without a target too, the smaller losses settle a tie, unless their relay carries more" {
  links = "link p a face 40%\nlink p b\nlink b face 25%"
  expect parents_of("face", "a:0 b:0 face:1", links) == "b"
  expect parents_of("face", "a:0 b:1 face:1", links) == "a"
}

test "paths whose losses add up to the same go by the radio lines" {
  links = "deliver 99%\nlink p a face 85%\nlink p b 89%\nlink b face 81%"
  expect parents_of("face", "a:0 b:0 face:1", links) == "a"
  expect parents_of("face", "b:0 a:0 face:1", links) == "b"
}

fn parents_in(mine: Mine) -> List<Int> {
  routing.route(survey.parse(mine.survey())).routes.map(route => Int(route.uplink.to))
}

// No relay carries anything else, so all of its cheapest paths tie.
test "a lone sensor's path loses as little as any that costs the same" (seed: u64) {
  mine = draw.uneven_mine(seed)
  least = model.least_losses(mine)
  for sensor in 1..mine.sends.size {
    lone = Mine { ..mine, sends: List.filled_by(least.size, id => Int(id == sensor)) }
    expect model.path_loss(mine, parents_in(lone), sensor) == least[sensor]
  }
}

test "no radio is left on a path that ties with one that loses less" {
  set_time_limit(120s)
  for seed in 0..1000 {
    mine = draw.uneven_mine(u64(seed))
    parents = parents_in(mine)
    for id in 1..parents.size {
      expect (seed, id, model.better_ties(mine, parents, id)) == (seed, id, [])
    }
  }
}

test "where links differ in their losses, the routes are those of the slow model" (seed: u64) {
  mine = draw.uneven_mine(seed)
  expect parents_in(mine) == model.chosen_parents(mine)
}

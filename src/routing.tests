import ./survey

const four_radios = "portal p\nradio a sends 1\nradio b sends 1\nradio c sends 1\nradio d sends 1\n"

// Describes each route as radio>parent:hops:load.
fn routes_for(links: Str) -> Text {
  network = survey.parse(four_radios + links)
  tree = route(network)
  List
    .filled_by(4, i => {
      found = tree.routes[i + 1]
      parent = network.radios[found.uplink.to].name
      "{network.radios[i + 1].name}>{parent}:{found.hops}:{found.load}"
    })
    .join(" ")
}

test "takes the fewest hops, and adds up the loads" {
  expect routes_for("link p a b c d") == "a>p:1:4 b>a:2:3 c>b:3:2 d>c:4:1"
  expect routes_for("link p a b c d\nlink a d") == "a>p:1:4 b>a:2:2 c>b:3:1 d>a:2:1"
}

test "takes two good links over one that loses more than half" {
  expect routes_for("link p a b c d\nlink p b 49%") == "a>p:1:4 b>a:2:3 c>b:3:2 d>c:4:1"
  expect routes_for("link p a b c d\nlink p b 51%") == "a>p:1:1 b>p:1:3 c>b:2:2 d>c:3:1"
}

test "a radio that has a choice avoids the busier parent" {
  expect routes_for("link a p b\nlink a c b\nlink a d") == "a>p:1:2 b>p:1:2 c>b:2:1 d>a:2:1"
}

test "a tie goes to the parent whose radio line is first" {
  links = each("link p a c d\nlink p b c", "link d c b p\nlink c a p")
  expect routes_for(links) == "a>p:1:3 b>p:1:1 c>a:2:2 d>c:3:1"
}

test "interference doesn't carry packets" {
  network = survey.parse(four_radios + "link p a b\nlink c d\ninterfere b c")
  expect route(network) fails Unreachable { radio: 3 }
}

test "with a target, a link costs the tries that it would get by itself" {
  expect routes_for("deliver 99.999%\nlink p a b c d\nlink p b 51%").starts_with("a>p:1:4 b>a")
  expect routes_for("deliver 99.5%\nlink p a b c d 97%\nlink p b 83%").starts_with("a>p:1:1 b>p")
}

test "links that need the same tries tie, so the lighter relay wins and not the better link" {
  links = "link a p b\nlink a d\nlink a c 98%\nlink b c 90%"
  expect routes_for(links).contains("c>a")
  expect routes_for("deliver 99%\n{links}").contains("c>b")
}

// Lays out the results as text.
import unicode { Align }
import ./network { Network, portal }
import ./routing { Tree }

pub fn radios(network: Network, tree: Tree) -> Text {
  var rows: List<List<Text>> = [["radio", "parent", "hops", "sends", "carries"]]
  for id, radio in network.radios {
    if id == portal { continue }
    route = tree.routes[id]
    parent = network.radios[route.uplink.to].name
    rows.push([radio.name, parent, "{route.hops}", "{radio.sends}", "{route.load}"])
  }

  unicode.format_table(rows, [:left, :left, :right, :right, :right])
}

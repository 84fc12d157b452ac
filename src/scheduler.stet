// Looks for a short cycle.
import ./coloring { Colorer }
import ./network { Network, RadioId, portal }
import ./routing { Tree }
import ./timetable { Timetable }

pub type Refusal = no_traffic | overfull(RadioId)

pub fn schedule(network: Network, tree: Tree) -> Timetable {
  if tree.routes[portal].load == 0 { fail Refusal.no_traffic }
  if network.radios.find_where(radio => radio.sends > radio.buffer) is some(id) {
    fail Refusal.overfull(RadioId(id))
  }

  var colorer = Colorer.new(network, tree)
  colorer.fill()
  Timetable { length: colorer.slots_used, cells: colorer.cells }
}

// README.md's examples.
import server/scenarios { run_command, write_file }
import ../main { out_of_tries, with_tool }

const example: [u8] = embed "../../examples/mine.txt"

test "the README's example loses packets only on its lossy link" with scenarios {
  with_tool(() => {
    write_file("mine", example)
    lines = run_command("mine").stdout.lines().map(line => line.words().list().join(" "))
    expect lines[0] == "Cycle: 6 slots (60ms), the shortest that these routes allow"
    expect lines[1] == "Max delay: 9 slots (90ms), from south-face"
    expect lines[2]
      == "Warning: delays and peaks assume no losses, but 1 lossy link has no spares (add a deliver line)"
    expect lines.has("Packets: 300 made, 289 delivered, 11 dropped")
    expect lines.has("south-face 100 89 27 2 11 12")
  })
}

test "the README's example has room for its spares in the same cycle" with scenarios {
  with_tool(() => {
    write_file("mine", concat([example, "deliver 99.9%"]))
    expect run_command("mine").stdout.lines()[..3] == [
      "Cycle: 6 slots (60ms), the shortest that these routes allow",
      "Max delay: 9 slots (90ms), from south-face",
      "Min delivery: 99.900%, from south-face",
    ]
  })
}

test "the README's example needs more than two tries for its target" with scenarios {
  with_tool(() => {
    write_file("mine", concat([example, "deliver 99.9%\ntries 2"]))
    expect run_command("mine") == out_of_tries("2 tries", "99.000%, from south-face")
  })
}

test "the README's example is no slower for a longer cycle" with scenarios {
  cycle = each("70ms", "80ms", "90ms", "2s")
  with_tool(() => {
    write_file("mine", concat([example, "cycle {cycle}"]))
    expect run_command("mine").stdout.lines()[1] == "Max delay: 9 slots (90ms), from south-face"
  })
}

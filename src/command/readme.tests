// The surveys in examples/, and what README.md shows of them.
import server/scenarios { run_command, write_file }
import ../main { out_of_tries, with_tool }

const readme: [u8] = embed "../../README.md"
const small: [u8] = embed "../../examples/small.txt"
const larger: [u8] = embed "../../examples/mine.txt"

// README.md has all of the text, as an indented block between two paragraphs.
fn is_shown(text: Str) -> Bool {
  block = text.lines().map(line => if line.is_empty() { "\n" } else { "    {line}\n" }).join("")
  readme.contains(":\n\n{block}\n")
}

test "the README shows the small survey, and its whole report with and without a target"
    with scenarios {
  added = each("", "deliver 99.9%")
  expect is_shown(small.utf8_lossy())
  with_tool(() => {
    write_file("mine", concat([small, added]))
    result = run_command("mine")
    expect result.exit_code == 0 and is_shown(result.stdout)
  })
}

test "the small example needs more than two tries for its target" with scenarios {
  with_tool(() => {
    write_file("mine", concat([small, "deliver 99.9%\ntries 2"]))
    expect run_command("mine") == out_of_tries("2 tries", "99.000%, from face")
  })
}

test "the larger example loses packets only on its lossy link" with scenarios {
  with_tool(() => {
    write_file("mine", larger)
    lines = run_command("mine").stdout.lines().map(line => line.words().list().join(" "))
    expect lines[0] == "Cycle: 6 slots (60ms), the shortest that these routes allow"
    expect lines[1] == "Max delay: 9 slots (90ms), from south-face"
    expect lines[2]
      == "Warning: delays and peaks assume no losses, but 1 lossy link has no spares (add a deliver line)"
    expect lines.has("Packets: 300 made, 289 delivered, 11 dropped")
    expect lines.has("south-face 100 89 27 2 11 12")
  })
}

test "the larger example has room for its spares in the same cycle" with scenarios {
  with_tool(() => {
    write_file("mine", concat([larger, "deliver 99.9%"]))
    expect run_command("mine").stdout.lines()[..3] == [
      "Cycle: 6 slots (60ms), the shortest that these routes allow",
      "Max delay: 9 slots (90ms), from south-face",
      "Min delivery: 99.900%, from south-face",
    ]
  })
}

test "the larger example needs more than two tries for its target" with scenarios {
  with_tool(() => {
    write_file("mine", concat([larger, "deliver 99.9%\ntries 2"]))
    expect run_command("mine") == out_of_tries("2 tries", "99.000%, from south-face")
  })
}

test "the larger example is no slower for a longer cycle" with scenarios {
  cycle = each("70ms", "80ms", "90ms", "2s")
  with_tool(() => {
    write_file("mine", concat([larger, "cycle {cycle}"]))
    expect run_command("mine").stdout.lines()[1] == "Max delay: 9 slots (90ms), from south-face"
  })
}

// These tests run the real main on a simulated machine.
import time { NanoDuration }
import server/scenarios { CommandResult, run_command, write_file }
import ./testing/audit
import ./testing/draw
import ./testing/exhaustive
import ./testing/printed
import ./testing/traffic

pub const fork = """
  portal gate
  channels 2
  radio ramp sends 0
  radio east sends 1
  radio west sends 1
  link gate ramp east
  link ramp west
  """

const fork_report = """
  Cycle: 4 slots (40ms), the shortest that these routes allow
  Max delay: 4 slots (40ms), from east

  slot  channel  sender>receiver
     0        0  west>ramp
     1        0  ramp>gate
     2        0  east>ramp
     3        0  ramp>gate

  radio  parent  hops  sends  carries  peak  buffer  max delay
  ramp   gate       1      0        2     1       4          -
  east   ramp       2      1        1     1       4          4
  west   ramp       2      1        1     1       4          2

  Simulated 100 cycles at 100% load, on loss-free links
  Packets: 200 made, 200 delivered, 0 dropped

  radio  made  delivered  max delay  peak  dropped here  retries
  ramp      0          0          -     1             0        0
  east    100        100          4     1             0        0
  west    100        100          2     1             0        0

  """

pub fn with_tool(scene: fn()) {
  scenarios.run(main, autostart: false, files: [("fork", fork)], scene)
}

// Runs the command on a survey, and expects this whole report.
pub fn expect_report(options: Str, mine: Str, expected: Str) {
  with_tool(() => {
    expect run_command(options, input: mine) == CommandResult { stdout: expected }
  })
}

pub fn failure(exit_code: u8, message: Str) -> CommandResult {
  CommandResult { exit_code, stderr: "slotplan: {message}\n" }
}

pub fn out_of_tries(limit: Str, delivery: Str) -> CommandResult {
  failure(
    1,
    "can't meet the delivery target within {limit} on these routes: min delivery would be {delivery}",
  )
}

pub fn too_large(cells: Str) -> CommandResult {
  failure(1, "a cycle needs {cells} transmissions, but a table can only hold 10,000,000")
}

pub fn cycle_too_short(asked: Str, found: Str) -> CommandResult {
  failure(1, "found no table for a cycle of {asked}: the shortest that was found has {found}")
}

test "reads a file or standard input" with scenarios {
  with_tool(() => {
    expect run_command("fork") == CommandResult { stdout: fork_report }
    expect run_command("", input: fork) == run_command("fork")
  })
}

const example: [u8] = embed "../examples/mine.txt"

test "the README's example loses packets only on its lossy link" with scenarios {
  with_tool(() => {
    write_file("mine", example)
    lines = run_command("mine").stdout.lines().map(line => line.words().list().join(" "))
    expect lines[0] == "Cycle: 6 slots (60ms), the shortest that these routes allow"
    expect lines[1] == "Max delay: 9 slots (90ms), from south-face"
    expect lines[2]
      == "Warning: delays and peaks assume no losses, but 1 lossy link has no spares (add a deliver line)"
    expect lines.has("Packets: 300 made, 289 delivered, 11 dropped")
    expect lines.has("south-face 100 89 27 2 11 12")
  })
}

test "the README's example has room for its spares in the same cycle" with scenarios {
  with_tool(() => {
    write_file("mine", concat([example, "deliver 99.9%"]))
    expect run_command("mine").stdout.lines()[..3] == [
      "Cycle: 6 slots (60ms), the shortest that these routes allow",
      "Max delay: 9 slots (90ms), from south-face",
      "Min delivery: 99.900%, from south-face",
    ]
  })
}

test "the README's example needs more than two tries for its target" with scenarios {
  with_tool(() => {
    write_file("mine", concat([example, "deliver 99.9%\ntries 2"]))
    expect run_command("mine") == out_of_tries("2 tries", "99.000%, from south-face")
  })
}

test "the README's example is no slower for a longer cycle" with scenarios {
  cycle = each("70ms", "80ms", "90ms", "2s")
  with_tool(() => {
    write_file("mine", concat([example, "cycle {cycle}"]))
    expect run_command("mine").stdout.lines()[1] == "Max delay: 9 slots (90ms), from south-face"
  })
}

test "times are printed for the survey's slots" with scenarios {
  (slot, three, four) =
    each(("250us", "0.75ms", "1ms"), ("7.5ms", "22.5ms", "30ms"), ("2s", "6s", "8s"))
  with_tool(() => {
    lines = run_command("", input: "{fork}\nslot {slot}").stdout.lines().map(line => copy line)
    expect lines[0] == "Cycle: 4 slots ({four}), the shortest that these routes allow"
    expect lines[1] == "Max delay: 4 slots ({four}), from east"
    expect run_command("", input: "{fork}\nslot {slot}\ncycle {three}")
      == cycle_too_short("3 slots ({three})", "4 slots ({four})")
  })
}

// That's 256 ticks of a watch crystal, or a 128th of a second.
test "a slot needn't be a whole number of microseconds" with scenarios {
  with_tool(() => {
    output = run_command("", input: "{fork}\nslot 7.8125ms\ncycle 10m").stdout
    expect output.lines()[0] == "Cycle: 76,800 slots (600s), as the survey asks"
    expect output.lines()[1] == "Max delay: 4 slots (31.25ms), from east"
  })
}

// Reads the time in a line such as "Cycle: 4 slots (40ms)".
fn printed_ns(line: Str) -> Int {
  NanoDuration.parse((line.cut('(').1 else panic("there's no time")).cut(')').0).ns
}

type SlotNs = Int where 1 <= it <= 10_000_000_000

test "any slot's times are exact, and a cycle has as many slots as fit" (slot: SlotNs, extra: u16)
    with scenarios {
  slots = Int(extra) + 4
  cycle = slots * slot + each(0, slot - 1)
  with_tool(() => {
    output = run_command("", input: "{fork}\nslot {slot}ns\ncycle {cycle}ns").stdout
    expect output.starts_with("Cycle: {slots.with_commas()} slots (")
    expect printed_ns(output.lines()[0]) == slots * slot
    expect printed_ns(output.lines()[1]) == 4 * slot
  })
}

test "a time is printed in full, however long it is" with scenarios {
  sends = "portal p\nradio a sends 1000 buffer 1000\nlink p a"
  with_tool(() => {
    output = run_command("--cycles 1", input: "{sends}\nslot 1000000h").stdout
    expect output.lines()[1] == "Max delay: 1,000 slots (3600000000000s), from a"
  })
}

test "every mine gets a plan that keeps the rules" (seed: u64) with scenarios {
  plain = each(draw.tidy_mine(seed), draw.random_mine(seed), draw.ramp_mine(seed))
  mine = each(plain, draw.with_target(plain, seed))
  with_tool(() => {
    result = run_command("--cycles 30 --loss-free", input: mine.survey())
    expect result.exit_code == 0
    audit.check_plan(mine, result.stdout, 30)
  })
}

test "a long mine with no room to spare gets a plan that keeps the rules" (seed: u64)
    with scenarios {
  mine = draw.sparse_mine(seed)
  with_tool(() => {
    audit.check_plan(mine, run_command("--cycles 100", input: mine.survey()).stdout, 100)
  })
}

// All but two of these get the shortest cycle that there is, and those two take one slot more.
test "no table for a small mine beats the printed bound" with scenarios {
  with_tool(() => {
    for seed in 0..500 {
      mine = draw.small_mine(u64(seed))
      output = run_command("--cycles 30", input: mine.survey()).stdout
      audit.check_plan(mine, output, 30)
      shortest = exhaustive.shortest_cycle(mine, output)
      length = printed.cycle_length(output)
      expect printed.bound(output) <= shortest <= length
      expect length <= shortest + Int(seed is 144 | 149)
    }
  })
}

test "any cycle that's no shorter than the shortest can be asked for" (seed: u64, extra: u8)
    with scenarios {
  plain = draw.random_mine(seed)
  mine = draw.each_variant(plain, seed)
  with_tool(() => {
    slots = printed.cycle_length(run_command("", input: mine.survey()).stdout) + extra
    result = run_command("--cycles 30 --loss-free", input: "{mine.survey()}cycle {slots * 10}ms")
    expect result.exit_code == 0 and printed.cycle_length(result.stdout) == slots
    audit.check_plan(mine, result.stdout, 30)
  })
}

const uneven_tunnel = """
  portal p
  deliver 99%
  buffer 2
  radio a sends 0
  radio b sends 0
  radio c sends 1
  radio d sends 0
  radio e sends 0
  radio f sends 1
  link p a 93%
  link a b 97%
  link b c 92%
  link c d 70%
  link d e 97%
  link e f 74%
  """

test "a tunnel that can have a cycle of 170ms can have a longer one" with scenarios {
  slots = each(17, 18, 19)
  with_tool(() => {
    result = run_command("", input: "{uneven_tunnel}\ncycle {slots * 10}ms")
    expect result.exit_code == 0 and printed.cycle_length(result.stdout) == slots
  })
}

test "the simulation agrees with the model, on any links and at any load" (
  seed: u64,
  luck: u32,
  cycles: u8,
  load: Percent,
) with scenarios {
  plain = draw.random_mine(seed)
  mine = draw.each_variant(plain, seed)
  network = survey.parse(mine.survey())
  table = planner.make_plan(network, planner.choose_routes(network)).table
  turns = table.cells.map(cell => (Int(cell.slot), Int(cell.sender)))
  trial = traffic.Run { cycles, load: each(load, 100), seed: luck }
  with_tool(() => {
    options = "--cycles {trial.cycles} --load {trial.load} --seed {trial.seed}"
    audit.check_traffic(mine, run_command(options, input: mine.survey()).stdout, trial, turns)
  })
}

test "a transmission meets the quality of its own link, whichever radio is listed first"
    with scenarios {
  radios = each("radio near sends 0\nradio far sends 1", "radio far sends 1\nradio near sends 0")
  (links, lossy) =
    each(("link p near 50%\nlink near far", "near"), ("link p near\nlink near far 50%", "far"))
  with_tool(() => {
    output = run_command("", input: "portal p\n{radios}\n{links}").stdout
    retrying = output.lines().last_items(2).filter(row => not row.ends_with(" 0"))
    expect retrying.map(row => row.cut(' ').0) == [lossy]
  })
}

test "the options set up the simulation" with scenarios {
  with_tool(() => {
    write_file("lossy", "{fork} 50%")
    lossy = run_command("lossy")
    expect lossy.exit_code == 0 and lossy.stdout.contains("on lossy links")
    expect not lossy.stdout.contains(" 0 dropped")
    expect run_command("lossy") == lossy and run_command("lossy --seed 2") != lossy
    ideal = run_command("lossy --loss-free").stdout
    expect ideal.cut_text("Simulated").0 == lossy.stdout.cut_text("Simulated").0
    expect ideal.contains("on loss-free links\nPackets: 200 made, 200 delivered, 0 dropped")
    expect run_command("fork --cycles 7").stdout.contains("14 made, 14 delivered, 0 dropped")
    expect run_command("fork --load 0").stdout.contains("0 made, 0 delivered, 0 dropped")
    expect run_command("fork --load 101").exit_code == 2
  })
}

test "bad input exits with 2" with scenarios {
  with_tool(() => {
    write_file("latin1", [u8(0xf1)])
    expect run_command("latin1") == failure(2, "the survey isn't UTF-8")
    expect run_command("x") == failure(2, "\"x\": no such file or folder")
    expect run_command("", input: "") == failure(2, "there's no portal line")
    expect run_command("", input: "portal p\n\nlink p q")
      == failure(2, "line 3: there's no radio named q")
  })
}

// The second is one cell too many, and the third is more than 32 bits can count.
test "a network is refused if its table would have more than 10,000,000 cells" with scenarios {
  (radios, cells) = each(
    ("radio a sends 4000000000 buffer 4000000000\nlink p a", "4,000,000,000"),
    ("radio a sends 1\nradio b sends 5000000 buffer 5000000\nlink p a b", "10,000,001"),
    ("radio a sends 0\nradio b sends 2147483648 buffer 2147483648\nlink p a b", "4,294,967,296"),
  )

  with_tool(() => {
    expect run_command("", input: "portal p\n{radios}") == too_large(cells)
  })
}

test "a network that can't be planned exits with 1" with scenarios {
  with_tool(() => {
    expect run_command("", input: "{fork}\nradio lost sends 0")
      == failure(1, "no links lead from lost to the portal")
    expect run_command("", input: "{fork}\nradio pump sends 5\nlink pump east")
      == failure(1, "pump makes 5 packets in a cycle, but can only hold 4")
    expect run_command("", input: "{fork}\ncycle 30ms")
      == cycle_too_short("3 slots (30ms)", "4 slots (40ms)")
    expect run_command("", input: "portal gate") == failure(1, "no radio sends anything")
  })
}

test "a file from Windows, with accents, a comment and a set cycle, gets its report"
    with scenarios {
  mine = "# Rampa norte\r\nportal boca\r\ncycle 1s\r\nslot 7.5ms\r\nradio rampa sends 0\r\n"
    + "radio galería sends 1  # gas\r\nlink boca rampa galería\r\n"
  expected = """
    Cycle: 133 slots (997.5ms), as the survey asks
    Max delay: 2 slots (15ms), from galería

    slot  channel  sender>receiver
       0        0  galería>rampa
       1        0  rampa>boca

    radio    parent  hops  sends  carries  peak  buffer  max delay
    rampa    boca       1      0        1     1       4          -
    galería  rampa      2      1        1     1       4          2

    Simulated 7 cycles at 100% load, on loss-free links
    Packets: 7 made, 7 delivered, 0 dropped

    radio    made  delivered  max delay  peak  dropped here  retries
    rampa       0          0          -     1             0        0
    galería     7          7          2     1             0        0

    """
  with_tool(() => {
    write_file("norte.txt", mine)
    expect run_command("norte.txt --cycles 7") == CommandResult { stdout: expected }
  })
}

test "of several reasons to refuse a network, the first is given" with scenarios {
  (mine, message) = each(
    (
      "deliver 99%\ntries 3\nradio b sends 1\nradio lost sends 0\nlink p b 75%\ninterfere b lost",
      "no links lead from lost to the portal",
    ),
    (
      "cycle 10ms\nradio pump sends 10000001\nlink p pump",
      "pump makes 10000001 packets in a cycle, but can only hold 4",
    ),
    ("deliver 99%\ntries 1\nradio a sends 0\nlink p a 50%", "no radio sends anything"),
    (
      "cycle 10ms\nradio pump sends 10000001 buffer 10000001\nlink p pump",
      "a cycle needs 10,000,001 transmissions, but a table can only hold 10,000,000",
    ),
  )

  with_tool(() => {
    expect run_command("", input: "portal p\n{mine}\n") == failure(1, message)
  })
}

test "a cycle that interference rules out is refused" with scenarios {
  radios = "radio a sends 0\nradio b sends 1\nradio c sends 1"
  with_tool(() => {
    expect run_command("", input: "portal p\ncycle 20ms\n{radios}\nlink b a p c\ninterfere a c\n")
      == cycle_too_short("2 slots (20ms)", "3 slots (30ms)")
  })
}

test "of several mistakes in a survey, only one is given" with scenarios {
  with_tool(() => {
    expect run_command("", input: "portal p\nlink p nowhere\ncycle 5ms\ndeliver 99 %\nchannels 0\n")
      == failure(
        2,
        "line 4: deliver has to be above 0% and below 100%, with up to three decimals, such as 99.9%",
      )
  })
}

// These tests run the real main on a simulated machine, to try its input, options and exit codes.
// Those in command/ use the same helpers to try what it plans.
import server/scenarios { CommandResult, run_command, write_file }

pub const fork = """
  portal gate
  channels 2
  radio ramp sends 0
  radio east sends 1
  radio west sends 1
  link gate ramp east
  link ramp west
  """

const fork_report = """
  Cycle: 4 slots (40ms), the shortest that these routes allow
  Max delay: 4 slots (40ms), from east

  slot  channel  sender>receiver
     0        0  west>ramp
     1        0  ramp>gate
     2        0  east>ramp
     3        0  ramp>gate

  radio  parent  hops  sends  carries  peak  buffer  max delay
  ramp   gate       1      0        2     1       4          -
  east   ramp       2      1        1     1       4          4
  west   ramp       2      1        1     1       4          2

  Simulated 100 cycles at 100% load, on loss-free links
  Packets: 200 made, 200 delivered, 0 dropped

  radio  made  delivered  max delay  peak  dropped here  retries
  ramp      0          0          -     1             0        0
  east    100        100          4     1             0        0
  west    100        100          2     1             0        0

  """

pub fn with_tool(scene: fn()) {
  scenarios.run(main, autostart: false, files: [("fork", fork)], scene)
}

// Runs the command on a survey, and expects this whole report.
pub fn expect_report(options: Str, mine: Str, expected: Str) {
  with_tool(() => {
    expect run_command(options, input: mine) == CommandResult { stdout: expected }
  })
}

pub fn failure(exit_code: u8, message: Str) -> CommandResult {
  CommandResult { exit_code, stderr: "slotplan: {message}\n" }
}

pub fn out_of_tries(limit: Str, delivery: Str) -> CommandResult {
  failure(
    1,
    "can't meet the delivery target within {limit} on these routes: min delivery would be {delivery}",
  )
}

pub fn too_large(count: Str) -> CommandResult {
  failure(1, "a cycle needs {count} transmissions, but a table can only hold 10,000,000")
}

pub fn cycle_too_short(asked: Str, found: Str) -> CommandResult {
  failure(1, "found no table for a cycle of {asked}: the shortest that was found has {found}")
}

test "reads a file or standard input" with scenarios {
  with_tool(() => {
    expect run_command("fork") == CommandResult { stdout: fork_report }
    expect run_command("", input: fork) == run_command("fork")
  })
}

test "the options set up the simulation" with scenarios {
  with_tool(() => {
    write_file("lossy", "{fork} 50%")
    lossy = run_command("lossy")
    expect lossy.exit_code == 0 and lossy.stdout.contains("on lossy links")
    expect not lossy.stdout.contains(" 0 dropped")
    expect run_command("lossy") == lossy and run_command("lossy --seed 2") != lossy
    ideal = run_command("lossy --loss-free").stdout
    expect ideal.cut_text("Simulated").0 == lossy.stdout.cut_text("Simulated").0
    expect ideal.contains("on loss-free links\nPackets: 200 made, 200 delivered, 0 dropped")
    expect run_command("fork --cycles 7").stdout.contains("14 made, 14 delivered, 0 dropped")
    expect run_command("fork --load 0").stdout.contains("0 made, 0 delivered, 0 dropped")
    expect run_command("fork --load 101").exit_code == 2
  })
}

test "bad input exits with 2" with scenarios {
  with_tool(() => {
    write_file("latin1", [u8(0xf1)])
    expect run_command("latin1") == failure(2, "the survey isn't UTF-8")
    expect run_command("x") == failure(2, "\"x\": no such file or folder")
    expect run_command("", input: "") == failure(2, "there's no portal line")
    expect run_command("", input: "portal p\n\nlink p q")
      == failure(2, "line 3: there's no radio named q")
  })
}

test "a file from Windows, with accents, a comment and a set cycle, gets its report"
    with scenarios {
  mine = "# Rampa norte\r\nportal boca\r\ncycle 1s\r\nslot 7.5ms\r\nradio rampa sends 0\r\n"
    + "radio galería sends 1  # gas\r\nlink boca rampa galería\r\n"
  expected = """
    Cycle: 133 slots (997.5ms), as the survey asks
    Max delay: 2 slots (15ms), from galería

    slot  channel  sender>receiver
       0        0  galería>rampa
       1        0  rampa>boca

    radio    parent  hops  sends  carries  peak  buffer  max delay
    rampa    boca       1      0        1     1       4          -
    galería  rampa      2      1        1     1       4          2

    Simulated 7 cycles at 100% load, on loss-free links
    Packets: 7 made, 7 delivered, 0 dropped

    radio    made  delivered  max delay  peak  dropped here  retries
    rampa       0          0          -     1             0        0
    galería     7          7          2     1             0        0

    """
  with_tool(() => {
    write_file("norte.txt", mine)
    expect run_command("norte.txt --cycles 7") == CommandResult { stdout: expected }
  })
}

test "of several mistakes in a survey, only one is given" with scenarios {
  with_tool(() => {
    expect run_command("", input: "portal p\nlink p nowhere\ncycle 5ms\ndeliver 99 %\nchannels 0\n")
      == failure(
        2,
        "line 4: deliver has to be above 0% and below 100%, with up to three decimals, such as 99.9%",
      )
  })
}

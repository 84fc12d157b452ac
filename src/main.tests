// These tests run the real main on a simulated machine.
import server/scenarios { CommandResult, run_command, write_file }

const fork = """
  portal gate
  channels 2
  radio ramp sends 0
  radio east sends 1
  radio west sends 1
  link gate ramp east
  link ramp west
  """

const fork_report = """
  Cycle: 4 slots (40ms)
  Max delay: 4 slots (40ms), from east

  slot  channel  sender>receiver
     0        0  west>ramp
     1        0  ramp>gate
     2        0  east>ramp
     3        0  ramp>gate

  radio  parent  hops  sends  carries  peak  buffer  max delay
  ramp   gate       1      0        2     1       4          -
  east   ramp       2      1        1     1       4          4
  west   ramp       2      1        1     1       4          2

  """

fn with_tool(scene: fn()) {
  scenarios.run(main, autostart: false, files: [("fork", fork)], scene)
}

fn failure(exit_code: u8, message: Str) -> CommandResult {
  CommandResult { exit_code, stderr: "slotplan: {message}\n" }
}

test "reads a file or standard input" with scenarios {
  with_tool(() => {
    expect run_command("fork") == CommandResult { stdout: fork_report }
    expect run_command("", input: fork) == run_command("fork")
  })
}

test "bad input exits with 2" with scenarios {
  with_tool(() => {
    write_file("latin1", [u8(0xf1)])
    expect run_command("latin1") == failure(2, "the survey isn't UTF-8")
    expect run_command("x") == failure(2, "\"x\": no such file or folder")
    expect run_command("", input: "") == failure(2, "there's no portal line")
    expect run_command("", input: "portal p\n\nlink p q")
      == failure(2, "line 3: there's no radio named q")
  })
}

test "a network that can't be planned exits with 1" with scenarios {
  with_tool(() => {
    expect run_command("", input: "{fork}\nradio lost sends 0")
      == failure(1, "no links lead from lost to the portal")
    expect run_command("", input: "{fork}\nradio pump sends 5\nlink pump east")
      == failure(1, "pump makes 5 packets in a cycle, but can only hold 4")
    expect run_command("", input: "portal gate") == failure(1, "no radio sends anything")
  })
}

// A cycle that the survey sets.
import server/scenarios { run_command }
import ../main { cycle_too_short, with_tool }
import ../testing/audit
import ../testing/draw
import ../testing/printed

test "any cycle that's no shorter than the shortest can be asked for" (seed: u64, extra: u8)
    with scenarios {
  plain = draw.random_mine(seed)
  mine = draw.each_variant(plain, seed)
  with_tool(() => {
    slots = printed.cycle_length(run_command("", input: mine.survey()).stdout) + extra
    result = run_command("--cycles 30 --loss-free", input: "{mine.survey()}cycle {slots * 10}ms")
    expect result.exit_code == 0 and printed.cycle_length(result.stdout) == slots
    audit.check_plan(mine, result.stdout, 30)
  })
}

const hard_tunnel = """
  portal p
  deliver 99%
  buffer 2
  radio a sends 0
  radio b sends 0
  radio c sends 1
  radio d sends 0
  radio e sends 0
  radio f sends 1
  link p a 93%
  link a b 97%
  link b c 92%
  link c d 70%
  link d e 97%
  link e f 74%
  """

test "a tunnel that can have a cycle of 170ms can have a longer one" with scenarios {
  slots = each(17, 18, 19)
  with_tool(() => {
    result = run_command("", input: "{hard_tunnel}\ncycle {slots * 10}ms")
    expect result.exit_code == 0 and printed.cycle_length(result.stdout) == slots
  })
}

test "a cycle that interference rules out is refused" with scenarios {
  radios = "radio a sends 0\nradio b sends 1\nradio c sends 1"
  with_tool(() => {
    expect run_command("", input: "portal p\ncycle 20ms\n{radios}\nlink b a p c\ninterfere a c\n")
      == cycle_too_short("2 slots (20ms)", "3 slots (30ms)")
  })
}

// The times that are printed for slots of other lengths.
import time { NanoDuration }
import server/scenarios { run_command }
import ../main { cycle_too_short, fork, with_tool }

test "times are printed for the survey's slots" with scenarios {
  (slot, three, four) =
    each(("250us", "0.75ms", "1ms"), ("7.5ms", "22.5ms", "30ms"), ("2s", "6s", "8s"))
  with_tool(() => {
    lines = run_command("", input: "{fork}\nslot {slot}").stdout.lines().map(line => copy line)
    expect lines[0] == "Cycle: 4 slots ({four}), the shortest that these routes allow"
    expect lines[1] == "Max delay: 4 slots ({four}), from east"
    expect run_command("", input: "{fork}\nslot {slot}\ncycle {three}")
      == cycle_too_short("3 slots ({three})", "4 slots ({four})")
  })
}

// That's 256 ticks of a watch crystal, or a 128th of a second.
test "a slot needn't be a whole number of microseconds" with scenarios {
  with_tool(() => {
    output = run_command("", input: "{fork}\nslot 7.8125ms\ncycle 10m").stdout
    expect output.lines()[0] == "Cycle: 76,800 slots (600s), as the survey asks"
    expect output.lines()[1] == "Max delay: 4 slots (31.25ms), from east"
  })
}

// Reads the time in a line such as "Cycle: 4 slots (40ms)".
fn printed_ns(line: Str) -> Int {
  NanoDuration.parse((line.cut('(').1 else panic("there's no time")).cut(')').0).ns
}

type SlotNs = Int where 1 <= it <= 10_000_000_000

test "any slot's times are exact, and a cycle has as many slots as fit" (slot: SlotNs, extra: u16)
    with scenarios {
  slots = Int(extra) + 4
  cycle = slots * slot + each(0, slot - 1)
  with_tool(() => {
    output = run_command("", input: "{fork}\nslot {slot}ns\ncycle {cycle}ns").stdout
    expect output.starts_with("Cycle: {slots.with_commas()} slots (")
    expect printed_ns(output.lines()[0]) == slots * slot
    expect printed_ns(output.lines()[1]) == 4 * slot
  })
}

test "a time is printed in full, however long it is" with scenarios {
  sends = "portal p\nradio a sends 1000 buffer 1000\nlink p a"
  with_tool(() => {
    output = run_command("--cycles 1", input: "{sends}\nslot 1000000h").stdout
    expect output.lines()[1] == "Max delay: 1,000 slots (3600000000000s), from a"
  })
}

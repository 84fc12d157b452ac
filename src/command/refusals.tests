// Networks that can't be planned, and which reason is given first.
import server/scenarios { run_command }
import ../main { cycle_too_short, failure, fork, too_large, with_tool }

test "a network that can't be planned exits with 1" with scenarios {
  with_tool(() => {
    expect run_command("", input: "{fork}\nradio lost sends 0")
      == failure(1, "no links lead from lost to the portal")
    expect run_command("", input: "{fork}\nradio pump sends 5\nlink pump east")
      == failure(1, "pump makes 5 packets in a cycle, but can only hold 4")
    expect run_command("", input: "{fork}\ncycle 30ms")
      == cycle_too_short("3 slots (30ms)", "4 slots (40ms)")
    expect run_command("", input: "portal gate") == failure(1, "no radio sends anything")
  })
}

// The second is one too many, and the third is more than 32 bits can count.
test "a network is refused if its table would have more than 10,000,000 transmissions"
    with scenarios {
  (radios, count) = each(
    ("radio a sends 4000000000 buffer 4000000000\nlink p a", "4,000,000,000"),
    ("radio a sends 1\nradio b sends 5000000 buffer 5000000\nlink p a b", "10,000,001"),
    ("radio a sends 0\nradio b sends 2147483648 buffer 2147483648\nlink p a b", "4,294,967,296"),
  )

  with_tool(() => {
    expect run_command("", input: "portal p\n{radios}") == too_large(count)
  })
}

test "of several reasons to refuse a network, the first is given" with scenarios {
  (mine, message) = each(
    (
      "deliver 99%\ntries 3\nradio b sends 1\nradio lost sends 0\nlink p b 75%\ninterfere b lost",
      "no links lead from lost to the portal",
    ),
    (
      "cycle 10ms\nradio pump sends 10000001\nlink p pump",
      "pump makes 10000001 packets in a cycle, but can only hold 4",
    ),
    ("deliver 99%\ntries 1\nradio a sends 0\nlink p a 50%", "no radio sends anything"),
    (
      "cycle 10ms\nradio pump sends 10000001 buffer 10000001\nlink p pump",
      "a cycle needs 10,000,001 transmissions, but a table can only hold 10,000,000",
    ),
  )

  with_tool(() => {
    expect run_command("", input: "portal p\n{mine}\n") == failure(1, message)
  })
}

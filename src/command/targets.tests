// What a delivery target adds to the report, and the warning that stands in for one.
import server/scenarios { run_command }
import ../main { cycle_too_short, expect_report, failure, too_large, with_tool }

pub const one_link = """
  portal p
  deliver 99%
  radio gas sends 2
  link p gas 90%
  """

test "a target adds spares to the table, and tries and chances to the report" with scenarios {
  report = """
    Cycle: 4 slots (40ms), the shortest that these routes allow
    Max delay: 4 slots (40ms), from gas
    Min delivery: 99.000%, from gas

    slot  channel  sender>receiver
       0        0  gas>p
       1        0  gas>>p
       2        0  gas>p
       3        0  gas>>p

    radio  parent  hops  sends  carries  peak  buffer  max delay  tries  delivery
    gas    p          1      2        2     2       4          4      2   99.000%

    Simulated 100 cycles at 100% load, on loss-free links
    Packets: 200 made, 200 delivered, 0 dropped

    radio  made  delivered  max delay  peak  dropped here  retries
    gas     200        200          3     2             0        0

    """
  expect_report("--loss-free", one_link, report)
}

pub const two_links = """
  portal p
  deliver 99%
  radio pump sends 1 buffer 1
  radio face sends 1
  link p pump face 90%
  """

test "the lossy links of a route share the loss that the target allows" with scenarios {
  report = """
    Cycle: 9 slots (90ms), the shortest that these routes allow
    Max delay: 9 slots (90ms), from face
    Min delivery: 99.800%, from face

    slot  channel  sender>receiver
       0        0  pump>p
       1        0  pump>>p
       2        0  pump>>p
       3        0  face>pump
       4        0  face>>pump
       5        0  face>>pump
       6        0  pump>p
       7        0  pump>>p
       8        0  pump>>p

    radio  parent  hops  sends  carries  peak  buffer  max delay  tries  delivery
    pump   p          1      1        2     1       1          3      3   99.900%
    face   pump       2      1        1     1       4          9      3   99.800%

    Simulated 100 cycles at 100% load, on loss-free links
    Packets: 200 made, 200 delivered, 0 dropped

    radio  made  delivered  max delay  peak  dropped here  retries
    pump    100        100          1     1             0        0
    face    100        100          7     1             0        0

    """
  expect_report("--loss-free", two_links, report)
}

test "each link gets its own tries, and an idle one gets none" with scenarios {
  mine = """
    portal p
    deliver 98%
    cycle 1s
    radio ramp sends 0
    radio drift sends 0
    radio face sends 1
    radio idle sends 0
    link p ramp 80%
    link ramp drift
    link drift face 95%
    link face idle 50%
    """
  report = """
    Cycle: 100 slots (1s), as the survey asks
    Max delay: 6 slots (60ms), from face
    Min delivery: 98.952%, from face

    slot  channel  sender>receiver
       0        0  face>drift
       1        0  face>>drift
       2        0  drift>ramp
       3        0  ramp>p
       4        0  ramp>>p
       5        0  ramp>>p

    radio  parent  hops  sends  carries  peak  buffer  max delay  tries  delivery
    ramp   p          1      0        1     1       4          -      3         -
    drift  ramp       2      0        1     1       4          -      1         -
    face   drift      3      1        1     1       4          6      2   98.952%
    idle   face       4      0        0     0       4          -      -         -

    Simulated 100 cycles at 100% load, on loss-free links
    Packets: 100 made, 100 delivered, 0 dropped

    radio  made  delivered  max delay  peak  dropped here  retries
    ramp      0          0          -     1             0        0
    drift     0          0          -     1             0        0
    face    100        100          4     1             0        0
    idle      0          0          -     0             0        0

    """
  expect_report("--loss-free", mine, report)
}

test "two perfect links cost less than one that needs many tries" with scenarios {
  mine = """
    portal p
    deliver 99.999%
    radio ramp sends 0
    radio face sends 1
    link p ramp face
    link p face 51%
    """
  report = """
    Cycle: 2 slots (20ms), the shortest that these routes allow
    Max delay: 2 slots (20ms), from face
    Min delivery: 100.000%, from face

    slot  channel  sender>receiver
       0        0  face>ramp
       1        0  ramp>p

    radio  parent  hops  sends  carries  peak  buffer  max delay  tries  delivery
    ramp   p          1      0        1     1       4          -      1         -
    face   ramp       2      1        1     1       4          2      1  100.000%

    Simulated 100 cycles at 100% load, on loss-free links
    Packets: 100 made, 100 delivered, 0 dropped

    radio  made  delivered  max delay  peak  dropped here  retries
    ramp      0          0          -     1             0        0
    face    100        100          2     1             0        0

    """
  expect_report("", mine, report)
}

test "a lossy link is taken if it needs fewer tries than two better ones" with scenarios {
  mine = """
    portal p
    deliver 99.5%
    radio ramp sends 0
    radio face sends 1
    link p ramp face 97%
    link p face 83%
    """
  report = """
    Cycle: 3 slots (30ms), the shortest that these routes allow
    Max delay: 3 slots (30ms), from face
    Min delivery: 99.508%, from face

    slot  channel  sender>receiver
       0        0  face>p
       1        0  face>>p
       2        0  face>>p

    radio  parent  hops  sends  carries  peak  buffer  max delay  tries  delivery
    ramp   p          1      0        0     0       4          -      -         -
    face   p          1      1        1     1       4          3      3   99.508%

    Simulated 100 cycles at 100% load, on loss-free links
    Packets: 100 made, 100 delivered, 0 dropped

    radio  made  delivered  max delay  peak  dropped here  retries
    ramp      0          0          -     0             0        0
    face    100        100          1     1             0        0

    """
  expect_report("--loss-free", mine, report)
}

// Before they're rounded, a has 99.999375% and b has 99.999%.
test "of the radios whose printed chance is lowest, the first is named" with scenarios {
  mine = "portal p\ndeliver 99.999%\nradio a sends 1\nradio b sends 1\nlink p a 95%\nlink p b 90%"
  with_tool(() => {
    expect run_command("", input: mine).stdout.lines()[2] == "Min delivery: 99.999%, from a"
  })
}

test "spares count toward a set cycle and the table's size" with scenarios {
  crowded = "portal p\ndeliver 99%\nradio a sends 5000001 buffer 5000001\nlink p a 90%"
  tunnel = "portal p\ndeliver 99%\nradio ramp sends 0\nradio face sends 1\nlink p ramp face 90%"
  with_tool(() => {
    expect run_command("", input: crowded) == too_large("10,000,002")
    expect run_command("", input: "{tunnel}\ncycle 50ms")
      == cycle_too_short("5 slots (50ms)", "6 slots (60ms)")
  })
}

test "a target of 100% is bad input" with scenarios {
  with_tool(() => {
    expect run_command("", input: "portal p\ndeliver 100%\nradio a sends 1\nlink p a") == failure(
      2,
      "line 2: deliver has to be above 0% and below 100%, with up to three decimals, such as 99.9%",
    )
  })
}

test "without a target, the delay comes with a warning about the lossy links in use"
    with scenarios {
  mine = """
    portal p
    cycle 2s
    radio a sends 0
    radio b sends 1
    radio idle sends 0
    link p a b 90%
    link b idle 50%
    """
  report = """
    Cycle: 200 slots (2s), as the survey asks
    Max delay: 2 slots (20ms), from b
    Warning: delays and peaks assume no losses, but 2 lossy links have no spares (add a deliver line)

    slot  channel  sender>receiver
       0        0  b>a
       1        0  a>p

    radio  parent  hops  sends  carries  peak  buffer  max delay
    a      p          1      0        1     1       4          -
    b      a          2      1        1     1       4          2
    idle   b          3      0        0     0       4          -

    Simulated 100 cycles at 100% load, on loss-free links
    Packets: 100 made, 100 delivered, 0 dropped

    radio  made  delivered  max delay  peak  dropped here  retries
    a         0          0          -     1             0        0
    b       100        100          2     1             0        0
    idle      0          0          -     0             0        0

    """
  expect_report("--loss-free", mine, report)
}

test "the warning comes even if the cycle is nearly idle" with scenarios {
  idle = "portal p\nradio a sends 1\nlink p a 90%\ncycle 2s"
  with_tool(() => {
    expect run_command("", input: idle).stdout.lines()[1..4] == [
      "Max delay: 1 slot (10ms), from a",
      "Warning: delays and peaks assume no losses, but 1 lossy link has no spares (add a deliver line)",
      "",
    ]
  })
}

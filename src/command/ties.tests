// Which path a radio takes, where equally cheap ones differ in their losses.
import server/scenarios { run_command }
import ../main { expect_report, out_of_tries, with_tool }

test "of two ramps that tie, a face takes the one whose links lose less" with scenarios {
  mine = """
    portal p
    deliver 99%
    tries 3
    radio a sends 0
    radio b sends 0
    radio c sends 1
    link p a c 79%
    link p b c 89%
    """
  report = """
    Cycle: 6 slots (60ms), the shortest that these routes allow
    Max delay: 6 slots (60ms), from c
    Min delivery: 99.733%, from c

    slot  channel  sender>receiver
       0        0  c>b
       1        0  c>>b
       2        0  c>>b
       3        0  b>p
       4        0  b>>p
       5        0  b>>p

    radio  parent  hops  sends  carries  peak  buffer  max delay  tries  delivery
    a      p          1      0        0     0       4          -      -         -
    b      p          1      0        1     1       4          -      3         -
    c      b          2      1        1     1       4          6      3   99.733%

    Simulated 100 cycles at 100% load, on loss-free links
    Packets: 100 made, 100 delivered, 0 dropped

    radio  made  delivered  max delay  peak  dropped here  retries
    a         0          0          -     0             0        0
    b         0          0          -     1             0        0
    c       100        100          4     1             0        0

    """
  expect_report("--loss-free", mine, report)
}

test "the losses of all of a path's links count, and not just its first" with scenarios {
  mine = """
    portal p
    deliver 99%
    radio a sends 0
    radio b sends 0
    radio c sends 1
    link p a 79%
    link a c 89%
    link p b 86%
    link b c 85%
    """
  report = """
    Cycle: 6 slots (60ms), the shortest that these routes allow
    Max delay: 6 slots (60ms), from c
    Min delivery: 99.389%, from c

    slot  channel  sender>receiver
       0        0  c>b
       1        0  c>>b
       2        0  c>>b
       3        0  b>p
       4        0  b>>p
       5        0  b>>p

    radio  parent  hops  sends  carries  peak  buffer  max delay  tries  delivery
    a      p          1      0        0     0       4          -      -         -
    b      p          1      0        1     1       4          -      3         -
    c      b          2      1        1     1       4          6      3   99.389%

    Simulated 100 cycles at 100% load, on loss-free links
    Packets: 100 made, 100 delivered, 0 dropped

    radio  made  delivered  max delay  peak  dropped here  retries
    a         0          0          -     0             0        0
    b         0          0          -     1             0        0
    c       100        100          4     1             0        0

    """
  expect_report("--loss-free", mine, report)
}

// By way of a, c would have 99.101%.
test "a tie goes by the sum of the losses, even where the other path would deliver more"
    with scenarios {
  mine = """
    portal p
    deliver 99%
    tries 3
    radio a sends 0
    radio b sends 0
    radio c sends 1
    link p a 83%
    link a c 84%
    link p b 79%
    link b c 89%
    """
  with_tool(() => {
    expect run_command("", input: mine) == out_of_tries("3 tries", "98.942%, from c")
  })
}

test "a path that has run out of relays is the lighter, even on a 50% link" with scenarios {
  report = """
    Cycle: 1 slot (10ms), the shortest that these routes allow
    Max delay: 1 slot (10ms), from b
    Warning: delays and peaks assume no losses, but 1 lossy link has no spares (add a deliver line)

    slot  channel  sender>receiver
       0        0  b>p

    radio  parent  hops  sends  carries  peak  buffer  max delay
    a      p          1      0        0     0       4          -
    b      p          1      1        1     1       4          1

    Simulated 100 cycles at 0% load, on lossy links
    Packets: 0 made, 0 delivered, 0 dropped

    radio  made  delivered  max delay  peak  dropped here  retries
    a         0          0          -     0             0        0
    b         0          0          -     0             0        0

    """
  expect_report(
    "--load 0",
    "portal p\nradio a sends 0\nradio b sends 1\nlink p a b\nlink p b 50%\n",
    report,
  )
}

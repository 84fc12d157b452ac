// Which ramp a radio takes, where the traffic decides.
import random
import server/scenarios { run_command }
import ../main { expect_report, with_tool }
import ../testing/draw
import ../testing/mines { Mine }
import ../testing/printed

// The tests add the links: `face` is at the foot of both ramps, and `pump` is beside east1.
const pump_and_face = """
  portal p
  channels 4
  radio east1 sends 0
  radio east2 sends 0
  radio west1 sends 0
  radio west2 sends 0
  radio pump sends 4
  radio face sends 4
  """

const both_ramps = "link p east1 east2 face\nlink p west1 west2 face\nlink east1 pump"

test "a face takes the ramp that the pump doesn't, whichever is written first" with scenarios {
  links = each(both_ramps, "link pump east1\nlink face west2 west1 p\nlink face east2 east1 p")
  report = """
    Cycle: 8 slots (80ms), the shortest that these routes allow
    Max delay: 9 slots (90ms), from face

    slot  channel  sender>receiver
       0        0  west1>p pump>east1
       0        1  face>west2
       1        0  east1>p west2>west1
       2        0  west1>p pump>east1
       2        1  face>west2
       3        0  east1>p west2>west1
       4        0  west1>p pump>east1
       4        1  face>west2
       5        0  east1>p west2>west1
       6        0  west1>p pump>east1
       6        1  face>west2
       7        0  east1>p west2>west1

    radio  parent  hops  sends  carries  peak  buffer  max delay
    east1  p          1      0        4     1       4          -
    east2  east1      2      0        0     0       4          -
    west1  p          1      0        4     1       4          -
    west2  west1      2      0        4     1       4          -
    pump   east1      2      4        4     4       4          8
    face   west2      3      4        4     4       4          9

    Simulated 100 cycles at 100% load, on loss-free links
    Packets: 800 made, 800 delivered, 0 dropped

    radio  made  delivered  max delay  peak  dropped here  retries
    east1     0          0          -     1             0        0
    east2     0          0          -     0             0        0
    west1     0          0          -     1             0        0
    west2     0          0          -     1             0        0
    pump    400        400          8     4             0        0
    face    400        400          9     4             0        0

    """
  expect_report("", "{pump_and_face}\n{links}", report)
}

test "a cycle that needs both ramps can be asked for" with scenarios {
  report = """
    Cycle: 10 slots (100ms), as the survey asks
    Max delay: 9 slots (90ms), from face

    slot  channel  sender>receiver
       0        0  pump>east1 face>west2
       1        0  east1>p west2>west1
       2        0  west1>p pump>east1
       2        1  face>west2
       3        0  east1>p west2>west1
       4        0  west1>p pump>east1
       4        1  face>west2
       5        0  east1>p west2>west1
       6        0  west1>p pump>east1
       6        1  face>west2
       7        0  east1>p west2>west1
       8        0  west1>p

    radio  parent  hops  sends  carries  peak  buffer  max delay
    east1  p          1      0        4     1       4          -
    east2  east1      2      0        0     0       4          -
    west1  p          1      0        4     1       4          -
    west2  west1      2      0        4     1       4          -
    pump   east1      2      4        4     4       4          8
    face   west2      3      4        4     4       4          9

    Simulated 100 cycles at 100% load, on loss-free links
    Packets: 800 made, 800 delivered, 0 dropped

    radio  made  delivered  max delay  peak  dropped here  retries
    east1     0          0          -     1             0        0
    east2     0          0          -     0             0        0
    west1     0          0          -     1             0        0
    west2     0          0          -     1             0        0
    pump    400        400          8     4             0        0
    face    400        400          9     4             0        0

    """
  expect_report("", "{pump_and_face}\n{both_ramps}\ncycle 100ms", report)
}

test "a path that needs more transmissions isn't taken to shorten the cycle" with scenarios {
  links = "link p east1 east2 face\nlink p west1 west2\nlink west2 face 99%\nlink east1 pump"
  report = """
    Cycle: 16 slots (160ms), the shortest that these routes allow
    Max delay: 16 slots (160ms), from pump

    slot  channel  sender>receiver
       0        0  pump>east1 face>east2
       1        0  east1>p
       1        1  face>east2
       2        0  east2>east1
       3        0  east1>p
       3        1  face>east2
       4        0  east2>east1
       5        0  east1>p
       5        1  face>east2
       6        0  pump>east1
       7        0  east1>p
       8        0  pump>east1
       9        0  east1>p
      10        0  east2>east1
      11        0  east1>p
      12        0  east2>east1
      13        0  east1>p
      14        0  pump>east1
      15        0  east1>p

    radio  parent  hops  sends  carries  peak  buffer  max delay
    east1  p          1      0        8     1       4          -
    east2  east1      2      0        4     2       4          -
    west1  p          1      0        0     0       4          -
    west2  west1      2      0        0     0       4          -
    pump   east1      2      4        4     4       4         16
    face   east2      3      4        4     4       4         14

    Simulated 100 cycles at 100% load, on loss-free links
    Packets: 800 made, 800 delivered, 0 dropped

    radio  made  delivered  max delay  peak  dropped here  retries
    east1     0          0          -     1             0        0
    east2     0          0          -     2             0        0
    west1     0          0          -     0             0        0
    west2     0          0          -     0             0        0
    pump    400        400         16     4             0        0
    face    400        400         14     4             0        0

    """
  expect_report("", "{pump_and_face}\n{links}", report)
}

// The west ramp looks idle from `face`, but is the busier one at the portal.
test "a face weighs each ramp all the way to the portal" with scenarios {
  mine = """
    portal p
    channels 4
    radio east1 sends 0
    radio east2 sends 1
    radio west1 sends 0
    radio west2 sends 0
    radio pump sends 3
    radio face sends 2
    link p east1 east2 face
    link p west1 west2 face
    link west1 pump
    """
  report = """
    Cycle: 6 slots (60ms), the shortest that these routes allow
    Max delay: 7 slots (70ms), from face

    slot  channel  sender>receiver
       0        0  east1>p pump>west1
       0        1  face>east2
       1        0  west1>p east2>east1
       2        0  east1>p pump>west1
       2        1  face>east2
       3        0  west1>p east2>east1
       4        0  east1>p pump>west1
       5        0  east2>east1 west1>p

    radio  parent  hops  sends  carries  peak  buffer  max delay
    east1  p          1      0        3     1       4          -
    east2  east1      2      1        3     2       4          3
    west1  p          1      0        3     1       4          -
    west2  west1      2      0        0     0       4          -
    pump   west1      2      3        3     3       4          6
    face   east2      3      2        2     2       4          7

    Simulated 100 cycles at 100% load, on loss-free links
    Packets: 600 made, 600 delivered, 0 dropped

    radio  made  delivered  max delay  peak  dropped here  retries
    east1     0          0          -     1             0        0
    east2   100        100          3     2             0        0
    west1     0          0          -     1             0        0
    west2     0          0          -     0             0        0
    pump    300        300          6     3             0        0
    face    200        200          7     2             0        0

    """
  expect_report("", mine, report)
}

test "an upper face leaves the west ramp to a lower one" with scenarios {
  mine = """
    portal p
    channels 4
    radio east1 sends 0
    radio east2 sends 0
    radio east3 sends 0
    radio west1 sends 0
    radio west2 sends 0
    radio west3 sends 0
    radio pump sends 1
    radio upper sends 1
    radio lower sends 2
    link p east1 east2 east3 lower
    link p west1 west2 west3 lower
    link west2 upper east2
    link east1 pump
    """
  report = """
    Cycle: 4 slots (40ms), the shortest that these routes allow
    Max delay: 6 slots (60ms), from lower

    slot  channel  sender>receiver
       0        0  east1>p west2>west1
       0        1  lower>west3 upper>east2
       1        0  west1>p pump>east1
       1        1  west3>west2
       2        0  west2>west1 east1>p
       2        1  lower>west3
       3        0  east2>east1 west1>p
       3        1  west3>west2

    radio  parent  hops  sends  carries  peak  buffer  max delay
    east1  p          1      0        2     1       4          -
    east2  east1      2      0        1     1       4          -
    east3  east2      3      0        0     0       4          -
    west1  p          1      0        2     1       4          -
    west2  west1      2      0        2     1       4          -
    west3  west2      3      0        2     1       4          -
    pump   east1      2      1        1     1       4          3
    upper  east2      3      1        1     1       4          5
    lower  west3      4      2        2     2       4          6

    Simulated 100 cycles at 100% load, on loss-free links
    Packets: 400 made, 400 delivered, 0 dropped

    radio  made  delivered  max delay  peak  dropped here  retries
    east1     0          0          -     1             0        0
    east2     0          0          -     1             0        0
    east3     0          0          -     0             0        0
    west1     0          0          -     1             0        0
    west2     0          0          -     1             0        0
    west3     0          0          -     1             0        0
    pump    100        100          3     1             0        0
    upper   100        100          5     1             0        0
    lower   200        200          6     2             0        0

    """
  expect_report("", mine, report)
}

// With channels to spare, the shortest cycle that the routes allow is set by the top of the busier
// ramp, which has to receive and send each of its packets.
test "a face gets the better of two ramps, wherever their pumps are" (seed: u64) with scenarios {
  var rng = random.new(seed)
  var mine = Mine { channels: 8 }
  var feet = [0, 0], pumped = [0, 0]
  for _ in 0..rng.between(2, 8) {
    for ramp in 0..2 {
      feet[ramp] = mine.add_radio(0, [feet[ramp]])
      if rng.chance(0.7) { continue }
      sends = rng.between(1, 4)
      _ = mine.add_radio(sends, [feet[ramp]])
      pumped[ramp] += sends
    }
  }

  face = rng.between(1, 4)
  _ = mine.add_radio(face, feet)
  busiest = min(max(pumped[0] + face, pumped[1]), max(pumped[0], pumped[1] + face))
  text = mine.shuffled(edit rng).rewritten_survey(edit rng)
  with_tool(() => {
    expect printed.bound(run_command("--cycles 1", input: text).stdout) == 2 * busiest
  })
}

test "however the pairs are ordered, reversed or joined, the report is the same" (
  seed: u64,
  rewrite: u64,
) with scenarios {
  plain = each(draw.ramp_mine(seed), draw.random_mine(seed))
  mine = draw.each_variant(plain, seed)
  var rng = random.new(rewrite)
  rewritten = mine.rewritten_survey(edit rng)
  with_tool(() => {
    result = run_command("--cycles 10", input: mine.survey())
    expect result.exit_code == 0
    expect run_command("--cycles 10", input: rewritten) == result
  })
}

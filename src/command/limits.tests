// What a limit on tries does to the report, and when it gets a mine refused.
import server/scenarios { run_command }
import ../main { cycle_too_short, expect_report, failure, out_of_tries, too_large, with_tool }
import ../planner
import ../survey
import ../testing/audit
import ../testing/draw
import ../testing/mines { percentage }
import ../testing/model
import ../testing/printed
import ./targets

// Without a limit, the 88% link gets three tries.
const one_link_cut = """
  portal p
  deliver 98%
  tries 2
  radio ramp sends 0
  radio face sends 1
  link p ramp 95%
  link ramp face 88%
  """

test "a link that would exceed the limit is cut to it, and the report follows" with scenarios {
  report = """
    Cycle: 4 slots (40ms), the shortest that these routes allow
    Max delay: 4 slots (40ms), from face
    Min delivery: 98.313%, from face

    slot  channel  sender>receiver
       0        0  face>ramp
       1        0  face>>ramp
       2        0  ramp>p
       3        0  ramp>>p

    radio  parent  hops  sends  carries  peak  buffer  max delay  tries  delivery
    ramp   p          1      0        1     1       4          -      2         -
    face   ramp       2      1        1     1       4          4      2   98.313%

    Simulated 100 cycles at 100% load, on loss-free links
    Packets: 100 made, 100 delivered, 0 dropped

    radio  made  delivered  max delay  peak  dropped here  retries
    ramp      0          0          -     1             0        0
    face    100        100          3     1             0        0

    """
  expect_report("--loss-free", one_link_cut, report)
}

test "a link that needs just the limit keeps its tries" with scenarios {
  mine = """
    portal p
    deliver 98%
    tries 3
    radio ramp sends 0
    radio face sends 1
    link p ramp 95%
    link ramp face 88%
    """
  report = """
    Cycle: 5 slots (50ms), the shortest that these routes allow
    Max delay: 5 slots (50ms), from face
    Min delivery: 99.577%, from face

    slot  channel  sender>receiver
       0        0  face>ramp
       1        0  face>>ramp
       2        0  face>>ramp
       3        0  ramp>p
       4        0  ramp>>p

    radio  parent  hops  sends  carries  peak  buffer  max delay  tries  delivery
    ramp   p          1      0        1     1       4          -      2         -
    face   ramp       2      1        1     1       4          5      3   99.577%

    Simulated 100 cycles at 100% load, on loss-free links
    Packets: 100 made, 100 delivered, 0 dropped

    radio  made  delivered  max delay  peak  dropped here  retries
    ramp      0          0          -     1             0        0
    face    100        100          4     1             0        0

    """
  expect_report("--loss-free", mine, report)
}

test "a limit of one try leaves no spares" with scenarios {
  mine = """
    tries 1
    portal p
    deliver 90%
    radio ramp sends 0
    radio face sends 1
    link p ramp 93%
    link ramp face 99%
    """
  report = """
    Cycle: 2 slots (20ms), the shortest that these routes allow
    Max delay: 2 slots (20ms), from face
    Min delivery: 92.070%, from face

    slot  channel  sender>receiver
       0        0  face>ramp
       1        0  ramp>p

    radio  parent  hops  sends  carries  peak  buffer  max delay  tries  delivery
    ramp   p          1      0        1     1       4          -      1         -
    face   ramp       2      1        1     1       4          2      1   92.070%

    Simulated 100 cycles at 100% load, on loss-free links
    Packets: 100 made, 100 delivered, 0 dropped

    radio  made  delivered  max delay  peak  dropped here  retries
    ramp      0          0          -     1             0        0
    face    100        100          2     1             0        0

    """
  expect_report("--loss-free", mine, report)
}

test "a set cycle can be met with the tries that a limit leaves" with scenarios {
  mine = """
    portal p
    deliver 98%
    tries 2
    cycle 60ms
    radio pump sends 1 buffer 1
    radio face sends 1
    link p pump 88%
    link pump face 95%
    """
  report = """
    Cycle: 6 slots (60ms), as the survey asks
    Max delay: 6 slots (60ms), from face
    Min delivery: 98.313%, from face

    slot  channel  sender>receiver
       0        0  pump>p
       1        0  pump>>p
       2        0  face>pump
       3        0  face>>pump
       4        0  pump>p
       5        0  pump>>p

    radio  parent  hops  sends  carries  peak  buffer  max delay  tries  delivery
    pump   p          1      1        2     1       1          2      2   98.560%
    face   pump       2      1        1     1       4          6      2   98.313%

    Simulated 100 cycles at 100% load, on loss-free links
    Packets: 200 made, 200 delivered, 0 dropped

    radio  made  delivered  max delay  peak  dropped here  retries
    pump    100        100          1     1             0        0
    face    100        100          5     1             0        0

    """
  expect_report("--loss-free", mine, report)
}

test "a link costs the tries that it would get without the limit" with scenarios {
  mine = """
    portal p
    deliver 99%
    tries 2
    radio ramp sends 0
    radio face sends 1
    link p face 50%
    link p ramp face 95%
    """
  report = """
    Cycle: 4 slots (40ms), the shortest that these routes allow
    Max delay: 4 slots (40ms), from face
    Min delivery: 99.500%, from face

    slot  channel  sender>receiver
       0        0  face>ramp
       1        0  face>>ramp
       2        0  ramp>p
       3        0  ramp>>p

    radio  parent  hops  sends  carries  peak  buffer  max delay  tries  delivery
    ramp   p          1      0        1     1       4          -      2         -
    face   ramp       2      1        1     1       4          4      2   99.500%

    Simulated 100 cycles at 100% load, on loss-free links
    Packets: 100 made, 100 delivered, 0 dropped

    radio  made  delivered  max delay  peak  dropped here  retries
    ramp      0          0          -     1             0        0
    face    100        100          3     1             0        0

    """
  expect_report("--loss-free", mine, report)
}

test "without a target, a limit adds nothing to the report" with scenarios {
  mine = """
    portal p
    tries 2
    radio gas sends 1
    link p gas 50%
    """
  report = """
    Cycle: 1 slot (10ms), the shortest that these routes allow
    Max delay: 1 slot (10ms), from gas
    Warning: delays and peaks assume no losses, but 1 lossy link has no spares (add a deliver line)

    slot  channel  sender>receiver
       0        0  gas>p

    radio  parent  hops  sends  carries  peak  buffer  max delay
    gas    p          1      1        1     1       4          1

    Simulated 100 cycles at 100% load, on loss-free links
    Packets: 100 made, 100 delivered, 0 dropped

    radio  made  delivered  max delay  peak  dropped here  retries
    gas     100        100          1     1             0        0

    """
  expect_report("--loss-free", mine, report)
}

test "a route that the cut leaves below the target gets the limit on each lossy link"
    with scenarios {
  mine = """
    portal p
    deliver 99%
    tries 3
    radio a sends 0
    radio b sends 1
    link p a 93%
    link a b 80%
    """
  report = """
    Cycle: 6 slots (60ms), the shortest that these routes allow
    Max delay: 6 slots (60ms), from b
    Min delivery: 99.165%, from b

    slot  channel  sender>receiver
       0        0  b>a
       1        0  b>>a
       2        0  b>>a
       3        0  a>p
       4        0  a>>p
       5        0  a>>p

    radio  parent  hops  sends  carries  peak  buffer  max delay  tries  delivery
    a      p          1      0        1     1       4          -      3         -
    b      a          2      1        1     1       4          6      3   99.165%

    Simulated 100 cycles at 100% load, on loss-free links
    Packets: 100 made, 100 delivered, 0 dropped

    radio  made  delivered  max delay  peak  dropped here  retries
    a         0          0          -     1             0        0
    b       100        100          4     1             0        0

    """
  expect_report("--loss-free", mine, report)
}

test "a perfect link on such a route keeps its one try" with scenarios {
  mine = """
    portal p
    deliver 99%
    tries 3
    radio a sends 0
    radio b sends 0
    radio c sends 1
    link p a 93%
    link a b
    link b c 80%
    """
  report = """
    Cycle: 7 slots (70ms), the shortest that these routes allow
    Max delay: 7 slots (70ms), from c
    Min delivery: 99.165%, from c

    slot  channel  sender>receiver
       0        0  c>b
       1        0  c>>b
       2        0  c>>b
       3        0  b>a
       4        0  a>p
       5        0  a>>p
       6        0  a>>p

    radio  parent  hops  sends  carries  peak  buffer  max delay  tries  delivery
    a      p          1      0        1     1       4          -      3         -
    b      a          2      0        1     1       4          -      1         -
    c      b          3      1        1     1       4          7      3   99.165%

    Simulated 100 cycles at 100% load, on loss-free links
    Packets: 100 made, 100 delivered, 0 dropped

    radio  made  delivered  max delay  peak  dropped here  retries
    a         0          0          -     1             0        0
    b         0          0          -     1             0        0
    c       100        100          5     1             0        0

    """
  expect_report("--loss-free", mine, report)
}

const weak_link = """
  portal p
  deliver 99%
  tries 3
  radio a sends 0
  radio b sends 1
  link p b 75%
  link p a
  """

const weak_link_and_short_cycle = """
  portal p
  deliver 99%
  tries 3
  cycle 10ms
  radio a sends 1
  radio b sends 1
  link p a 93%
  link a b 75%
  """

const three_weak_links = """
  portal p
  deliver 99%
  tries 1
  radio first sends 1
  radio second sends 1
  radio third sends 1
  radio idle sends 0
  link p first 95%
  link p third 90%
  link p second 90%
  link p idle 50%
  """

test "a limit that's too low for the target is refused, with the lowest chance" with scenarios {
  (mine, limit, delivery) = each(
    (weak_link, "3 tries", "98.437%, from b"),
    (weak_link_and_short_cycle, "3 tries", "98.403%, from b"),
    (three_weak_links, "1 try", "90.000%, from second"),
    ("{targets.one_link}\ntries 1", "1 try", "90.000%, from gas"),
    ("{targets.one_link}\ntries 1\ncycle 30ms", "1 try", "90.000%, from gas"),
    ("{targets.two_links}\ntries 2", "2 tries", "98.010%, from face"),
  )

  with_tool(() => {
    expect run_command("", input: mine) == out_of_tries(limit, delivery)
  })
}

test "only a radio that can't be reached is refused ahead of the limit" with scenarios {
  other = each("radio c sends 5", "radio c sends 10000001 buffer 10000001")
  with_tool(() => {
    expect run_command("", input: "{weak_link}\n{other}\nlink p c")
      == out_of_tries("3 tries", "98.437%, from b")
    expect run_command("", input: "{weak_link}\n{other}")
      == failure(1, "no links lead from c to the portal")
  })
}

test "a set cycle and the table's size count the tries that a limit leaves" with scenarios {
  crowded = "portal p\ndeliver 98%\ntries 2\nradio a sends 0\nradio b sends 2500001 buffer 2500001\nlink p a 95%\nlink a b 88%"
  too_short = cycle_too_short("3 slots (30ms)", "4 slots (40ms)")
  with_tool(() => {
    expect run_command("", input: crowded) == too_large("10,000,004")
    expect run_command("", input: "{one_link_cut}\ncycle 40ms").exit_code == 0
    expect run_command("", input: "{one_link_cut}\ncycle 30ms") == too_short
  })
}

test "a limit of no tries is bad input, and so is a second limit" with scenarios {
  (settings, message) = each(
    ("deliver 99%\ntries 0", "line 3: tries has to be a whole number from 1 to 4294967295"),
    ("tries 3\ntries 3", "line 3: tries is given twice"),
  )

  with_tool(() => {
    expect run_command("", input: "portal p\n{settings}\nradio gas sends 1\nlink p gas")
      == failure(2, message)
  })
}

test "a limit is kept whenever the routes can meet the target within it, and is otherwise refused" (
  seed: u64,
) with scenarios {
  unlimited = draw.with_target(each(draw.random_mine(seed), draw.ramp_mine(seed)), seed)
  mine = each(draw.with_limit(unlimited, seed), draw.with_workable_limit(unlimited, seed))
  (some(target), some(limit)) = (mine.target, mine.max_tries) else panic("it has both")
  with_tool(() => {
    parents = printed.parents(run_command("--cycles 1", input: unlimited.survey()).stdout)
    (lowest, worst) = model.lowest_chance(mine, parents, limit)
    result = run_command("--cycles 30 --loss-free", input: mine.survey())
    if lowest < target {
      expect result
        == out_of_tries(limit.with_noun("try", "tries"), "{percentage(lowest)}, from r{worst}")
    } else {
      expect result.exit_code == 0 and result.stderr == ""
      expect printed.tries(result.stdout).all(tries => tries <= limit)
      expect printed.parents(result.stdout) == parents
      audit.check_plan(mine, result.stdout, 30)
    }
  })
}

// Without a target, each link has one try, so that's any limit.
test "a limit that no link would exceed changes nothing" (seed: u64) with scenarios {
  mine = each(draw.random_mine(seed), draw.with_target(draw.random_mine(seed), seed))
  limit = each(model.most_tries(mine), 65_537, 4_294_967_295)
  with_tool(() => {
    result = run_command("--cycles 10", input: mine.survey())
    expect result.exit_code == 0
    expect run_command("--cycles 10", input: "{mine.survey()}tries {limit}") == result
  })
}

// This keeps the generated tests from passing just because the limit never binds, or never holds.
test "of the mines that get a limit, many are cut to it, many are refused, and many get more tries" {
  var cut = 0, refusals = 0, raised = 0
  for seed in 0..200 {
    unlimited = draw.with_target(draw.random_mine(u64(seed)), u64(seed))
    before = planner.choose_routes(survey.parse(unlimited.survey())).routes
    for mine in [
      draw.with_limit(unlimited, u64(seed)),
      draw.with_workable_limit(unlimited, u64(seed)),
    ] {
      network = survey.parse(mine.survey())
      tree = planner.choose_routes(network) catch :limit_too_low(_, _) {
        refusals += 1
        continue
      }

      changes = List.filled_by(before.size, id => Int(tree.routes[id].tries) - before[id].tries)
      cut += Int(changes.any(change => change < 0))
      raised += Int(changes.any(change => change > 0))
    }
  }

  expect cut >= 40 and refusals >= 40 and raised >= 40
}

// Plans and their simulations, mostly for random mines against the slow models.
import server/scenarios { run_command }
import ../main { with_tool }
import ../planner
import ../simulation { Percent }
import ../survey
import ../testing/audit
import ../testing/draw
import ../testing/exhaustive
import ../testing/printed
import ../testing/traffic

test "every mine gets a plan that keeps the rules" (seed: u64) with scenarios {
  plain = each(draw.tidy_mine(seed), draw.random_mine(seed), draw.ramp_mine(seed))
  mine = each(plain, draw.with_target(plain, seed))
  with_tool(() => {
    result = run_command("--cycles 30 --loss-free", input: mine.survey())
    expect result.exit_code == 0
    audit.check_plan(mine, result.stdout, 30)
  })
}

test "a long mine with no room to spare gets a plan that keeps the rules" (seed: u64)
    with scenarios {
  mine = draw.sparse_mine(seed)
  with_tool(() => {
    audit.check_plan(mine, run_command("--cycles 100", input: mine.survey()).stdout, 100)
  })
}

// All but two of these get the shortest cycle that there is, and those two take one slot more.
test "no table for a small mine beats the printed bound" with scenarios {
  with_tool(() => {
    for seed in 0..500 {
      mine = draw.small_mine(u64(seed))
      output = run_command("--cycles 30", input: mine.survey()).stdout
      audit.check_plan(mine, output, 30)
      shortest = exhaustive.shortest_cycle(mine, output)
      length = printed.cycle_length(output)
      expect printed.bound(output) <= shortest <= length
      expect length <= shortest + Int(seed is 144 | 149)
    }
  })
}

test "the simulation agrees with the model, on any links and at any load" (
  seed: u64,
  luck: u32,
  cycles: u8,
  load: Percent,
) with scenarios {
  plain = draw.random_mine(seed)
  mine = draw.each_variant(plain, seed)
  network = survey.parse(mine.survey())
  table = planner.make_plan(network, planner.choose_routes(network)).table
  turns = table.cells.map(cell => (Int(cell.slot), Int(cell.sender)))
  trial = traffic.Run { cycles, load: each(load, 100), seed: luck }
  with_tool(() => {
    options = "--cycles {trial.cycles} --load {trial.load} --seed {trial.seed}"
    audit.check_traffic(mine, run_command(options, input: mine.survey()).stdout, trial, turns)
  })
}

test "a transmission meets the quality of its own link, whichever radio is listed first"
    with scenarios {
  radios = each("radio near sends 0\nradio far sends 1", "radio far sends 1\nradio near sends 0")
  (links, lossy) =
    each(("link p near 50%\nlink near far", "near"), ("link p near\nlink near far 50%", "far"))
  with_tool(() => {
    output = run_command("", input: "portal p\n{radios}\n{links}").stdout
    retrying = output.lines().last_items(2).filter(row => not row.ends_with(" 0"))
    expect retrying.map(row => row.cut(' ').0) == [lossy]
  })
}

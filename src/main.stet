// slotplan [OPTIONS] [SURVEY]
//
// Reads the options and the survey, prints the report, and turns each failure into an exit code.
import cli
import io
import system
import ./network { Network, loss_free }
import ./planner { Refusal }
import ./report
import ./simulation { Conditions, Cycles, Percent }
import ./survey

// Plans time slots and channels for a mine's radio relays, and runs packets through the plan.
data Options {
  survey: cli.File?,     // the radios and who hears whom (default: standard input)
  cycles: Cycles = 100,  // simulate readings for N cycles
  load: Percent = 100,   // simulate only this percentage of the planned readings
  loss_free: Bool,       // simulate links that lose nothing, whatever the survey says
  seed: u64 = 1,         // choose other random losses and readings
}

Options is cli.Cli { survey as "SURVEY" }

const refused: u8 = 1
const bad_input: u8 = 2
const output_lost: u8 = 3

type Failure { exit_code: u8, message: Text }

fn read_survey(file: cli.File?) -> Text {
  bytes = io.reader_or_stdin(file?.path()).read_all() catch e {
    fail Failure { exit_code: bad_input, message: "{e}" }
  }

  bytes.into_text() else fail Failure { exit_code: bad_input, message: "the survey isn't UTF-8" }
}

fn refusal(network: Network, reason: Refusal) -> Failure {
  Failure { exit_code: refused, message: report.refusal(network, reason) }
}

fn run(options: Options) {
  text = read_survey(options.survey)
  network = survey.parse(text) catch mistake {
    place = if mistake.line is some(number) { "line {number}: " } else { "" }
    fail Failure { exit_code: bad_input, message: "{place}{mistake.message}" }
  }

  tree = planner.choose_routes(network) catch reason { fail refusal(network, reason) }
  plan = planner.make_plan(network, tree) catch fault {
    match fault {
      Refusal(reason) => fail refusal(network, reason)
      else => panic("the scheduler made a bad plan: {fault}")
    }
  }

  conditions = Conditions {
    cycles: options.cycles,
    load: options.load,
    qualities: tree.routes.map(route => if options.loss_free {
      loss_free
    } else {
      route.uplink.quality
    }),
    seed: options.seed,
  }

  tallies = simulation.run(plan, conditions)
  print(write => {
    write("{report.summary(plan, tree)}\n")
    report.write_table(plan, write)
    write("\n{report.radios(plan, tree)}")
    write("\n{report.traffic(plan.network, conditions, tallies)}")
  })
}

// All of standard output goes through here, so that losing any of it has the same exit code.
fn print(fill: fn(fn([u8]) fails io.Error) fails io.Error) {
  io.with_stdout(fill) catch e {
    fail Failure { exit_code: output_lost, message: "the output is incomplete: {e}" }
  }
}

fn Failure.report(self) -> u8 {
  io.report(@exit_code, "slotplan: {system.unquoted_line(@message)}")
}

fn main() -> u8 {
  options = cli.read<Options>("slotplan", prints_help: false) catch e {
    if e.reason is not :help { return cli.report(e) }
    print(write => for line in e.help { write("{line}\n") }) catch failure {
      return failure.report()
    }

    return 0
  }

  run(options) catch failure { return failure.report() }
  0
}

// An accepted plan. The only way to get one is to pass both checks, and nothing else is printed.
import ./conflicts { hears, share_a_slot }
import ./flow
import ./forecast { Forecast }
import ./network { Network }
import ./timetable { Timetable }

pub type Plan {
  pub readonly network: Network,
  pub readonly table: Timetable,
  pub readonly forecasts: List<Forecast>,
}
  claim conflicts.is_conflict_free(@network, @table)
  claim flow.is_sound(@network.radios, @table, @forecasts)

pub fn Plan.accept(
  take network: Network,
  take table: Timetable,
  take forecasts: List<Forecast>,
) -> Plan {
  conflicts.check(network, table)
  flow.check(network.radios, table, forecasts)
  Plan { network, table, forecasts }
}

// The harm that a plan must never do, from a listener's side: in a slot in which a radio receives,
// it does nothing else, and the only sender that it hears on its channel is the one it's listening
// to.
pub proof fn every_packet_is_heard_clearly(plan: Plan, wanted: Int, other: Int) {
  require 0 <= wanted < plan.table.cells.size, 0 <= other < plan.table.cells.size

  spec mine = plan.table.cells[wanted]
  spec theirs = plan.table.cells[other]
  claim if share_a_slot(theirs, mine) { theirs.sender != mine.receiver }
  claim if other != wanted and share_a_slot(theirs, mine) {
    theirs.receiver != mine.receiver
      and theirs.sender != mine.sender
      and not (theirs.channel == mine.channel and hears(plan.network, mine.receiver, theirs.sender))
  }
}

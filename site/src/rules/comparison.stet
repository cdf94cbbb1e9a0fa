// Compares what's running after an outage with what was running before it.
import ./outage { Outage, Time }
import ./plant { Id }
import ./run { Run }

pub table Verdict | label: Str        | is_difference: Bool {
  missing         | "Missing"         | true
  unexpected      | "Shouldn't be on" | true
  back            | "Running again"   | false
  left_off        | "Left off"        | false
}

table verdict(was_on: Bool, is_on: Bool) -> Verdict {
  true  | true  => :back
  true  | false => :missing
  false | true  => :unexpected
  false | false => :left_off
}

// Returns a verdict for each unit, given the machines that the technician has seen running.
pub fn verdicts(outage: Outage, seen_on: [Id]) -> List<Verdict> {
  claim result.size == outage.units.size
  claim every at, unit in outage.units {
    result[at].is_difference == (unit.machine.is_on != seen_on.has(unit.machine.id))
  }

  outage.units.map(unit => verdict(unit.was_on(), seen_on.has(unit.machine.id)))
}

// Returns the time to show for each unit's coming back. The run hears of a tick only once Compare
// is left, so it still has the time for a machine that's ticked again.
pub fn came_back(run: Run, seen_on: [Id]) -> List<Time?> {
  require run.comebacks.size == run.outage.units.size
  claim result.size == run.outage.units.size

  // No machine is said both to be off and to have come back, and no other loses its time.
  claim every at, verdict in verdicts(run.outage, seen_on) {
    result[at] == if verdict is :missing | :left_off { none } else { run.came_back()[at] }
  }

  (times, units) = (run.came_back(), run.outage.units)
  List.filled_by(units.size, at => if seen_on.has(units[at].machine.id) { times[at] } else { none })
}

// Plays the part of a technician who follows the guide, and whose machines all keep to their times.
import ./outage { Time, has_same_marks, is_same_outage }
import ./restart
import ./run { Run }

// Takes a rehearsal on by a few seconds. Its clock stands still while there's nothing to wait for.
pub fn advance(edit run: Run, seconds: Int) {
  require run.comebacks.size == run.outage.units.size

  // A real outage is never played for the technician.
  claim if (old run).rehearsal_time is none { identical(run, old run) }
  claim is_same_outage(old run.outage, run.outage) and has_same_marks(old run.outage, run.outage)
  claim run.comebacks.size == run.outage.units.size

  now = run.rehearsal_time else return
  if run.seen_on is not none { return }
  begin_next(edit run, now)
  later = (restart.next_due(run.outage) else return).clamp(now, now + seconds)
  run.rehearsal_time = later
  for (move, at) in restart.due_reports(run.outage, later) { _ = run.apply(:move(move, at), later) }

  begin_next(edit run, later)
}

fn begin_next(edit run: Run, now: Time) {
  if run.outage.phase == :restart {
    for at in restart.plan(run.outage, now).ready { _ = run.apply(:move(:start, at), now) }
  } else if run.free_places() > 0 and not run.outage.stoppable().is_empty() {
    _ = run.apply(:stop_all(run.offered(run.shutdown_plan(now))), now)
  }
}

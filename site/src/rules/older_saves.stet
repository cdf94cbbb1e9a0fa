// Fills in what an outage lacks if an earlier version saved it. Today's page needs none of this for
// its own, which have comebacks from the roll call on, and a respite once the power is back.
import ./charge { Respite }
import ./comeback { Comeback }
import ./outage { Outage, Time, Unit }
import ./run { Run }

pub fn repair_on_reading(edit run: Run) {
  claim run.comebacks.size == run.outage.units.size
  claim if (old run).comebacks.size == run.outage.units.size and not lacks_respite(old run) {
    identical(run, old run)
  }

  // This comes first, since only a respite that was really saved can vouch for the times.
  if run.comebacks.size != run.outage.units.size { run.comebacks = guess_comebacks(run) }
  if not lacks_respite(run) { return }
  if run.outage.units.filter(was_restarted).map(it => it.since).min() is some(first_start) {
    run.respite = Respite { ..guess_respite(run, first_start), has_started: true }
  }
}

// If nothing had been restarted, only the next event shows that the power was back.
pub fn repair_before_event(edit run: Run, now: Time) {
  claim if not lacks_respite(old run) { identical(run, old run) }

  if lacks_respite(run) { run.respite = guess_respite(run, now) }
}

fn lacks_respite(run: Run) -> Bool { run.outage.phase == :restart and run.respite is none }

fn was_restarted(unit: Unit) -> Bool { unit.went_dark is not none and unit.state != :off }

// The power came back after the last machine went dark, and by `latest`. A machine that never went
// off is counted for the longest that it could have drawn.
fn guess_respite(run: Run, latest: Time) -> Respite {
  outage = run.outage
  reports = outage.units.filter(it => it.was_on()).map(it => it.went_dark else it.since)
  earliest = max(reports.max() else latest, run.cut?.at else 0)
  dark_times = outage.units.map(it => if it.was_on() { it.went_dark else latest } else { 0 })
  energies = Map.of(outage.batteries, battery => {
    drain = charge.drain(battery, outage, run.cut, dark_times, latest)
    (battery.id, max(0, drain.energy_at(latest)))
  })

  Respite { began: min(earliest, latest), energies }
}

// A machine's `since` is when it came back only if the restart has been plain, with nothing going
// dark after the power first came back, and nothing counted as up from before what it needs.
fn guess_comebacks(run: Run) -> List<Comeback> {
  outage = run.outage
  is_plain = outage.running_at_cut is none
    and run.respite?.began is some(began)
    and outage.units.all(it => (it.went_dark else began) <= began)
    and not outage.units.any(it => is_ahead_of_needs(it, outage))
  outage.units.map(it => guess_comeback(it, is_plain))
}

fn is_ahead_of_needs(unit: Unit, outage: Outage) -> Bool {
  unit.is_up() and outage.units.any(it => it.since > unit.since and unit.needs(it))
}

fn guess_comeback(unit: Unit, is_plain: Bool) -> Comeback {
  if unit.state is :off | :failed | :starting { return :awaited }
  if unit.went_dark is none or not is_plain { return :untimed }
  Comeback.awaited.after(unit, unit.since)
}

// When each machine came back, which is when it was first counted as up after it last went dark.
import ./charge { Respite }
import ./outage { Outage, State, Time, Unit }

// A machine is `untimed` if it has never gone dark, or an earlier version didn't keep its time.
pub type Comeback = awaited | at(Time) | untimed

pub fn Comeback.after(self, state: State, now: Time) -> Comeback {
  match state {
    :off | :failed => :awaited
    :on if self == :awaited => :at(now)
    else => self
  }
}

// For an outage that has only just begun, or was saved before the page kept these times. Its
// machines' `since` is the same thing only if the restart has been plain, with nothing going dark
// after the power first came back, and nothing counted as up from before what it needs.
pub fn guess(outage: Outage, respite: read Respite?) -> List<Comeback> {
  is_plain = outage.running_at_cut is none
    and respite?.began is some(began)
    and outage.units.all(it => (it.went_dark else began) <= began)
    and not outage.units.any(it => is_ahead_of_needs(it, outage))
  outage.units.map(it => guess_one(it, is_plain))
}

fn is_ahead_of_needs(unit: Unit, outage: Outage) -> Bool {
  unit.state == :on and outage.units.any(it => it.since > unit.since and unit.needs(it))
}

fn guess_one(unit: Unit, is_plain: Bool) -> Comeback {
  if unit.state is :off | :failed | :starting { return :awaited }
  if unit.went_dark is none or not is_plain { return :untimed }
  Comeback.awaited.after(unit.state, unit.since)
}

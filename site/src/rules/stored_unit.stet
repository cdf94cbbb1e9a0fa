// A Unit as the browser holds it. This layout has only ever been added to, so a page of another
// version, in a tab left open or kept for use offline, can still read an outage.
import json { Json }
import ./outage { Outage, State, Stray, Time, Unit }
import ./plant { Id, Machine }

pub data StoredUnit {
  machine: Machine,
  circuit: Id,
  state: StoredState,
  since: Time,
  went_dark: Time? = none,
  before_stop: BeforeStop? = none,
  lost_power: Bool = false,
  is_orphan: Bool = false,
}

pub StoredUnit is Json

// Here `on` is only for a machine that's up, and `stray` for any other that's on.
pub type StoredState = on | stopping | off | starting | failed | stray

pub data BeforeStop { was_stray: Bool, since: Time }

// This fails to prove if a Unit gains a field that isn't stored.
pub proof fn reads_back(outage: Outage) {
  claim every unit in outage.units { StoredUnit(unit).unit() == unit }
}

pub fn StoredUnit.new(unit: Unit) -> StoredUnit {
  was_stray = unit.state == :stopping and unit.is_stray()
  StoredUnit {
    machine: unit.machine,
    circuit: unit.circuit,
    state: stored_state(unit.state, unit.is_stray()),
    since: unit.since,
    went_dark: unit.went_dark,
    before_stop: unit.since_before_stop.map(since => BeforeStop { was_stray, since }),
    lost_power: unit.lost_power,
    is_orphan: unit.stray == :orphaned,
  }
}

pub fn StoredUnit.unit(take self) -> Unit {
  Unit {
    state: @state.state(),
    stray: stray_in(@state, @is_orphan, @before_stop?.was_stray == true),
    machine: @machine,
    circuit: @circuit,
    since: @since,
    went_dark: @went_dark,
    since_before_stop: @before_stop?.since,
    lost_power: @lost_power,
  }
}

table stored_state(state: State, is_stray: Bool) -> StoredState {
  :on       | true  => :stray
  :on       | false => :on
  :stopping | _     => :stopping
  :off      | _     => :off
  :starting | _     => :starting
  :failed   | _     => :failed
}

table StoredState.state(self) -> State {
  :on or :stray => :on
  :stopping     => :stopping
  :off          => :off
  :starting     => :starting
  :failed       => :failed
}

// An earlier version left both flags set after they had ceased to apply.
table stray_in(state: StoredState, is_orphan: Bool, was_stray: Bool) -> Stray? {
  :stray or :stopping or :starting | true  | _    => :orphaned
  :stray                           | false | _    => :found
  :stopping                        | false | true => :found
  _                                | _     | _    => none
}

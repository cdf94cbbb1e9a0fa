// Estimates what's left in each battery. A battery is full until the power is first cut, and then
// gives each machine its watts until that machine goes dark. It's never recharged.
import json { Json }
import ./outage { Draw, Outage, Time, Unit, is_aftermath }
import ./plant { Battery, Id, Percent }

// What a battery's own display said, which is better than any estimate.
pub data Reading { percent: Percent, at: Time }

pub data Cut { at: Time, readings: Map<Id, Reading> = Map() }
pub Cut is Json

// The power last came back at `began`, when the batteries had these `energies`. `surges` has each
// battery's starts since then that are over, since a cut may turn out to have come before them.
// `has_started` is whether the technician has started anything since then.
pub data Respite {
  began: Time,
  energies: Map<Id, Int>,
  surges: Map<Id, List<Load>> = Map(),
  has_started: Bool = false,
}

pub data Load { watts: Draw, from: Time? = none, until: Time }

// A battery that held `energy` watt-seconds at the time `from`, and the loads that have drained it.
// It had `at_cut` when the power went.
pub data Drain { from: Time, energy: Int, loads: List<Load>, at_cut: Int }

// `dark_times` says when each unit went dark, or will. Until the power is cut, this assumes the
// worst, which is that it's cut now.
pub fn drain(
  battery: Battery,
  outage: Outage,
  cut: Cut?,
  dark_times: [Time],
  now: Time,
  respite: read Respite? = none,
) -> Drain {
  loads = loads_on(battery.id, outage, respite, dark_times, now)
  at_cut = held(battery, respite)
  if cut?.readings.get(battery.id) is some(reading) {
    return Drain {
      from: reading.at,
      energy: battery.capacity() * reading.percent / 100,
      loads,
      at_cut,
    }
  }

  Drain { from: cut?.at else now, energy: at_cut, loads, at_cut }
}

// What a battery holds for as long as the power is on.
pub fn held(battery: Battery, respite: read Respite?) -> Int {
  respite?.energies.get(battery.id) else battery.capacity()
}

fn loads_on(
  battery: Id,
  outage: Outage,
  respite: read Respite?,
  dark_times: [Time],
  now: Time,
) -> List<Load> {
  var loads: List<Load> = respite?.surges.get(battery) else []
  for at, unit in outage.units {
    if unit.machine.battery != battery { continue }
    if unit.is_running() or unit.dark_since() is not none {
      loads.push(Load { watts: unit.machine.watts, until: dark_times[at] })
    }

    if unit.state == :starting { loads.push(surge(unit, max(unit.due(), now))) }
  }

  loads
}

pub proof fn others_keep_their_loads(
  dead: Id,
  before: Outage,
  after: Outage,
  respite: Respite?,
  now: Time,
) {
  require after.units.size == before.units.size
  require every at, unit in before.units { is_aftermath(unit, after.units[at], dead, now) }
  claim every battery in before.batteries {
    if battery.id != dead
        and loads_on(battery.id, before, respite, before.dark_times(now), now) returns was
        and loads_on(battery.id, after, respite, after.dark_times(now), now) returns loads {
      loads == was
    }
  }
}

// What a machine that's starting draws on top of its running watts.
fn surge(unit: Unit, until: Time) -> Load {
  Load { watts: unit.machine.start_watts - unit.machine.watts, from: unit.since, until }
}

pub fn Respite.end_surge(edit self, unit: Unit, now: Time) {
  @surges.get_or_insert(unit.machine.battery, []).push(surge(unit, now))
}

// This goes below zero by as much as the battery falls short.
pub fn Drain.energy_at(self, time: Time) -> Int {
  claim result <= @energy

  @energy - @loads.sum(load => load.used(@from, time))
}

// The times up to `end` between which the charge falls in a straight line.
pub fn Drain.turning_points(self, end: Time) -> List<Time> {
  changes = (@loads.map(it => it.until) + @loads.filter_map(it => it.from))
      .filter(it => @from < it < end)
      .sorted()
    + [end]
  var times: List<Time> = [@from], previous = @from
  for time in changes {
    (before, after) = (@energy_at(previous), @energy_at(time))
    if after < 0 < before {
      times.push(previous + (time - previous) * before / (before - after))
    }

    times.push(time)
    previous = time
  }

  times
}

pub fn Load.used(self, from: Time, to: Time) -> Int {
  claim result >= 0

  @watts * max(0, min(to, @until) - max(from, @from else from))
}

// The watts that are still attached to a battery.
pub fn load(battery: Id, outage: Outage) -> Int {
  outage.units.sum(unit => if unit.machine.battery == battery { unit.draw() } else { 0 })
}

pub fn seconds_left(energy: Int, watts: Int) -> Int? {
  claim (result is none) == (watts <= 0)

  // It never promises a second that the energy can't cover, and holds none back.
  claim if result is some(seconds) { seconds * watts <= max(energy, 0) < (seconds + 1) * watts }

  if watts <= 0 { return none }
  max(energy, 0) / watts
}

// Estimates what's left in each battery. A battery is full until the power is cut, and then gives
// each machine its watts until that machine goes dark.
import json { Json }
import ./outage { Outage, Time }
import ./plant { Battery, Id, Percent, Watts }

// What a battery's own display said, which is better than any estimate.
pub data Reading { percent: Percent, at: Time }

pub data Cut { at: Time, readings: Map<Id, Reading> = Map() }
pub Cut is Json

pub data Load { watts: Watts, until: Time }

// A battery that held `energy` watt-seconds at the time `from`, and the loads that have drained it.
pub data Drain { from: Time, energy: Int, loads: List<Load> }

// `dark_times` says when each unit went dark, or will. Until the power is cut, this assumes the
// worst, which is that it's cut now.
pub fn drain(battery: Battery, outage: Outage, cut: Cut?, dark_times: [Time], now: Time) -> Drain {
  known = last_known(battery.id, cut, now)
  var loads = List<Load>()
  for at, unit in outage.units {
    if unit.was_on() and unit.machine.battery == battery.id {
      loads.push(Load { watts: unit.machine.watts, until: dark_times[at] })
    }
  }

  Drain { from: known.at, energy: battery.capacity() * known.percent / 100, loads }
}

fn last_known(battery: Id, cut: Cut?, now: Time) -> Reading {
  actual = cut else return Reading { percent: 100, at: now }
  actual.readings.get(battery) else Reading { percent: 100, at: actual.at }
}

// This goes below zero by as much as the battery falls short.
pub fn Drain.energy_at(self, time: Time) -> Int {
  claim result <= @energy

  @energy - @loads.sum(load => load.used(@from, time))
}

// The times up to `end` between which the charge falls in a straight line.
pub fn Drain.turning_points(self, end: Time) -> List<Time> {
  changes = @loads.map(it => it.until).filter(it => @from < it < end).sorted() + [end]
  var times: List<Time> = [@from], previous = @from
  for time in changes {
    (before, after) = (@energy_at(previous), @energy_at(time))
    if after < 0 < before {
      times.push(previous + (time - previous) * before / (before - after))
    }

    times.push(time)
    previous = time
  }

  times
}

pub fn Load.used(self, from: Time, to: Time) -> Int {
  claim result >= 0

  @watts * max(0, min(to, @until) - from)
}

// The watts that are still attached to a battery.
pub fn load(battery: Id, outage: Outage) -> Int {
  outage.units.sum(unit => if unit.machine.battery == battery { unit.draw() } else { 0 })
}

pub fn seconds_left(energy: Int, watts: Int) -> Int? {
  claim (result is none) == (watts <= 0)

  // It never promises a second that the energy can't cover, and holds none back.
  claim if result is some(seconds) { seconds * watts <= max(energy, 0) < (seconds + 1) * watts }

  if watts <= 0 { return none }
  max(energy, 0) / watts
}

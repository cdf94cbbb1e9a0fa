// A slow, plain planner to compare the real one with. It works each order out in full, and shares
// no code with shutdown.stet, timetable.stet or charge.stet.
import ./outage { Outage, Time, Unit }
import ./plant { Battery, Id }
import ./run { Run }

pub data PlainPlanner { run: Run, now: Time }

// A first choice gives way to the one for one machine at a time, if fewer batteries then run out.
// Of that one's batteries, only those that help are kept.
pub fn PlainPlanner.urgent(self) -> List<Id> {
  chosen = @placed()
  if @run.at_once == 1 or not @run.urgent.is_empty() { return chosen }
  var alone = copy self
  alone.run.at_once = 1
  var kept = alone.placed()
  if @risk(kept).0 >= @risk(chosen).0 { return chosen }
  for id in kept.reversed() {
    if @risk(kept.filter(it => it != id)) <= @risk(kept) { kept.retain(it => it != id) }
  }

  kept
}

// Takes each weak battery once, the shortest-lived first, and gives it the least risky place.
fn PlainPlanner.placed(self) -> List<Id> {
  var urgent = copy @run.urgent, left = copy @run.outage.batteries
  loop {
    dark_times = @dark_times(urgent)
    weak = left.filter(it => @shortfall(it, dark_times) > 0)
    weakest =
      weak.min_by(it => max(0, @energy(it, dark_times, @now)) / @watts(it)) else return urgent
    left.retain(it => it != weakest)

    // These are in order of preference.
    others = urgent.filter(it => it != weakest.id)
    var choices = List<List<Id>>()
    if urgent.has(weakest.id) { choices.push(urgent) }
    for at in reverse 0..=others.size { choices.push(others[..at] + [weakest.id] + others[at..]) }
    choices.push(urgent)
    urgent = choices.min_by(it => @risk(it)) else panic("there are choices")
  }
}

// The positions of the machines still to be stopped, in the order that they're to go. At each step,
// that's the first in the queue of those that could go soonest.
pub fn PlainPlanner.order(self, urgent: [Id]) -> List<Size> {
  var left = @queue(urgent), order = List<Size>(), time = @free_at()
  while left.min_by(at => max(time, @ready_at(at))) is some(found) {
    at = copy found
    time = max(time, @ready_at(at)) + 60 * @run.outage.units[at].machine.stop_minutes
    order.push(at)
    left.retain(it => it != at)
  }

  order
}

// With several at once, each machine that's still to be stopped and when it begins. Whenever
// there's a free place, the first in the queue that may be stopped goes next. Nothing is reported
// off or up until the places that are free now have been filled.
pub fn PlainPlanner.timetable(self, urgent: [Id]) -> List<(Size, Time)> {
  var outage = copy @run.outage, begun = List<(Size, Time)>(), time = @now
  queue = @queue(urgent)
  loop {
    for at in queue {
      is_free = outage.units.count(it => it.state == :stopping) < @run.at_once
      if is_free and outage.make(:stop, at, time) { begun.push((at, time)) }
    }

    changing = outage.positions_where(it => it.is_changing())
    time = max(time, changing.map(at => outage.units[at].due()).min() else return begun)
    for at in changing.filter(at => outage.units[at].due() <= time) {
      expect outage.make(:confirm_off, at, time) or outage.make(:confirm_on, at, time)
    }
  }
}

// When neither this machine nor any that relies on it should be starting any more.
fn PlainPlanner.ready_at(self, at: Size) -> Time {
  units = @run.outage.units
  if not units.any(it => it.state == :starting) { return @now }
  starting = with_users(@run.outage, at).filter(it => units[it].state == :starting)
  starting.map(it => @ends(units[it], units[it].machine.start_minutes)).max() else @now
}

fn PlainPlanner.free_at(self) -> Time {
  stopping = @run.outage.units.filter(it => it.state == :stopping)
  stopping.map(it => @ends(it, it.machine.stop_minutes)).max() else @now
}

fn PlainPlanner.ends(self, unit: Unit, minutes: Int) -> Time {
  max(@now, unit.since + 60 * minutes)
}

fn is_waiting(unit: Unit) -> Bool { unit.is_running() and unit.state != :stopping }

fn PlainPlanner.queue(self, urgent: [Id]) -> List<Size> {
  machines = @run.outage.plant().machines
  waiting = @run.outage.positions_where(is_waiting)
  minutes = List.filled_by(
    machines.size,
    at => with_users(@run.outage, at).sum(it => Int(machines[it].stop_minutes)),
  )
  by_rate = waiting.sorted_by(at => -(100_000_000_000 * machines[at].watts / minutes[at]))
  by_kind = waiting.sorted_by(at => Int(machines[at].kind))
  var order = List<Size>()
  for id in urgent {
    @add_each(edit order, by_rate.filter(it => machines[it].battery == id))
  }

  for at in by_kind { @add(edit order, at) }

  order
}

// The machine at `at`, and all that the shutdown was planned for and rely on it, however
// indirectly.
pub fn with_users(outage: Outage, at: Size) -> List<Size> {
  var found: List<Size> = [at]
  for _ in outage.units {
    users = outage.positions_where(
      it => outage.is_planned_for(it) and found.any(used => it.needs(outage.units[used]))
    )
    found += users.filter(it => not found.has(it))
  }

  found
}

// Adds one battery's machines in turn, each after those of them that have to go before it.
fn PlainPlanner.add_each(self, edit order: List<Size>, own: [Size]) {
  for at in own {
    if order.has(at) { continue }
    before = with_users(@run.outage, at)
    @add_each(edit order, own.filter(it => it != at and before.has(it)))
    @add(edit order, at)
  }
}

fn PlainPlanner.add(self, edit order: List<Size>, at: Size) {
  if order.has(at) { return }
  for other, user in @run.outage.units {
    if is_waiting(user) and user.needs(@run.outage.units[at]) { @add(edit order, other) }
  }

  order.push(at)
}

// One at a time, orders are weighed as if a wait for a start delayed no other machine.
fn PlainPlanner.dark_times(self, urgent: [Id]) -> List<Time?> {
  units = @run.outage.units
  var times = units.map(it => it.went_dark), time = @free_at()
  for at, unit in units {
    if unit.state == :failed { times[at] = unit.since }
    if unit.state == :stopping { times[at] = @ends(unit, unit.machine.stop_minutes) }
  }

  if @run.at_once > 1 {
    for (at, begins) in @timetable(urgent) {
      times[at] = begins + 60 * units[at].machine.stop_minutes
    }

    return times
  }

  for at in @queue(urgent) {
    seconds = 60 * units[at].machine.stop_minutes
    time += seconds
    times[at] = max(time, @ready_at(at) + seconds)
  }

  times
}

fn PlainPlanner.risk(self, urgent: [Id]) -> (Int, Int) {
  dark_times = @dark_times(urgent)
  loaded = @run.outage.batteries.filter(it => @watts(it) > 0)
  emptied = loaded.count(it => @energy(it, dark_times, Int.max_value()) <= 0)
  (emptied, loaded.sum(it => @shortfall(it, dark_times)))
}

// How far under a quarter full the battery ends, in thousandths.
fn PlainPlanner.shortfall(self, battery: Battery, dark_times: [Time?]) -> Int {
  if @watts(battery) == 0 { return 0 }
  max(0, 250 - @energy(battery, dark_times, Int.max_value()) * 1000 / max(1, battery.capacity()))
}

fn PlainPlanner.energy(self, battery: Battery, dark_times: [Time?], time: Time) -> Int {
  var energy = @run.respite?.energies[battery.id] else battery.capacity()
  var from = @run.cut?.at else @now
  if @run.cut is some(cut) and cut.readings.get(battery.id) is some(reading) {
    (energy, from) = (battery.capacity() * reading.percent / 100, reading.at)
  }

  for at, unit in @run.outage.units {
    if unit.machine.battery != battery.id { continue }
    energy -= unit.machine.watts * max(0, min(time, dark_times[at] else continue) - from)
    if unit.state == :starting {
      seconds = min(time, @ends(unit, unit.machine.start_minutes)) - max(from, unit.since)
      energy -= (unit.machine.start_watts - unit.machine.watts) * max(0, seconds)
    }
  }

  for surge in @run.respite?.surges.get(battery.id) else [] {
    energy -= surge.watts * max(0, surge.until - max(from, surge.from else from))
  }

  energy
}

fn PlainPlanner.watts(self, battery: Battery) -> Int {
  var watts = 0
  for unit in @run.outage.units {
    if unit.is_running() and unit.machine.battery == battery.id {
      watts += if unit.state == :starting { unit.machine.start_watts } else { unit.machine.watts }
    }
  }

  watts
}

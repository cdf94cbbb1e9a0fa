// A slow, plain planner to compare the real one with. It works each order out in full, and shares
// no code with shutdown.stet or charge.stet.
import ./outage { Outage, Time }
import ./plant { Battery, Id }
import ./run { Run }

pub data PlainPlanner { run: Run, now: Time }

// Takes each weak battery once, the shortest-lived first, and gives it the least risky place.
pub fn PlainPlanner.urgent(self) -> List<Id> {
  var urgent = copy @run.urgent, left = copy @run.outage.batteries
  loop {
    dark_times = @dark_times(urgent)
    weak = left.filter(it => @shortfall(it, dark_times) > 0)
    weakest =
      weak.min_by(it => max(0, @energy(it, dark_times, @now)) / @watts(it)) else return urgent
    left.retain(it => it != weakest)

    // These are in order of preference.
    others = urgent.filter(it => it != weakest.id)
    var choices = List<List<Id>>()
    if urgent.has(weakest.id) { choices.push(urgent) }
    for at in reverse 0..=others.size { choices.push(others[..at] + [weakest.id] + others[at..]) }
    choices.push(urgent)
    urgent = choices.min_by(it => @risk(it)) else panic("there are choices")
  }
}

// The positions of the machines that are on, in the order that they're to be shut down.
pub fn PlainPlanner.order(self, urgent: [Id]) -> List<Size> {
  machines = @run.outage.plant().machines
  waiting = @run.outage.positions_where(it => it.state == :on)
  minutes = List.filled_by(
    machines.size,
    at => with_users(@run.outage, at).sum(it => Int(machines[it].stop_minutes)),
  )
  by_rate = waiting.sorted_by(at => -(100_000_000_000 * machines[at].watts / minutes[at]))
  by_kind = waiting.sorted_by(at => Int(machines[at].kind))
  var order = List<Size>()
  for id in urgent {
    @add_each(edit order, by_rate.filter(it => machines[it].battery == id))
  }

  for at in by_kind { @add(edit order, at) }

  order
}

// The machine at `at`, and all that are on and rely on it, however indirectly.
pub fn with_users(outage: Outage, at: Size) -> List<Size> {
  var found: List<Size> = [at]
  for _ in outage.units {
    users =
      outage.positions_where(it => it.was_on() and found.any(used => it.needs(outage.units[used])))
    found += users.filter(it => not found.has(it))
  }

  found
}

// Adds one battery's machines in turn, each after those of them that have to go before it.
fn PlainPlanner.add_each(self, edit order: List<Size>, own: [Size]) {
  for at in own {
    if order.has(at) { continue }
    before = with_users(@run.outage, at)
    @add_each(edit order, own.filter(it => it != at and before.has(it)))
    @add(edit order, at)
  }
}

fn PlainPlanner.add(self, edit order: List<Size>, at: Size) {
  if order.has(at) { return }
  for other, user in @run.outage.units {
    if user.state == :on and user.needs(@run.outage.units[at]) { @add(edit order, other) }
  }

  order.push(at)
}

fn PlainPlanner.dark_times(self, urgent: [Id]) -> List<Time> {
  units = @run.outage.units
  var times = units.map(it => it.went_dark else @now), time = @now
  for at, unit in units {
    if unit.state == :stopping {
      times[at] = max(@now, unit.since + 60 * unit.machine.stop_minutes)
      time = max(time, times[at])
    }
  }

  for at in @order(urgent) {
    time += 60 * units[at].machine.stop_minutes
    times[at] = time
  }

  times
}

fn PlainPlanner.risk(self, urgent: [Id]) -> (Int, Int) {
  dark_times = @dark_times(urgent)
  loaded = @run.outage.batteries.filter(it => @watts(it) > 0)
  emptied = loaded.count(it => @energy(it, dark_times, Int.max_value()) <= 0)
  (emptied, loaded.sum(it => @shortfall(it, dark_times)))
}

// How far under a quarter full the battery ends, in thousandths.
fn PlainPlanner.shortfall(self, battery: Battery, dark_times: [Time]) -> Int {
  if @watts(battery) == 0 { return 0 }
  max(0, 250 - @energy(battery, dark_times, Int.max_value()) * 1000 / max(1, battery.capacity()))
}

fn PlainPlanner.energy(self, battery: Battery, dark_times: [Time], time: Time) -> Int {
  var energy = battery.capacity(), from = @run.cut?.at else @now
  if @run.cut is some(cut) and cut.readings.get(battery.id) is some(reading) {
    (energy, from) = (energy * reading.percent / 100, reading.at)
  }

  for at, unit in @run.outage.units {
    if unit.was_on() and unit.machine.battery == battery.id {
      energy -= unit.machine.watts * max(0, min(time, dark_times[at]) - from)
    }
  }

  energy
}

fn PlainPlanner.watts(self, battery: Battery) -> Int {
  var watts = 0
  for unit in @run.outage.units {
    if unit.is_running() and unit.machine.battery == battery.id { watts += unit.machine.watts }
  }

  watts
}

// The two orders that are printed. Nothing refuses a wrong step on paper, so each order is first
// taken on an Outage, one machine at a time, and there's no checklist unless it allows every step.
import ./outage { Outage, circuit_behind, load_on }
import ./pacing { Stop, is_well_paced }
import ./plant { Id, Machine, Plant }

// These are positions among the plant's machines. There's no room to start those that are
// `stranded`. `stops` has the shutdown's machines again, each with its minute.
pub data Checklist {
  shutdown: List<Size>,
  stops: List<Stop>,
  restart: List<Size>,
  stranded: List<Size>,
}

pub spec fn Checklist.is_safe_for(self, plant: Plant) -> Bool {
  is_roll_call(@shutdown, plant.machines)
    and is_roll_call(@restart + @stranded, plant.machines)
    and has_users_first(@shutdown, plant.machines)
    and has_needs_first(@restart, plant.machines)
    and is_within_limits(@restart, plant)
    and is_well_paced(@stops, plant.at_once)
    and @stops.size == @shutdown.size
    and every step, at in @shutdown { @stops[step].machine == plant.machines[at] }
}

// Exactly the machines that are on, once each.
spec fn is_roll_call(order: [Size], machines: [Machine]) -> Bool {
  every at in order { at < machines.size } and every at, machine in machines {
    order.count(it => it == at) == if machine.is_on { 1 } else { 0 }
  }
}

spec fn has_users_first(order: [Size], machines: [Machine]) -> Bool {
  every step, at in order {
    at < machines.size and every other, user in machines {
      if user.is_on and user.needs(machines[at].id) { order[..step].has(other) }
    }
  }
}

spec fn has_needs_first(order: [Size], machines: [Machine]) -> Bool {
  every step, at in order {
    at < machines.size and every other, used in machines {
      if machines[at].needs(used.id) { order[..step].has(other) }
    }
  }
}

// Each surge fits beside the machines that are already back on its circuit.
spec fn is_within_limits(order: [Size], plant: Plant) -> Bool {
  every step, at in order {
    at < plant.machines.size and every circuit in plant.circuits {
      if circuit_behind(plant.machines[at], plant.batteries) == circuit.id {
        watts_on(circuit.id, order[..step], plant) + plant.machines[at].start_watts <= circuit.limit
      }
    }
  }
}

spec fn watts_on(circuit: Id, running: [Size], plant: Plant) -> Int {
  running.sum(at => watts_of(at, circuit, plant))
}

spec fn watts_of(at: Size, circuit: Id, plant: Plant) -> Int {
  machine = plant.machines.get(at) else return 0
  if circuit_behind(machine, plant.batteries) == circuit { machine.watts } else { 0 }
}

spec fn is_outage_of(outage: Outage, plant: Plant) -> Bool {
  outage.circuits == plant.circuits
    and outage.batteries == plant.batteries
    and outage.units.size == plant.machines.size
    and every at, unit in outage.units { unit.machine == plant.machines[at] }
}

// `minutes` says when each of the shutdown's steps begins. Returns none if a step breaks a rule, or
// the shutdown leaves something on or is badly paced.
pub fn checked(plant: Plant, shutdown: [Size], minutes: [Int], restart: [Size]) -> Checklist? {
  require minutes.size == shutdown.size
  claim if result is some(list) { list.is_safe_for(plant) }
  claim if result is some(list) { list.shutdown == shutdown and list.restart == restart }

  stranded = try left_down(plant, try after_shutdown(plant, shutdown), restart)
  stops = List.filled_by(shutdown.size, step => Stop {
    machine: plant.machines[shutdown[step]],
    begins: minutes[step],
  })

  if not pacing.passes(stops, plant.at_once) { return none }
  Checklist { shutdown, stops, restart, stranded }
}

// The machines that have to be fully off before this one is stopped, however late they are.
pub fn off_first(machine: Machine, plant: Plant) -> List<Text> {
  claim every user in plant.machines {
    if user.is_on and (user.relies_on.has(machine.id) or user.switch == machine.id) {
      result.has(user.name)
    }
  }

  claim result.size == plant.machines.count(it => it.is_on and it.needs(machine.id))

  plant.machines.filter(it => it.is_on and it.needs(machine.id)).map(it => it.name)
}

// The outage once the power is back, if the machines can all be switched off in this order.
pub fn after_shutdown(plant: Plant, order: [Size]) -> Outage? {
  claim if result is some(dark) {
    is_outage_of(dark, plant) and every unit in dark.units { unit.state == :off }
  }

  claim if result is not none { is_roll_call(order, plant.machines) }
  claim if result is not none { has_users_first(order, plant.machines) }

  var outage = try Outage.begin(plant, 0)
  for step, at in order {
    invariant is_outage_of(outage, plant) and has_users_first(order[..step], plant.machines)
    invariant every unit in outage.units { not unit.is_stray() }
    invariant every other, unit in outage.units {
      order[..step].count(it => it == other)
        == if unit.was_on() and not unit.is_running() { 1 } else { 0 }
    }

    if not (outage.make(:stop, at, 0) and outage.make(:confirm_off, at, 0)) { return none }
  }

  if outage.units.any(it => it.state != :off) { return none }
  outage.begin_restart()
  outage
}

// The machines that are still to be restarted, if these can be started in this order.
fn left_down(plant: Plant, take outage: Outage, order: [Size]) -> List<Size>? {
  proved require is_outage_of(outage, plant) and every unit in outage.units { unit.state == :off }
  claim if result is some(rest) { is_roll_call(order + rest, plant.machines) }
  claim if result is not none { has_needs_first(order, plant.machines) }
  claim if result is not none { is_within_limits(order, plant) }

  for step, at in order {
    invariant is_outage_of(outage, plant)

    // The steps so far keep both rules, and the outage has just their machines on.
    invariant has_needs_first(order[..step], plant.machines)
    invariant is_within_limits(order[..step], plant)
    invariant every other, unit in outage.units {
      order[..step].count(it => it == other) == if unit.is_up() { 1 } else { 0 }
    }

    invariant every circuit in plant.circuits {
      load_on(outage.units, circuit.id) == watts_on(circuit.id, order[..step], plant)
    }

    if not (outage.make(:start, at, 0) and outage.make(:confirm_on, at, 0)) { return none }
  }

  outage.positions_where(it => it.was_on() and not it.is_up())
}

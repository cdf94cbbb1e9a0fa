// Finds what would make a plant impossible to shut down, or its guide impossible to follow.
import unicode
import ./plant { Id, Machine, Plant, max_machines }

pub type Fault =
  | too_many
  | same_id
  | blank_name
  | same_name(Text)
  | no_circuit(battery: Text)
  | no_battery(machine: Text)
  | no_machine(needed_by: Text)
  | ring(names: List<Text>)

pub type SoundPlant = Plant where find(it) is none

pub fn find(plant: Plant) -> Fault? {
  if plant.machines.size > max_machines { return :too_many }
  if Set.of(plant.ids()).size < plant.ids().size { return :same_id }
  if unclear_name(plant) is some(fault) { return fault }
  if loose_end(plant) is some(fault) { return fault }
  :ring(try ring(plant.machines))
}

fn unclear_name(plant: Plant) -> Fault? {
  names = plant.circuits.map(it => it.name)
    + plant.batteries.map(it => it.name)
    + plant.machines.map(it => it.name)
  var seen = Set<Text>()
  for name in names {
    if unicode.trim(name).is_empty() { return :blank_name }
    if seen.has(unicode.name_key(name)) { return :same_name(name) }
    seen.add(unicode.name_key(name))
  }

  none
}

fn loose_end(plant: Plant) -> Fault? {
  for battery in plant.batteries {
    if plant.circuit(battery.circuit) is none { return :no_circuit(battery.name) }
  }

  for machine in plant.machines {
    if plant.battery(machine.battery) is none { return :no_battery(machine.name) }
    if machine.needed_ids().any(id => plant.machine(id) is none) {
      return :no_machine(machine.name)
    }
  }

  none
}

// Returns the names of machines that each rely on the next, where the last relies on the first.
fn ring(machines: [Machine]) -> List<Text>? {
  tangled = without_grounded(machines)
  var path = List<Machine>(), next: read Machine = try tangled.first()
  for _ in 0..=tangled.size {
    if path.find(next) is some(start) { return path[start..].map(it => it.name) }
    path.push(next)
    next = tangled.first_where(it => next.needs(it.id)) else panic("each one needs another")
  }

  panic("a path that long has met itself")
}

// Takes away the machines that need none of the others, until each that's left needs another.
fn without_grounded(machines: [Machine]) -> List<Machine> {
  var left: List<Machine> = machines
  loop {
    decreases left.size

    ids = Set.of(left.map(it => it.id))
    count = left.size
    left.retain(machine => machine.needed_ids().any(id => ids.has(id)))
    if left.size == count { return left }
  }
}

pub fn Fault.explain(self) -> Text {
  match self {
    :too_many => "A plant can have at most {max_machines} machines."
    :same_id => "Two things have the same id."
    :blank_name => "Everything needs a name."
    :same_name(name) => "Two things would be called {name}, and could be mixed up."
    :no_circuit(battery) => "{battery} would be left without a circuit."
    :no_battery(machine) => "{machine} would be left without a battery."
    :no_machine(user) => "{user} would be left relying on a machine that isn't there."
    :ring(names) => "These would rely on each other, so none could go off first: {(names + names[..1]).join(" → ")}."
  }
}

// The changes that the technician can make to a plant.
import ./plant { AtOnce, Battery, Circuit, Id, Machine, Plant }

pub type Edit =
  | put_circuit(Circuit)
  | put_battery(Battery)
  | put_machine(Machine)
  | set_on(Id, Bool)
  | set_at_once(AtOnce)
  | schedule_cut(Moment?)
  | remove(Id)
  | replace(Plant)

pub fn Edit.is_saving_form(self) -> Bool {
  self is :put_circuit(_) | :put_battery(_) | :put_machine(_)
}

// The result may have a fault, as when something is removed while it's relied on.
pub fn apply(take plant: Plant, change: Edit) -> Plant {
  match change {
    :put_circuit(circuit) => put(edit plant.circuits, circuit, it => it.id == circuit.id)
    :put_battery(battery) => put(edit plant.batteries, battery, it => it.id == battery.id)
    :put_machine(machine) => put(edit plant.machines, machine, it => it.id == machine.id)
    :set_on(id, is_on) => for edit machine in plant.machines {
      if machine.id == id { machine.is_on = is_on }
    }
    :set_at_once(number) => plant.at_once = number
    :schedule_cut(moment) => plant.scheduled_cut = moment
    :remove(id) => {
      plant.circuits.retain(it => it.id != id)
      plant.batteries.retain(it => it.id != id)
      plant.machines.retain(it => it.id != id)
    }
    :replace(other) => plant = other
  }

  plant
}

fn put<T: Copy + Owned>(edit items: List<T>, item: T, is_same: fn(T) -> Bool) {
  if items.find_where(is_same) is some(at) { items[at] = item } else { items.push(item) }
}

pub fn unused_id(ids: [Id]) -> Id {
  used = Set.of(ids)
  var id: Id = 0
  while used.has(id) { id += 1 }
  id
}

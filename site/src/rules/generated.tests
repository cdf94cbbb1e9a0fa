// Generated plants for the tests to share.
import random { Rng }
import ./plant { Battery, Circuit, Id, Kind, Machine, Plant }

// Each seed stands for several cases, since a hard one is rare.
fn dice_for(seed: Int) -> Rng { random.stream(seed, each(0..10)) }

pub fn any_plant(seed: Int) -> Plant {
  var dice = dice_for(seed)
  draw_plant(edit dice)
}

// A sound plant of up to seven machines. Its limits are tight, so that batteries do run out and
// starts do have to wait. Its ids are few and shuffled, so that one is often another's position.
fn draw_plant(edit dice: Rng) -> Plant {
  var plant = Plant.empty(), ids: List<Id> = List.filled_by(15, n => Id(n))
  dice.shuffle(edit ids)
  for id in ids[..1 + dice.below(3)] {
    plant.circuits.push(Circuit { id, name: "Circuit {id}", limit: 700 + 50 * dice.below(20) })
  }

  for id in ids[3..4 + dice.below(5)] { plant.batteries.push(draw_battery(edit dice, id, plant)) }
  for id in ids[8..8 + max(dice.below(8), dice.below(8))] {
    plant.machines.push(draw_machine(edit dice, id, plant))
  }

  dice.shuffle(edit plant.machines)
  plant
}

fn draw_battery(edit dice: Rng, id: Id, plant: Plant) -> Battery {
  Battery {
    id,
    name: "Battery {id}",
    circuit: pick(edit dice, plant.circuits).id,
    rated_watts: 300 + 100 * dice.below(3),
    rated_minutes: 10 + 5 * dice.below(8),
    health: if dice.chance(0.4) { 100 } else { 1 + dice.below(100) },
  }
}

// It needs only machines that are in the plant already, so there's no ring.
fn draw_machine(edit dice: Rng, id: Id, plant: Plant) -> Machine {
  watts = 50 + 50 * dice.below(8)
  others = plant.machines.map(it => it.id)
  var machine = Machine {
    id,
    name: "Machine {id}",
    kind: pick(edit dice, Kind.all),
    battery: pick(edit dice, plant.batteries).id,
    watts,
    start_watts: watts + 100 * dice.below(8),
    stop_minutes: 1 + dice.below(8),
    start_minutes: 1 + dice.below(8),
    relies_on: others.filter(_ => dice.chance(0.25)),
    switch: if dice.chance(0.4) { dice.choice(others) } else { none },
  }

  is_supplied = plant.machines.all(it => it.is_on or not machine.needs(it.id))
  machine.is_on = is_supplied and dice.chance(0.9)
  machine
}

fn pick<T: Copy + Owned>(edit dice: Rng, items: [T]) -> T { items[dice.below(items.size)] }

test "the generated plants have every feature often" {
  var dice = random.new(1)
  plants = List.filled_by(200, _ => draw_plant(edit dice))
  machines = plants.flat_map(it => it.machines)
  expect Kind.all.all(kind => machines.count(it => it.kind == kind) > 20)
  expect machines.count(it => it.relies_on.size > 1) > 20
  expect machines.count(it => not it.is_on) > 20
  expect plants.count(plant => plant.batteries.any(it => it.health < 50)) > 20
  expect plants.count(plant => plant.machines.any(it => plant.machines[0].needs(it.id))) > 20
  expect plants.any(it => it.machines.is_empty())
}

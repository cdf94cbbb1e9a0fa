import ./fixtures { workshop }
import ./generated { any_plant }
import ./preview

const switch = 0
const database = 1
const app = 2
const camera = 3
const spare = 4

const good_shutdown: List<Size> = [camera, app, database, switch]

// Checks a shutdown in which each machine begins as the one before it is off.
fn in_turn(plant: Plant, shutdown: [Size], restart: [Size]) -> Checklist? {
  lengths = shutdown.map(at => Int(plant.machines.get(at)?.stop_minutes else 1))
  checked(plant, shutdown, List.filled_by(shutdown.size, step => lengths[..step].sum()), restart)
}

test "what a restart leaves out is listed as stranded" {
  expect in_turn(workshop(), good_shutdown, [switch, camera])?.stranded == some([database, app])
}

test "a shutdown is refused if it's out of order, or doesn't match the roll call" {
  expect in_turn(workshop(), [camera, database, app, switch], []) is none
  expect in_turn(workshop(), [app, database, switch, camera], []) is none
  expect in_turn(workshop(), [camera, app, database], []) is none
  expect in_turn(workshop(), good_shutdown + [each(switch, spare, 5)], []) is none
}

test "a restart is refused if it's out of order, overloads a circuit or starts too much" {
  expect in_turn(workshop(), good_shutdown, [switch, app, database]) is none
  expect in_turn(workshop(), good_shutdown, [switch, each(switch, spare, 5)]) is none

  var plant = workshop()
  plant.circuits[0].limit = 900
  expect in_turn(plant, good_shutdown, [switch, camera, database]) is not none
  plant.circuits[0].limit = 899
  expect in_turn(plant, good_shutdown, [switch, camera, database]) is none
}

test "the planners' orders always pass" (seed: Int) {
  expect preview.of(Plant { ..any_plant(seed), at_once: each(1, 2, 3, 200) })?.checklist is not none
}

test "minutes are refused if they crowd the places, hurry a machine or leave a place free" {
  plant = Plant { ..workshop(), at_once: 2 }
  expect checked(plant, good_shutdown, [0, 0, 2, 5], []) is not none
  expect checked(workshop(), good_shutdown, [0, 0, 2, 5], []) is none
  expect checked(plant, good_shutdown, [0, 0, 1, 5], []) is none
  expect checked(plant, good_shutdown, [0, 0, 2, 6], []) is none
  expect checked(plant, good_shutdown, [0, 1, 3, 6], []) is none
}

test "only the running machines that need one directly have to be off first" {
  var plant = workshop()
  plant.machines[app].switch = none
  expect off_first(plant.machines[switch], plant) == ["Database", "Camera"]
}

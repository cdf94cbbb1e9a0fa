import ./fixtures { workshop }
import ./generated { any_plant }
import ./preview

const switch = 0
const database = 1
const app = 2
const camera = 3
const spare = 4

const good_shutdown: List<Size> = [camera, app, database, switch]

test "what a restart leaves out is listed as stranded" {
  expect checked(workshop(), good_shutdown, [switch, camera])?.stranded == some([database, app])
}

test "a shutdown is refused if it's out of order, or doesn't match the roll call" {
  expect checked(workshop(), [camera, database, app, switch], []) is none
  expect checked(workshop(), [app, database, switch, camera], []) is none
  expect checked(workshop(), [camera, app, database], []) is none
  expect checked(workshop(), good_shutdown + [each(switch, spare, 5)], []) is none
}

test "a restart is refused if it's out of order, overloads a circuit or starts too much" {
  expect checked(workshop(), good_shutdown, [switch, app, database]) is none
  expect checked(workshop(), good_shutdown, [switch, each(switch, spare, 5)]) is none

  var plant = workshop()
  plant.circuits[0].limit = 900
  expect checked(plant, good_shutdown, [switch, camera, database]) is not none
  plant.circuits[0].limit = 899
  expect checked(plant, good_shutdown, [switch, camera, database]) is none
}

test "the planners' orders always pass" (seed: Int) {
  expect preview.of(any_plant(seed))?.checklist is not none
}

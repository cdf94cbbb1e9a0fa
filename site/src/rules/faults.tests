import ./fixtures { workshop }
import ./generated { any_plant }

expect find(Plant.empty()) is none
expect find(workshop()) is none

test "a plant with no ring is sound, whatever order its machines are in" (seed: Int) {
  expect find(any_plant(seed)) is none
}

test "a ring is found through a switch, and only its own machines are named" {
  var plant = workshop()
  plant.machines[0].relies_on = [3]
  plant.machines.reverse()
  expect find(plant) == some(:ring(["Switch", "Camera"]))
}

test "a machine can't rely on itself" {
  var plant = workshop()
  plant.machines[2].relies_on = [2]
  expect find(plant) == some(:ring(["App"]))
}

test "every cable has to lead somewhere" {
  expect find(Plant { ..workshop(), circuits: [] }) == some(:no_circuit("Big"))
  expect find(Plant { ..workshop(), batteries: [] }) == some(:no_battery("Switch"))
  expect find(Plant { ..workshop(), machines: workshop().machines[1..] })
    == some(:no_machine("Database"))
}

test "names and ids have to tell things apart" {
  var plant = workshop()
  plant.machines[3].name = "APP"
  expect find(plant) == some(:same_name("APP"))
  plant.machines[3].name = "\u{3000}"
  expect find(plant) == some(:blank_name)
  plant.machines[3].id = 200
  expect find(plant) == some(:same_id)
}

test "making a machine rely on one of its users is always found to be a ring" (seed: Int) {
  sound = any_plant(seed)
  for at, used in sound.machines {
    for user in sound.machines.filter(it => it.needs(used.id)) {
      var plant = copy sound
      plant.machines[at].relies_on.push(user.id)
      expect find(plant) is some(:ring(names)) and names.has(used.name) and names.has(user.name)
    }
  }
}

import ./charge { Reading }
import ./fixtures { begun, switch_off, workshop }
import ./generated { any_plant }

fn summary(found: Plan, outage: Outage) -> List<Text> {
  found.steps.map(step => {
    reason = if step.sake_of is some(name) { " for {name}" } else { "" }
    "{outage.units[step.at].machine.name} {step.begins}-{step.ends}{reason}"
  })
}

test "with strong batteries, the order is the usual one" {
  var plant = workshop()
  plant.batteries[1].health = 100
  outage = begun(plant)
  expect summary(plan(outage, none, 0), outage)
    == ["App 0-120", "Database 120-300", "Camera 300-360", "Switch 360-420"]
}

test "the camera is brought forward, since its five minutes wouldn't last the usual six" {
  outage = begun(workshop())
  found = plan(outage, Cut { at: 0 }, 0)
  expect summary(found, outage)
    == ["Camera 0-60 for Small", "App 60-180", "Database 180-360", "Switch 360-420"]
  expect found.usual.map(it => it.outlook()) == [:enough, :runs_out]
  expect found.forecasts.map(it => it.percent_at(it.clear_at)) == [82, 80]
}

test "what relies on a weak battery's machine is brought forward too" {
  var plant = workshop()
  (plant.machines[1].battery, plant.machines[3].battery) = (201, 200)
  plant.machines[3].kind = :terminal
  plant.batteries[1].rated_minutes = 36
  outage = begun(plant)
  found = plan(outage, none, 0)
  expect summary(found, outage)
    == ["App 0-120 for Small", "Database 120-300 for Small", "Camera 300-360", "Switch 360-420"]
  expect found.forecasts[1].outlook() == :tight
}

test "a low reading changes the order, behind the machine that's already shutting down" {
  var plant = workshop()
  plant.batteries[1].health = 100
  var outage = begun(plant), cut = Cut { at: 0 }
  expect outage.make(:stop, 2, 0)
  cut.readings[201] = Reading { percent: 30, at: 150 }
  expect summary(plan(outage, cut, 150), outage)
    == ["App 0-150", "Camera 150-210 for Small", "Database 210-390", "Switch 390-450"]
}

test "following each new plan switches everything off" (seed: Int) {
  var outage = begun(any_plant(seed)), now = 0
  while plan(outage, Cut { at: 0 }, now).steps.first() is some(step) {
    now = step.ends
    switch_off(edit outage, step.at, now)
  }

  expect outage.units.all(it => it.state == :off)
}

test "a whole plan can be followed, and its forecasts come true" (seed: Int) {
  var outage = begun(any_plant(seed))
  found = plan(outage, Cut { at: 0 }, 0)
  var energies = Map.of(outage.batteries, it => (it.id, it.capacity()))
  for step in found.steps {
    for unit in outage.units {
      if unit.is_running() {
        energies[unit.machine.battery] -= unit.machine.watts * (step.ends - step.begins)
      }
    }

    switch_off(edit outage, step.at, step.ends)
  }

  expect found.forecasts.map(it => it.spare_energy()) == energies.values()
}

test "no more batteries run out than in the usual order" (seed: Int) {
  found = plan(begun(any_plant(seed)), none, 0)
  expect found.forecasts.count(it => it.spare_energy() <= 0)
    <= found.usual.count(it => it.spare_energy() <= 0)
}

import ./charge { Reading }
import ./fixtures { begun, cut_run, dark, large, line, switch_off, workshop }
import ./generated { any_contest, any_last_moment, any_plant, any_shutdown }
import ./plain_shutdown { PlainPlanner, with_users }
import ./plant { Battery }
import ./ranking { search_budget }
import ./run { Run }

fn summary(found: Plan, outage: Outage) -> List<Text> {
  found.steps.map(step => {
    reason = if step.sake_of is some(name) { " for {name}" } else { "" }
    "{outage.units[step.at].machine.name} {step.begins}-{step.ends}{reason}"
  })
}

test "with strong batteries, the order is the usual one" {
  var plant = workshop()
  plant.batteries[1].health = 100
  outage = begun(plant)
  expect summary(plan(outage, none, 0), outage)
    == ["App 0-120", "Database 120-300", "Camera 300-360", "Switch 360-420"]
}

test "the camera is brought forward, since its five minutes wouldn't last the usual six" {
  outage = begun(workshop())
  found = plan(outage, Cut { at: 0 }, 0)
  expect summary(found, outage)
    == ["Camera 0-60 for Small", "App 60-180", "Database 180-360", "Switch 360-420"]
  expect found.usual.map(it => it.outlook()) == [:enough, :runs_out]
  expect found.forecasts.map(it => it.percent_at(it.clear_at)) == [82, 80]
}

test "what relies on a weak battery's machine is brought forward too" {
  var plant = workshop()
  (plant.machines[1].battery, plant.machines[3].battery) = (201, 200)
  plant.machines[3].kind = :terminal
  plant.batteries[1].rated_minutes = 36
  outage = begun(plant)
  found = plan(outage, none, 0)
  expect summary(found, outage)
    == ["App 0-120 for Small", "Database 120-300 for Small", "Camera 300-360", "Switch 360-420"]
  expect found.forecasts[1].outlook() == :tight
}

test "a low reading changes the order, behind the machine that's already shutting down" {
  var plant = workshop()
  plant.batteries[1].health = 100
  var outage = begun(plant), cut = Cut { at: 0 }
  expect outage.make(:stop, 2, 0)
  cut.readings[201] = Reading { percent: 30, at: 150 }
  expect summary(plan(outage, cut, 150), outage)
    == ["App 0-150", "Camera 150-210 for Small", "Database 210-390", "Switch 390-450"]
}

test "following each new plan switches everything off" (seed: Int) {
  var outage = begun(any_plant(seed)), now = 0
  while plan(outage, Cut { at: 0 }, now).steps.first() is some(step) {
    now = step.ends
    switch_off(edit outage, step.at, now)
  }

  expect outage.units.all(it => it.state == :off)
}

test "a whole plan can be followed, and its forecasts come true" (seed: Int) {
  var outage = begun(any_plant(seed))
  found = plan(outage, Cut { at: 0 }, 0)
  var energies = Map.of(outage.batteries, it => (it.id, it.capacity()))
  for step in found.steps {
    for unit in outage.units {
      if unit.is_running() {
        energies[unit.machine.battery] -= unit.machine.watts * (step.ends - step.begins)
      }
    }

    switch_off(edit outage, step.at, step.ends)
  }

  expect found.forecasts.map(it => it.spare_energy()) == energies.values()
}

test "no more batteries run out than in the usual order" (seed: Int) {
  found = plan(begun(any_plant(seed)), none, 0)
  expect found.forecasts.count(it => it.spare_energy() <= 0)
    <= found.usual.count(it => it.spare_energy() <= 0)
}

test "a machine alone on the only weak battery goes dark as soon as any order allows" (seed: Int) {
  var strong = any_plant(seed)
  for edit battery in strong.batteries { (battery.rated_minutes, battery.health) = (1440, 100) }

  usual = plan(begun(strong), none, 0)
  expect usual.urgent.is_empty()
  for before in usual.steps {
    // In the usual order, this battery would be empty just as its machine went dark.
    var plant = copy strong
    plant.machines[before.at].battery = 99
    plant.batteries.push(Battery {
      id: 99,
      name: "Weak",
      circuit: plant.circuits[0].id,
      rated_watts: plant.machines[before.at].watts,
      rated_minutes: before.ends / 60,
    })

    outage = begun(plant)
    soonest = with_users(outage, before.at).sum(at => 60 * plant.machines[at].stop_minutes)
    step = plan(outage, none, 0).steps.first_where(it => it.at == before.at) else panic("it's on")
    expect step.ends == soonest
    expect (step.sake_of == "Weak") == (soonest < before.ends)
  }
}

test "the plan is the plain planner's, whatever has happened" (seed: Int) {
  var story = any_shutdown(seed)
  story.run.at_once = 1
  plain = PlainPlanner { run: story.run, now: story.now }
  found = story.run.shutdown_plan(story.now)
  expect found.urgent == plain.urgent()
  expect found.steps.map(it => it.at).filter(at => story.run.outage.units[at].state != :stopping)
    == plain.order(found.urgent)
}

test "the plan is the plain planner's at each step, when many batteries compete" {
  var plant = large(each(8, 20), machines: 20)
  for at in 0..20 { plant.machines[at].stop_minutes = 4 + at * 7 % 20 }

  var run = cut_run(plant), now = 0
  while run.shutdown_plan(now).steps.first() is some(step) {
    expect run.shutdown_plan(now).urgent == PlainPlanner { run, now }.urgent()
    expect run.apply(:move(:stop, step.at), now)
    now = step.ends + 100
    expect run.apply(:move(:confirm_off, step.at), now)
  }

  expect run.urgent.size > 5
}

test "a weak battery's machine that can go now doesn't wait behind one that can't" {
  // The database draws more than the camera, but has to wait ten minutes for the app.
  var plant = workshop()
  (plant.machines[1].battery, plant.machines[1].stop_minutes) = (201, 1)
  (plant.machines[2].stop_minutes, plant.machines[3].watts) = (10, 250)
  (plant.batteries[1].rated_watts, plant.batteries[1].health) = (550, 100)
  found = plan(begun(plant), none, 0)
  expect found.steps.map(it => it.at) == [3, 2, 1, 0]
  expect found.forecasts[1].percent_at(found.forecasts[1].clear_at) == 30
}

// The watt-seconds that a battery gives, if the machines go off one after another in this order.
fn energy_used(battery: Id, order: [Size], outage: Outage) -> Int {
  var time = 0, used = 0
  for machine in order.map(at => outage.units[at].machine) {
    time += 60 * machine.stop_minutes
    if machine.battery == battery { used += machine.watts * time }
  }

  used
}

test "no machine that could go first would spare the most urgent battery by doing so" (seed: Int) {
  outage = begun(any_plant(seed))
  found = plan(outage, none, 0)
  battery = found.urgent.first() else return
  order = found.steps.map(it => it.at)
  for first in order.filter(at => outage.allows(:stop, at)) {
    other = [first] + order.filter(at => at != first)
    expect energy_used(battery, order, outage) <= energy_used(battery, other, outage)
  }
}

test "a machine that's starting is stopped once it should be up, and others go meanwhile" {
  var outage = dark(workshop())
  outage.record_seen([0, 3], 0)
  expect outage.make(:start, 1, 0)
  outage.shut_down_again()
  expect summary(plan(outage, Cut { at: 30 }, 30), outage)
    == ["Camera 30-90", "Database 240-420", "Switch 420-480"]
}

test "a machine that was found running is brought forward like any other" {
  var plant = workshop()
  (plant.machines[4].battery, plant.batteries[1].health) = (201, 40)
  var outage = dark(plant)
  outage.record_seen([0, 1, 4], 0)
  outage.shut_down_again()
  expect summary(plan(outage, Cut { at: 0 }, 0), outage)
    == ["Spare 0-60 for Small", "Database 60-240", "Switch 240-300"]
}

// Returns the line's timetable, and the percentage that each battery ends with.
fn line_at(at_once: AtOnce) -> (List<Text>, List<Int>) {
  outage = begun(line(at_once))
  found = plan(outage, none, 0, at_once: at_once)
  (summary(found, outage), found.forecasts.map(it => it.percent_at(it.clear_at)))
}

test "the more machines go at once, the less has to be brought forward" {
  expect line_at(1).0 == [
    "Camera 0-240 for Small",
    "PC 1 240-360",
    "PC 2 360-480",
    "PC 3 480-600",
    "Server 600-780",
    "Switch 780-840",
  ]
  expect line_at(2).0 == [
    "Camera 0-240 for Small",
    "PC 1 0-120",
    "PC 2 120-240",
    "PC 3 240-360",
    "Server 360-540",
    "Switch 540-600",
  ]
  expect line_at(each(4, 200)).0 == [
    "PC 1 0-120", "PC 2 0-120", "PC 3 0-120", "Camera 0-240", "Server 120-300", "Switch 300-360",
  ]
  expect line_at(1).1 == [63, 42] and line_at(2).1 == [76, 42] and line_at(4).1 == [87, 42]
}

test "with several at once, the plan is the plain planner's, whatever has happened" (seed: Int) {
  var story = any_shutdown(seed)
  story.run.at_once = each(2, 3, 200)
  plain = PlainPlanner { run: story.run, now: story.now }
  found = story.run.shutdown_plan(story.now)
  expect found.urgent == plain.urgent()
  waiting = found.steps.filter(it => story.run.outage.units[it.at].state != :stopping)
  expect waiting.map(it => (it.at, it.begins)) == plain.timetable(found.urgent)
}

test "a place that's free goes to a machine that can go now, and not to one behind an overdue stop" {
  // The database and the camera both wait for the app, and outrank the spare.
  var plant = workshop()
  (plant.batteries[1].health, plant.machines[3].relies_on, plant.machines[4].is_on) =
    (100, [], true)
  plant.machines[2].relies_on = [1, 3]
  var outage = begun(plant)
  expect outage.make(:stop, 2, 0)
  expect summary(plan(outage, none, 150, at_once: 2), outage)
    == ["App 0-150", "Spare 150-210", "Database 150-330", "Camera 210-270", "Switch 330-390"]
}

fn emptied(found: Plan) -> Int { found.forecasts.count(it => it.outlook() == :runs_out) }

test "several at once never take longer, or run out more batteries, than one at a time" (
  seed: Int,
) {
  outage = begun(if each(false, true) { any_contest(seed) } else { any_plant(seed) })
  alone = plan(outage, none, 0)
  for at_once in 2..=7 {
    several = plan(outage, none, 0, at_once: at_once)
    expect (several.ends() else 0) <= (alone.ends() else 0)
    expect emptied(several) <= emptied(alone)
  }
}

test "batteries that nothing can save don't take the places of two that one at a time saves" {
  var plant = large(5, machines: 5)
  for at, (stop_minutes, rated_minutes) in [(6, 4), (5, 8), (6, 2), (3, 9), (1, 17)] {
    (plant.machines[at].stop_minutes, plant.machines[at].switch) = (stop_minutes, none)
    plant.batteries[at].rated_minutes = rated_minutes
  }

  alone = plan(begun(plant), none, 0)
  found = plan(begun(plant), none, 0, at_once: 2)
  expect emptied(alone) == 2 and emptied(found) == 2
  expect found.urgent == PlainPlanner { run: Run(begun(plant), at_once: 2), now: 0 }.urgent()

  // The last battery is weak only one at a time.
  expect alone.urgent.has(2004) and not found.urgent.has(2004)
}

test "with several at once, every place is still tried when a dozen batteries compete" {
  var plant = large(12, machines: 24)
  for at in 0..24 { plant.machines[at].stop_minutes = 10 + at * 7 % 40 }

  run = cut_run(plant, at_once: 3)
  urgent = run.shutdown_plan(0).urgent
  expect urgent == PlainPlanner { run, now: 0 }.urgent() and urgent.size > 5
}

test "several at once are no worse than one, even with too many weak batteries to try each place" {
  var plant = large(200)
  for at in 0..200 {
    (plant.machines[at].stop_minutes, plant.batteries[at].rated_minutes) =
      (1 + at * 7 % 5, 1 + at * 37 % 150)
  }

  (alone, several) = (plan(begun(plant), none, 0), plan(begun(plant), none, 0, at_once: each(2, 8)))
  expect several.urgent.size.pow(2) / 2 * 200 > search_budget
  expect emptied(several) < emptied(alone)
  expect (several.ends() else 0) < (alone.ends() else 0)
}

test "once a battery is dead, the rest is planned as if the shutdown began then" (seed: Int) {
  (story, battery) = any_last_moment(seed)
  var run = copy story.run
  _ = run.apply(:move(:stop, run.outage.stoppable().first() else 0), story.now)
  if not run.apply(:battery_dead(battery), story.now) { return }

  var afresh = copy run.outage
  afresh.shut_down_again()
  expect run.shutdown_plan(story.now)
    == plan(afresh, run.cut, story.now, respite: run.respite, at_once: run.at_once)
}

test "a weak battery's machine isn't put back for the sake of a dead one that relied on it" {
  // The database draws more than the camera, and no longer has to wait ten minutes for the app.
  var plant = workshop()
  plant.batteries.push(Battery { ..plant.batteries[0], id: 202, name: "Third" })
  (plant.machines[1].battery, plant.machines[1].stop_minutes) = (201, 1)
  (plant.machines[2].battery, plant.machines[2].stop_minutes) = (202, 10)
  var run = cut_run(plant)
  expect run.shutdown_plan(0).steps[0].at == 3
  expect run.apply(:battery_dead(202), 0)
  expect run.shutdown_plan(0).steps.map(it => it.at) == [1, 3, 0]
}

import json
import ./fixtures { begun, dark, switch_off, workshop }

const switch = 0
const database = 1
const app = 2
const camera = 3
const spare = 4

fn switch_on(edit outage: Outage, at: Size) {
  expect outage.make(:start, at, 0) and outage.make(:confirm_on, at, 0)
}

test "a roll call that contradicts itself is refused" {
  var plant = workshop()
  plant.machines[database].is_on = false
  expect Outage.begin(plant, 0) is none
}

test "a machine stays on until those that rely on it are fully off" {
  var outage = begun(workshop())
  expect not outage.allows(:stop, database)
  expect outage.make(:stop, app, 0) and not outage.allows(:stop, database)
  expect outage.make(:confirm_off, app, 9) and outage.allows(:stop, database)
}

test "the switch stays on until the last machine that's reached through it is off" {
  var outage = begun(workshop())
  switch_off(edit outage, app, 0)
  switch_off(edit outage, database, 0)
  expect not outage.allows(:stop, switch)
  switch_off(edit outage, camera, 0)
  expect outage.allows(:stop, switch)
}

test "a start waits for what it needs, and then for room on its circuit" {
  var outage = dark(workshop())
  expect not outage.allows(:start, database)
  switch_on(edit outage, switch)
  expect outage.make(:start, database, 0) and load_on(outage.units, 100) == 800
  expect not outage.allows(:start, camera)
  expect outage.set_limit(100, 1099) and not outage.allows(:start, camera)
  expect outage.set_limit(100, 1100) and outage.allows(:start, camera)
  expect not outage.set_limit(100, 799)
}

test "a machine that failed draws nothing, and can be tried again" {
  var outage = dark(workshop())
  expect outage.make(:start, switch, 0) and outage.make(:give_up, switch, 0)
  expect load_on(outage.units, 100) == 0 and outage.allows(:start, switch)
}

test "the spare is neither listed nor started" {
  var outage = dark(workshop())
  switch_on(edit outage, switch)
  expect not outage.allows(:start, spare)
  expect outage.restart_list([1, 2, 4, 3, 0]) == [switch, database, camera, app]
}

test "an outage can't begin while a cable leads nowhere" {
  expect Outage.begin(Plant { ..workshop(), circuits: [] }, 0) is none
  expect Outage.begin(Plant { ..workshop(), batteries: [] }, 0) is none
}

test "a saved outage is refused if a machine has slipped out from under its circuit's limit" {
  var plant = workshop()
  plant.circuits.push(Circuit { id: 101, name: "Yard", limit: 9000 })
  saved = json.encode(dark(plant))
  expect json.try_decode<Outage>(saved) == dark(plant)

  (before, after) = each(
    (`"circuit":100,"state"`, `"circuit":101,"state"`),
    (`"circuit":100`, `"circuit":102`),
    (`"battery":201`, `"battery":202`),
  )
  expect json.try_decode<Outage>(saved.replace(before, after)) is none
}

test "in a second shutdown, a machine that's starting or was found running holds its switch on" {
  var outage = dark(workshop())
  outage.record_seen([switch, spare], 0)
  expect outage.make(:start, camera, 0)
  outage.shut_down_again()
  expect not outage.allows(:stop, camera) and not outage.allows(:start, database)
  is_camera_first = each(true, false)
  for step in 0..2 {
    expect not outage.allows(:stop, switch)
    if is_camera_first == (step == 0) {
      expect outage.make(:give_up, camera, 0)
    } else {
      switch_off(edit outage, spare, 0)
    }
  }

  switch_off(edit outage, switch, 0)
  outage.begin_restart()
  expect outage.units.all(it => it.state == :off)
}

test "a stop that's taken back leaves a machine as it stood, even a stray" {
  var outage = dark(workshop())
  outage.record_seen([switch, app, camera, spare], 5)
  outage.shut_down_again()
  at = each(app, camera, spare)
  before = copy outage.units[at]
  expect outage.make(:stop, at, 60) and outage.make(:resume, at, 90)
  expect outage.units[at].state == before.state and outage.units[at].stray == before.stray
  expect outage.units[at].since == 5
}

const big = 200
const small = 201

fn states(outage: Outage) -> List<State> { outage.units.map(it => it.state) }

fn orphans(outage: Outage) -> List<Size> { outage.positions_where(it => it.stray == :orphaned) }

test "a dead battery's running machines go dark and are marked, and no others" {
  var outage = begun(workshop())
  switch_off(edit outage, app, 5)
  expect outage.make(:stop, database, 5)
  outage.lose_battery(big, 9)
  expect states(outage) == [:off, :off, :off, :on, :off] and orphans(outage) == [camera]
  expect outage.units.map(it => it.went_dark) == [9, 9, 5, none, none]
  expect outage.positions_where(it => it.lost_power) == [switch, database]
}

test "what relied on a dead machine, however indirectly, is still shut down in order" {
  var plant = workshop()
  (plant.machines[switch].battery, plant.machines[camera].battery) = (small, big)
  plant.machines[app].switch = none
  var outage = begun(plant)
  outage.lose_battery(small, 0)
  expect states(outage) == [:off, :on, :on, :on, :off]
    and orphans(outage) == [database, app, camera]
  expect outage.stoppable() == [app, camera]
  expect json.try_decode<Outage>(json.encode(outage)) == outage
}

test "a stop carries on without its switch, and is a stray's if it's taken back" {
  var outage = begun(workshop())
  expect outage.make(:stop, camera, 5)
  outage.lose_battery(big, 9)
  expect outage.units[camera].state == :stopping and outage.units[camera].due() == 65
  expect outage.make(:resume, camera, 20) and outage.units[camera].state == :on
  expect orphans(outage) == [camera]
}

test "a start carries on without its switch, and counts as up only if that's back" {
  var outage = dark(workshop())
  switch_on(edit outage, switch)
  expect outage.make(:start, camera, 0)
  outage.shut_down_again()
  outage.lose_battery(big, 9)
  expect load_on(outage.units, 100) == 300 and not outage.allows(:stop, camera)
  expect json.try_decode<Outage>(json.encode(outage)) == outage

  outage.begin_restart()
  is_switch_back = each(false, true)
  if is_switch_back { switch_on(edit outage, switch) }
  expect outage.make(:confirm_on, camera, 60)
  expect outage.units[camera].state == :on and outage.units[camera].is_up() == is_switch_back
}

test "an orphan that has been shut down is restarted like any other machine" {
  var outage = begun(workshop())
  outage.lose_battery(big, 0)
  switch_off(edit outage, camera, 0)
  outage.begin_restart()
  switch_on(edit outage, switch)
  expect outage.make(:start, camera, 0) and not outage.units[camera].is_stray()
}

import ./fixtures { begun, dark, workshop }
import ./generated { any_plant, any_restart, any_tight_plant, any_tight_restart }
import ./outage { State }
import ./plant { Circuit, Machine, Plant, Watts }
import ./preview

fn with_limit(limit: Watts) -> Plant {
  var plant = workshop()
  plant.circuits[0].limit = limit
  plant
}

fn summary(outage: Outage, now: Time) -> List<Text> {
  plan(outage, now).steps.map(it => "{outage.units[it.at].machine.name} {it.begins}-{it.ends}")
}

pub fn stranded(outage: Outage) -> List<Size> {
  found = plan(outage, 0)
  outage.positions_where(it => it.was_on()).filter(at => found.step_for(at) is none)
}

test "starts are staggered to fit the circuit" {
  outage = dark(workshop())
  expect summary(outage, 0) == ["Switch 0-60", "Database 60-300", "App 300-480", "Camera 480-600"]
  expect plan(outage, 0).spans.map(it => it.loads[0]) == [100, 800, 800, 900]
}

test "starts overlap where there's room" {
  expect summary(dark(with_limit(1100)), 0)
    == ["Switch 0-60", "Database 60-300", "Camera 60-180", "App 300-480"]
}

test "a machine that fits is held if it would leave no room for a larger surge" {
  var plant = with_limit(850)
  plant.machines[2].start_watts = 200
  plant.machines[3].start_watts = 100
  var outage = dark(plant)
  expect outage.make(:start, 0, 0) and outage.make(:confirm_on, 0, 0)
  holds = plan(outage, 0).holds
  expect holds.get(1) is none and holds[2] == :needs([1]) and holds[3] == :crowds_out(1)
}

test "a machine that can never fit stays on the list, with what relies on it" {
  outage = dark(with_limit(799))
  expect stranded(outage) == [1, 2]
  expect summary(outage, 0) == ["Switch 0-60", "Camera 60-180"]
  expect listed(outage, plan(outage, 0)) == [0, 3, 1, 2]
}

test "if the power comes back early, only what went down is started" {
  var outage = begun(workshop())
  expect outage.make(:stop, 2, 0)
  outage.begin_restart()
  expect summary(outage, 30) == ["App 120-300"]
}

fn some_order_works(outage: Outage) -> Bool {
  can_bring_up(outage.positions_where(it => it.was_on()), outage)
}

// Tries every order, one machine at a time.
fn can_bring_up(group: [Size], outage: Outage) -> Bool {
  down = group.filter(at => not outage.units[at].is_up())
  down.is_empty() or down.any(at => {
    var next = copy outage
    has_power = next.units[at].state == :on or next.make(:start, at, 0)
    has_power and next.make(:confirm_on, at, 0) and can_bring_up(group, next)
  })
}

test "the guide brings everything back if any order would" (seed: Int) {
  var outage = dark(any_plant(seed)), now = 0
  is_possible = some_order_works(outage)
  expect stranded(outage).is_empty() == is_possible
  loop {
    for at in plan(outage, now).ready { expect outage.make(:start, at, now) }

    now = next_due(outage) else break
    confirm_due(edit outage, now)
  }

  expect outage.units.all(it => it.was_on() == it.is_up()) == is_possible
}

test "the list can be followed one machine at a time, as it is on paper" (seed: Int) {
  var outage = dark(any_plant(seed))
  found = plan(outage, 0)
  for at in listed(outage, found).filter(it => found.step_for(it) is not none) {
    expect outage.make(:start, at, 0) and outage.make(:confirm_on, at, 0)
  }
}

// Lets each machine finish what it's doing.
fn settled(take outage: Outage) -> Outage {
  for at in 0..outage.units.size {
    _ = outage.make(:confirm_off, at, 0) or outage.make(:confirm_on, at, 0)
  }

  outage
}

test "from anywhere in a restart, the guide leaves off only what it has to" (seed: Int) {
  story = any_restart(seed)
  var outage = copy story.run.outage, now = story.now
  is_possible = some_order_works(settled(outage))
  loop {
    found = plan(outage, now)
    for at in found.ready { expect outage.make(:start, at, now) }

    if next_due(outage) is some(due) {
      now = max(now, due)
      confirm_due(edit outage, now)
    } else {
      // A machine that failed is tried again once the page has nothing against it.
      failed = outage.positions_where(it => it.state == :failed)
      at = failed.first_where(it => not found.holds.has(it)) else break
      expect outage.make(:start, at, now)
    }
  }

  expect outage.units.all(it => it.was_on() == it.is_up()) == is_possible

  // No order would have brought up all of these, and another as well.
  up = outage.positions_where(it => it.is_up())
  for at in outage.positions_where(it => it.was_on() and not it.is_up()) {
    expect not can_bring_up(up + [at], settled(story.run.outage))
  }
}

// The machines that are up in the end, for each order in which one can take the guide's offers and
// report their outcomes. Every start works.
fn endings(outage: Outage) -> Set<List<Size>> {
  var found = Set<List<Size>>(), seen = Set<List<(State, Bool)>>(), waiting: List<Outage> = [outage]
  while waiting.pop() is some(here) {
    guide = plan(here, 0)
    retries = here.positions_where(it => it.state == :failed).filter(it => not guide.holds.has(it))
    var is_over = true
    for at in 0..here.units.size {
      var next = copy here
      is_offered = guide.ready.has(at) or retries.has(at)
      if is_offered {
        expect next.make(:start, at, 0)
      } else if not (next.make(:confirm_on, at, 0) or next.make(:confirm_off, at, 0)) {
        continue
      }

      is_over = false
      states = next.units.map(it => (it.state, it.is_up()))
      if not seen.has(states) { waiting.push(next) }
      seen.add(states)
    }

    if is_over { found.add(here.positions_where(it => it.is_up())) }
  }

  found
}

test "after a full shutdown, the offers bring back just the checklist's machines, in any order" (
  seed: Int,
) {
  plant = if each(false, true) { any_plant(seed) } else { any_tight_plant(seed) }
  list = preview.of(plant)?.checklist else panic("the planners' orders pass")
  expect endings(dark(plant)) == Set.of([list.restart.sorted()])
}

test "from anywhere, and in any order, the offers leave off nothing that could have come too" (
  seed: Int,
) {
  outage = (if each(false, true) { any_restart(seed) } else { any_tight_restart(seed) }).run.outage
  found = endings(outage)
  for up in found {
    for at in outage.positions_where(it => it.was_on()).filter(it => not up.has(it)) {
      expect not can_bring_up(up + [at], settled(outage))
    }
  }

  expect found.size == 1
}

test "a spare that's found running is allowed for in looking ahead" {
  var plant = workshop()
  plant.machines[2].start_watts = 200
  plant.machines[3].start_watts = 100
  var outage = dark(plant)
  outage.record_seen([0], 0)
  expect plan(outage, 0).holds.get(3) is none
  outage.record_seen([0, 4], 0)
  expect plan(outage, 0).holds[3] == :crowds_out(1)
}

test "room is kept for what relies on a stray, even if the stray's own circuit has none" {
  var plant = with_limit(100)
  plant.circuits.push(Circuit { id: 101, name: "Yard", limit: 850 })
  plant.batteries[1].circuit = 101
  (plant.machines[0].battery, plant.machines[2].battery) = (201, 201)
  (plant.machines[2].start_watts, plant.machines[3].start_watts) = (700, 100)
  var outage = dark(plant)
  outage.record_seen([1], 0)
  expect outage.make(:start, 0, 0) and outage.make(:confirm_on, 0, 0)
  expect plan(outage, 0).holds[3] == :crowds_out(2)
}

test "a machine that can never fit doesn't take an unrelated one down with it" {
  // The database never fits. The camera does, but only before the spare.
  var plant = with_limit(799)
  (plant.machines[3].start_watts, plant.machines[4].is_on) = (600, true)
  plant.machines[2].relies_on = [1, 4]
  expect stranded(dark(plant)) == [1, 2]
}

test "the plan strands no machine that some order would start beside all of its own" (seed: Int) {
  outage = dark(any_plant(seed))
  started = plan(outage, 0).steps.map(it => it.at)
  for at in stranded(outage) { expect not can_bring_up(started + [at], outage) }
}

test "room is kept for what relies on a machine that lost its switch while it was starting" {
  // The app has to wait for the switch, and then fits only before the camera.
  var plant = with_limit(950)
  for at, (watts, start_watts) in [(300, 300), (100, 100), (100, 500), (100, 100)] {
    plant.machines[at] = Machine { ..plant.machines[at], watts, start_watts }
  }

  (plant.machines[0].battery, plant.machines[2].switch, plant.machines[3].switch) =
    (201, none, none)
  var outage = dark(plant)
  outage.record_seen([0], 0)
  expect outage.make(:start, 1, 0)
  outage.shut_down_again()
  outage.lose_battery(201, 0)
  outage.begin_restart()
  expect plan(outage, 0).holds.get(3) == :crowds_out(2)
  expect summary(outage, 0) == ["Database 0-240", "Switch 0-60", "App 240-420", "Camera 420-540"]
}

import ./example
import ./fixtures { as_rehearsal, begun, closet, cut_run, dark_run, workshop }
import ./generated { Story, any_last_moment, any_plant, any_restart, any_shutdown }
import ./meter { metered }
import ./outage { Unit }
import ./plant { Plant }
import ./restart

// Reports the stops that are due first, and returns when that is.
fn report_next_off(edit run: Run) -> Time {
  due = restart.next_due(run.outage) else panic("something is stopping")
  for (move, at) in restart.due_reports(run.outage, due) { expect run.apply(:move(move, at), due) }

  due
}

// Returns the energy that the first plan said each battery would end with, and what it does end
// with.
fn promised_and_actual(plant: Plant) -> (List<Int>, List<Int>) {
  var run = cut_run(plant, at_once: plant.at_once), now = 0
  promised = run.shutdown_plan(0).forecasts.map(it => it.spare_energy())
  while run.outage.units.any(it => it.is_running()) {
    expect run.apply(:stop_all(run.offered(run.shutdown_plan(now))), now)
    now = report_next_off(edit run)
  }

  (promised, run.shutdown_plan(now).forecasts.map(it => it.spare_energy()))
}

test "a weak battery keeps its place after it has shed some load" {
  (promised, actual) = promised_and_actual(example.press_shop())
  expect actual == promised
}

test "following the guide runs out no more batteries than it first said" (seed: Int) {
  (promised, actual) = promised_and_actual(Plant { ..any_plant(seed), at_once: each(1, 2, 3) })
  expect actual.count(it => it <= 0) <= promised.count(it => it <= 0)
}

test "a guide that's followed keeps to its timetable, unless it ranks the batteries anew" (
  seed: Int,
) {
  var run = cut_run(any_plant(seed), at_once: each(2, 3)), now = 0
  first = run.shutdown_plan(0)
  while run.outage.units.any(it => it.is_running()) {
    expect run.apply(:stop_all(run.offered(run.shutdown_plan(now))), now)
    if run.urgent != first.urgent { return }
    now = report_next_off(edit run)
  }

  for step in first.steps { expect run.outage.units[step.at].went_dark == step.ends }
}

test "each battery's charge and seconds agree with a meter, whatever has happened" (seed: Int) {
  story = any_shutdown(seed)
  energies = metered(story)
  for at, forecast in story.run.shutdown_plan(story.now).forecasts {
    expect forecast.drain.energy_at(story.now) == energies[at]
    attached = story.run.outage.units.filter(it => it.machine.battery == forecast.battery.id)
    watts = attached
      .filter(it => it.state is not :off | :failed)
      .sum(it => Int(if it.state == :starting { it.machine.start_watts } else { it.machine.watts }))
    expect forecast.seconds_left(story.now)
      == if watts == 0 { none } else { some(max(0, energies[at]) / watts) }
  }
}

test "from anywhere in a shutdown, the plan finishes it, and its forecasts come true" (seed: Int) {
  var story = any_shutdown(seed)
  story.run.at_once = each(1, 2, 4)
  found = story.run.shutdown_plan(story.now)
  var rest = List<(Time, Event)>()
  if story.run.cut is none { rest.push((story.now, :power_cut)) }
  for at, unit in story.run.outage.units {
    if unit.state == :starting {
      rest.push(
        (max(story.now, unit.since + 60 * unit.machine.start_minutes), :move(:confirm_on, at))
      )
    }
  }

  for step in found.steps {
    unit = story.run.outage.units[step.at]
    expect step.ends == max(story.now, step.begins + 60 * unit.machine.stop_minutes)
    if unit.state != :stopping { rest.push((step.begins, :move(:stop, step.at))) }
    rest.push((step.ends, :move(:confirm_off, step.at)))
  }

  for (time, event) in rest.sorted_by(it => it.0) {
    if event is :move(:stop, _) {
      expect story.run.outage.units.count(it => it.state == :stopping) < story.run.at_once
    }

    expect time >= story.now and story.run.apply(event, time)
    story.now = time
    story.log.push((time, event))
  }

  expect story.run.outage.units.all(it => not it.is_running())
  expect found.forecasts.map(it => it.spare_energy()) == metered(story)
}

test "with several at once, the guide offers just what its timetable begins first" (seed: Int) {
  var story = any_shutdown(seed)
  story.run.at_once = each(2, 3, 200)
  found = story.run.shutdown_plan(story.now)
  offered = story.run.offered(found)
  waiting = found.steps.filter(it => story.run.outage.units[it.at].state != :stopping)
  expect waiting[..offered.size].map(it => (it.at, it.begins)) == offered.map(at => (at, story.now))
}

test "neither another cut nor an earlier one raises a battery's charge" (seed: Int) {
  story = any_shutdown(seed)
  var run = copy story.run, now = story.now
  _ = run.apply(:power_cut, now)
  for minutes in [1, 3, 10, 1440] {
    before = charges(run, now)
    if run.cut is some(cut) and now - 60 * minutes <= cut.at {
      _ = run.apply(:correct_cut(minutes), now)
    }

    for at, charge in charges(run, now) { expect charge <= before[at] }
  }

  before = charges(run, now)
  expect run.apply(:power_back, now) and run.apply(:cut_again, now + 3600)
  expect charges(run, now + 3600) == before
}

pub fn charges(run: Run, now: Time) -> List<Int> {
  run.shutdown_plan(now).forecasts.map(it => max(0, it.drain.energy_at(now)))
}

test "the second roll call waits for a start to end, and no start is made during it" {
  var run = dark_run(workshop())
  expect run.apply(:move(:start, 0), 0) and not run.apply(:compare, 0)
  expect run.apply(:move(:confirm_on, 0), 0) and run.apply(:compare, 0)
  expect not run.apply(:move(:start, 1), 0)
  expect run.apply(:back_to_restart, 0) and run.apply(:move(:start, 1), 0)
}

// The closet's battery holds 720,000 watt-seconds. Returns what it has left at the end.
fn left_after(log: [(Time, Event)], now: Time) -> Int {
  var run = Run(begun(closet()))
  for (time, event) in log { expect run.apply(event, time) }

  run.shutdown_plan(now).forecasts[0].drain.energy_at(now)
}

test "a battery is drained only while the power is off, however many cuts there are" {
  log: List<(Time, Event)> = [
    (0, :power_cut), (10, :power_back), (500, :cut_again), (520, :power_back), (900, :cut_again),
  ]
  expect left_after(log, 930) == 720_000 - 600 * (10 + 20 + 30)
  expect left_after(log[1..3], 500) == 720_000
}

test "a reading is carried into the next cut, which can still be put at any time since" {
  log: List<(Time, Event)> = [
    (0, :power_cut),
    (0, :reading(200, 50)),
    (10, :power_back),
    (500, :cut_again),
    (500, :correct_cut(1)),
  ]
  expect left_after(log, 500) == 360_000 - 600 * (10 + 60)
}

test "a start's surge counts for as much of it as the cut turns out to have covered" {
  log: List<(Time, Event)> = [
    (0, :move(:stop, 1)),
    (0, :move(:confirm_off, 1)),
    (0, :power_back),
    (100, :move(:start, 1)),
    (200, :move(each(Move.confirm_on, Move.give_up), 1)),
    (200, :cut_again),
  ]
  expect left_after(log, 200) == 720_000
  expect left_after(log + [(200, :correct_cut(1))], 200) == 720_000 - 1000 * 60
  expect left_after(log + [(200, :correct_cut(2))], 200) == 720_000 - 600 * 20 - 1000 * 100
}

test "a rehearsal has one cut" {
  var run = as_rehearsal(dark_run(closet()))
  expect not run.apply(:cut_again, 0)
}

test "a battery can be said to be dead only in a real cut, while it has a machine running" {
  var run = Run(begun(workshop()))
  expect not run.apply(:battery_dead(201), 0) and run.apply(:power_cut, 0)
  var rehearsal = as_rehearsal(copy run)
  expect not rehearsal.apply(:battery_dead(201), 0)
  expect run.apply(:battery_dead(201), 7) and not run.apply(:battery_dead(201), 8)
  expect run.cut?.readings.get(201) == Reading { percent: 0, at: 7 }
  expect run.apply(:power_back, 9) and not run.apply(:battery_dead(200), 9)
  expect run.apply(:cut_again, 9) and run.apply(:battery_dead(200), 9)
}

test "a dead battery leaves the others' machines, loads and charges alone" (seed: Int) {
  (story, battery) = any_last_moment(seed)
  var run = copy story.run
  _ = run.apply(:battery_dead(battery), story.now)
  for at, before in story.run.outage.units {
    after = run.outage.units[at]
    if before.machine.battery == battery {
      expect not after.is_running()
    } else {
      expect (after.draw(), after.since, after.is_changing())
        == (before.draw(), before.since, before.is_changing())
    }
  }

  (charges_before, charges_after) = (charges(story.run, story.now), charges(run, story.now))
  for at, other in run.outage.batteries {
    if other.id != battery { expect charges_after[at] == charges_before[at] }
  }
}

// The story's run before anything happened. The story has only its corrected limits, which may be
// too low for its earlier starts.
fn rewound(story: Story) -> Run {
  var plant = story.run.outage.plant()
  for edit circuit in plant.circuits { circuit.limit = 1_000_000 }

  Run(begun(plant))
}

test "the marks are of just the machines that were running as their battery died" (seed: Int) {
  story = if each(false, true) { any_shutdown(seed) } else { any_restart(seed) }
  var replay = rewound(story)
  var marks = List.filled(replay.outage.units.size, false)
  for (time, event) in story.log {
    for at, unit in replay.outage.units {
      if event == :battery_dead(unit.machine.battery) and unit.draw() > 0 { marks[at] = true }
    }

    expect replay.apply(event, time)
  }

  expect story.run.outage.units.map(it => it.lost_power) == marks
}

test "a machine came back when it was first up, after it was last dark" (seed: Int) {
  story = if each(false, true) { any_shutdown(seed) } else { any_restart(seed) }
  var replay = rewound(story), history = List<(Time, List<Unit>)>()
  for (time, event) in story.log {
    expect replay.apply(event, time)
    history.push((time, replay.outage.units))
  }

  for at in 0..replay.outage.units.size {
    last_dark = history.find_last_where(it => it.1[at].state is :off | :failed)
    first_up = last_dark.map(step => history[step..].first_where(it => it.1[at].is_up())?.0)
    expect story.run.came_back()[at] == (first_up else none)
  }
}

// Generated plants and outages for the tests to share.
import random { Rng }
import ./fixtures { begun, dark_run }
import ./outage { Move, State, Time }
import ./plant { Battery, Circuit, Id, Kind, Machine, Plant }
import ./run { Event, Run }

// An outage so far, of a technician who takes no advice. `log` has the events that were accepted.
pub data Story { run: Run, now: Time = 0, log: List<(Time, Event)> = [] }

// Each seed stands for several cases, since a hard one is rare.
fn dice_for(seed: Int) -> Rng { random.stream(seed, each(0..10)) }

pub fn any_plant(seed: Int) -> Plant {
  var dice = dice_for(seed)
  draw_plant(edit dice)
}

// Each machine has a battery to itself, which lasts only a few stops.
pub fn any_contest(seed: Int) -> Plant {
  var dice = dice_for(seed), plant = draw_plant(edit dice)
  battery = plant.batteries[0]
  plant.batteries.clear()
  for at in 0..plant.machines.size {
    (id, rated_watts) = (Id(100 + at), plant.machines[at].watts)
    plant.machines[at].battery = id
    plant.batteries.push(Battery {
      ..battery,
      id,
      name: "Battery {id}",
      rated_watts,
      rated_minutes: 1 + dice.below(16),
      health: 100,
    })
  }

  plant
}

// There's seldom room to restart everything, and often a choice of what to leave off.
pub fn any_tight_plant(seed: Int) -> Plant {
  var dice = dice_for(seed)
  draw_tight_plant(edit dice)
}

// Anywhere in such a plant's restart, or in another one after a second cut.
pub fn any_tight_restart(seed: Int) -> Story {
  var dice = dice_for(seed)
  var story = Story { run: dark_run(draw_tight_plant(edit dice)) }
  story.wander(edit dice, 6)
  if each(false, true) {
    story.report(:cut_again)
    story.wander(edit dice, 4)
  }

  restarted(story, edit dice)
}

// Anywhere in a first shutdown or a later one, or just after a battery has died.
pub fn any_shutdown(seed: Int) -> Story {
  var dice = dice_for(seed)
  match each(0..3) {
    0 => draw_shutdown(edit dice)
    1 => draw_later_shutdown(edit dice)
    else => draw_dead_battery(edit dice)
  }
}

// Anywhere in a first restart or a later one, which may have begun before its shutdown was over.
pub fn any_restart(seed: Int) -> Story {
  var dice = dice_for(seed)
  match each(0..3) {
    0 => draw_restart(edit dice)
    1 => restarted(draw_later_shutdown(edit dice), edit dice)
    else => restarted(draw_dead_battery(edit dice), edit dice)
  }
}

// In a first cut or a later one, and a battery that's about to give out.
pub fn any_last_moment(seed: Int) -> (Story, Id) {
  var dice = dice_for(seed)
  draw_last_moment(edit dice)
}

// A sound plant of up to seven machines. Its limits are tight, so that batteries do run out and
// starts do have to wait. Its ids are few and shuffled, so that one is often another's position.
fn draw_plant(edit dice: Rng) -> Plant {
  var plant = Plant.empty(), ids: List<Id> = List.filled_by(15, n => Id(n))
  dice.shuffle(edit ids)
  for id in ids[..1 + dice.below(3)] {
    plant.circuits.push(Circuit { id, name: "Circuit {id}", limit: 700 + 50 * dice.below(20) })
  }

  for id in ids[3..4 + dice.below(5)] { plant.batteries.push(draw_battery(edit dice, id, plant)) }
  for id in ids[8..8 + max(dice.below(8), dice.below(8))] {
    plant.machines.push(draw_machine(edit dice, id, plant))
  }

  dice.shuffle(edit plant.machines)
  plant
}

fn draw_tight_plant(edit dice: Rng) -> Plant {
  var plant = Plant.empty()
  for n in 0..2 {
    plant.circuits.push(Circuit { id: 100 + n, name: "Circuit {n}", limit: 1200 })
    plant.batteries.push(Battery { ..draw_battery(edit dice, 200 + n, plant), circuit: 100 + n })
  }

  for id in 0..7 {
    plant.machines.push(Machine {
      ..draw_machine(edit dice, id, plant),
      start_watts: pick(edit dice, [400, 800, 1100, 1200]),
      switch: none,
    })
  }

  dice.shuffle(edit plant.machines)
  plant
}

fn draw_battery(edit dice: Rng, id: Id, plant: Plant) -> Battery {
  Battery {
    id,
    name: "Battery {id}",
    circuit: pick(edit dice, plant.circuits).id,
    rated_watts: 300 + 100 * dice.below(3),
    rated_minutes: 10 + 5 * dice.below(8),
    health: if dice.chance(0.4) { 100 } else { 1 + dice.below(100) },
  }
}

// It needs only machines that are in the plant already, so there's no ring.
fn draw_machine(edit dice: Rng, id: Id, plant: Plant) -> Machine {
  watts = 50 + 50 * dice.below(8)
  others = plant.machines.map(it => it.id)
  var machine = Machine {
    id,
    name: "Machine {id}",
    kind: pick(edit dice, Kind.all),
    battery: pick(edit dice, plant.batteries).id,
    watts,
    start_watts: watts + 100 * dice.below(8),
    stop_minutes: 1 + dice.below(8),
    start_minutes: 1 + dice.below(8),
    relies_on: others.filter(_ => dice.chance(0.25)),
    switch: if dice.chance(0.4) { dice.choice(others) } else { none },
  }

  is_supplied = plant.machines.all(it => it.is_on or not machine.needs(it.id))
  machine.is_on = is_supplied and dice.chance(0.9)
  machine
}

fn draw_shutdown(edit dice: Rng, max_events: Int = 12) -> Story {
  var story = Story { run: Run(begun(draw_plant(edit dice))) }
  story.wander(edit dice, max_events)
  story
}

fn draw_restart(edit dice: Rng) -> Story {
  is_early = dice.chance(0.4)
  var story = draw_shutdown(edit dice, max_events: if is_early { 8 } else { 80 })
  story.report(:power_back)
  story.wander(edit dice, if is_early { 3 } else { 20 })
  story.report(:back_to_restart)
  story
}

// After the second cut, or the third or fourth.
fn draw_later_shutdown(edit dice: Rng) -> Story {
  var story = draw_shutdown(edit dice, max_events: 40)
  for _ in 0..=dice.below(3) {
    story.report(:power_back)
    story.wander(edit dice, 20)
    story.report(:cut_again)
    story.wander(edit dice, 5)
  }

  story
}

// Where it can, this picks a battery that a machine on another one depends on.
fn draw_last_moment(edit dice: Rng) -> (Story, Id) {
  var plant = draw_plant(edit dice), story = Story { run: Run(begun(plant)) }
  story.report(:power_cut)
  if dice.chance(0.7) {
    story.make_moves(edit dice, 2 * plant.machines.size)
    story.report(:power_back)
    story.make_moves(edit dice, dice.below(12))
    story.report(:cut_again)
  }

  story.wander(edit dice, 1)
  running = story.run.outage.units.filter(it => it.is_running())
  needed = running.filter(
    used => running.any(it => it.needs(used) and it.machine.battery != used.machine.battery)
  )
  battery = (dice.choice(needed) else dice.choice(running))?.machine.battery
  id = copy (battery else plant.batteries[0].id)
  (story, id)
}

// Nothing goes wrong in these, so they get further.
fn Story.make_moves(edit self, edit dice: Rng, count: Int) {
  for _ in 0..count {
    moves = allowed_moves(@run).filter(it => it is not :move(:resume | :give_up, _))
    @report(dice.choice(moves) else return)
    @now += pick(edit dice, [0, 1, 45])
  }
}

fn draw_dead_battery(edit dice: Rng) -> Story {
  (before, battery) = draw_last_moment(edit dice)
  var story = before
  story.report(:battery_dead(battery))
  story.wander(edit dice, 2)
  if dice.chance(0.3) {
    story.report(:power_back)
    story.wander(edit dice, 4)
    story.report(:cut_again)
    story.wander(edit dice, 2)
  }

  story
}

fn restarted(take story: Story, edit dice: Rng) -> Story {
  story.report(:power_back)
  story.wander(edit dice, 3)
  story.report(:back_to_restart)
  story
}

fn Story.wander(edit self, edit dice: Rng, max_events: Int) {
  for _ in 0..dice.below(max_events + 1) {
    @report(draw_event(edit dice, @run))
    @now += pick(edit dice, [0, 1, 45, 60, 200])
  }
}

fn Story.report(edit self, event: Event) {
  if @run.apply(event, @now) { @log.push((@now, event)) }
}

fn allowed_moves(run: Run) -> List<Event> {
  var moves = List<Event>()
  for at in 0..run.outage.units.size {
    // A second chance of going dark keeps a shutdown moving.
    for move in Move.all[..] + [Move.confirm_off] {
      if run.outage.allows(move, at) { moves.push(:move(move, at)) }
    }
  }

  moves
}

fn draw_event(edit dice: Rng, run: Run) -> Event {
  outage = run.outage
  if run.seen_on is some(ticked) {
    id = dice.choice(outage.units)?.machine.id else return :back_to_restart
    return if dice.chance(0.7) { :seen(id, not ticked.has(id)) } else { :back_to_restart }
  }

  if not run.has_mains() and dice.chance(0.04) {
    return :battery_dead(pick(edit dice, outage.batteries).id)
  }

  match dice.below(10) {
    0 | 1 if run.cut is none => :power_cut
    0 | 1 => :reading(pick(edit dice, outage.batteries).id, dice.below(101))
    2 => :limit(pick(edit dice, outage.circuits).id, 500 + 50 * dice.below(30))
    3 | 4 if outage.phase == :restart => :compare
    3 if run.cut is not none => :correct_cut(dice.below(6))
    4 if dice.chance(0.5) => :set_at_once(1 + dice.below(4))
    else => dice.choice(allowed_moves(run)) else :power_cut
  }
}

fn pick<T: Copy + Owned>(edit dice: Rng, items: [T]) -> T { items[dice.below(items.size)] }

test "the generated plants have every feature often" {
  var dice = random.new(1)
  plants = List.filled_by(200, _ => draw_plant(edit dice))
  machines = plants.flat_map(it => it.machines)
  expect Kind.all.all(kind => machines.count(it => it.kind == kind) > 20)
  expect machines.count(it => it.relies_on.size > 1) > 20
  expect machines.count(it => not it.is_on) > 20
  expect plants.count(plant => plant.batteries.any(it => it.health < 50)) > 20
  expect plants.count(plant => plant.machines.any(it => plant.machines[0].needs(it.id))) > 20
  expect plants.any(it => it.machines.is_empty())
}

test "the generated outages have every mishap often" {
  var dice = random.new(1)
  stories = List.filled_by(200, _ => draw_shutdown(edit dice))
  expect stories.count(story => story.log.any(it => it.1 is :correct_cut(_))) > 10

  shutdowns = stories.map(it => it.run)
  expect shutdowns.count(run => run.cut is some(cut) and cut.readings.size > 0) > 10
  expect shutdowns.count(run => run.cut is some(cut) and cut.at > 0) > 10
  expect shutdowns.count(run => run.outage.units.count(it => it.state == :stopping) > 1) > 10
  expect shutdowns.count(run => run.urgent.size > 1) > 10
  expect shutdowns.count(run => run.at_once > 1) > 10

  restarts = List.filled_by(200, _ => draw_restart(edit dice).run.outage.units)
  expect restarts.count(units => units.any(it => it.state == :failed)) > 10
  expect restarts.count(units => units.any(it => it.state == :on and it.is_stray() and it.was_on()))
    > 10
  expect restarts.count(
    units => units.any(it => it.state == :on and it.is_stray() and not it.was_on())
  ) > 10
  expect restarts.count(units => units.any(it => it.state == :stopping)) > 10
  expect restarts.count(units => units.any(it => it.state == :starting)) > 10
  expect restarts.count(units => units.any(it => it.is_up() and it.went_dark is none)) > 10
}

test "the generated later cuts have every mishap often" {
  var dice = random.new(1)
  runs = List.filled_by(400, _ => draw_later_shutdown(edit dice).run)
  expect runs.all(it => it.outage.phase == :shutdown)
  expect runs.count(run => run.respite is some(respite) and respite.surges.size > 0) > 10
  expect runs.count(run => run.cut is some(cut) and cut.readings.size > 0) > 10

  shutdowns = runs.map(it => it.outage.units)
  expect shutdowns.count(units => units.any(it => it.state == :starting)) > 10
  expect shutdowns.count(units => units.any(it => it.state == :failed)) > 10
  expect shutdowns.count(
    units => units.any(it => it.state == :on and it.is_stray() and it.was_on())
  ) > 10
  expect shutdowns.count(
    units => units.any(it => it.state == :on and it.is_stray() and not it.was_on())
  ) > 10
  expect shutdowns.count(units => units.any(it => it.state == :stopping and it.is_stray())) > 10
}

test "the generated dead batteries have every mishap often" {
  var dice = random.new(1)
  shutdowns = List.filled_by(1500, _ => draw_dead_battery(edit dice).run.outage.units)
  expect shutdowns.count(units => units.any(it => it.lost_power and it.is_running())) > 10
  for state in [State.on, State.starting, State.stopping] {
    expect shutdowns.count(units => units.any(it => it.stray == :orphaned and it.state == state))
      > 10
  }
}

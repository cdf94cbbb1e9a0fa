// One shutdown and restart. No other file can change an Outage, so the page's three rules are
// claims on this type, and hold whatever the planners propose or the technician presses.
import json { Json }
import ./plant { Battery, Circuit, Id, Machine, Plant, Watts, max_machines }
import ./stored_unit { StoredUnit }

// Seconds since 1970.
pub type Time = Int

pub type Draw = Int where 0 <= it <= 1_000_000

// A machine that has `failed` didn't come up, and has been switched off again.
pub type State = on | stopping | off | starting | failed
pub type Phase = shutdown | restart

// A stray is running, though it was off beforehand or has been without something that it needs. It
// was `found` so on Compare, or `orphaned` by another machine's dead battery. It draws its watts,
// but nothing can be started on the strength of it until it has been checked.
pub type Stray = found | orphaned

// A machine, the circuit that its power cable leads back to, and how it's doing. `state` is only
// about its power, so a stray is `on`, `stopping` or `starting` like any other machine.
// `since_before_stop` is kept in case its latest shutdown is taken back. It has `lost_power` if its
// own battery has ever died under it.
pub data Unit {
  machine: Machine,
  circuit: Id,
  state: State,
  stray: Stray? = none,
  since: Time,
  since_before_stop: Time? = none,
  went_dark: Time? = none,
  lost_power: Bool = false,
}

pub Unit is StandIn {
  fn stand_in(self) -> StoredUnit { StoredUnit(self) }
  fn from_stand_in(take stored: StoredUnit) -> Unit? { stored.unit() }
}

pub fn Unit.was_on(self) -> Bool { @machine.is_on }
pub fn Unit.is_running(self) -> Bool { @state is not :off | :failed }
pub fn Unit.is_changing(self) -> Bool { @state is :stopping | :starting }
pub fn Unit.is_stray(self) -> Bool { @stray is not none }

// Whether others can rely on it, and it counts as back.
pub fn Unit.is_up(self) -> Bool {
  // The first rule is stated with this, so a slip here would weaken that unseen.
  claim result == (@state == :on and @stray is none)

  @state == :on and not @is_stray()
}

// Whether it's dark, or soon will be.
pub fn Unit.needs_start(self) -> Bool { @state is :off | :failed | :stopping }

pub fn Unit.needs(self, other: Unit) -> Bool { @machine.needs(other.machine.id) }

pub fn Unit.runs_on(self, battery: Id) -> Bool { @machine.battery == battery and @is_running() }

// This is none while the machine is running, and if it has been off all along.
pub fn Unit.dark_since(self) -> Time? {
  match @state {
    :off => @went_dark
    :failed => @since
    else => none
  }
}

pub fn Unit.draw(self) -> Draw {
  // No machine that has power is left out of a load, and no surge is.
  claim if @state is not :off | :failed { result >= @machine.watts }
  claim if @state == :starting { result == @machine.start_watts }

  // Nor is a start held up by watts that nothing draws.
  claim if @state != :starting { result <= @machine.watts }
  claim if @state is :off | :failed { result == 0 }

  match @state {
    :on | :stopping => @machine.watts
    :starting => @machine.start_watts
    :off | :failed => 0
  }
}

fn Unit.draw_on(self, circuit: Id) -> Draw {
  // Every surge counts in full on its own circuit, however many overlap.
  claim if @circuit == circuit and @state == :starting { result == @machine.start_watts }
  claim if @circuit == circuit and @state is not :off | :failed { result >= @machine.watts }

  if @circuit == circuit { @draw() } else { 0 }
}

pub fn load_on(units: [Unit], circuit: Id) -> Int {
  require units.size <= max_machines
  claim never panics
  claim result == units.sum(unit => unit.draw_on(circuit))

  var load = 0
  for at, unit in units {
    invariant 0 <= load <= at * 1_000_000

    load += unit.draw_on(circuit)
  }

  load
}

// After a second cut, `running_at_cut` has the machines that the latest shutdown began with. If a
// battery has died in that shutdown, `survivors` has those that were left.
pub type Outage {
  pub readonly circuits: List<Circuit>,
  pub readonly batteries: List<Battery>,
  pub readonly units: List<Unit>,
  pub readonly phase: Phase,
  pub readonly running_at_cut: Set<Id>? = none,
  pub readonly survivors: Set<Id>? = none,
}
  claim @units.size <= max_machines
  // Each machine counts toward the circuit that its battery is plugged into, which has a limit.
  // allow(slow-guard): There are at most max_machines.
  claim every unit in @units {
    circuit_behind(unit.machine, @batteries) == unit.circuit
      and any circuit in @circuits { circuit.id == unit.circuit }
  }
  // Whatever a running machine relies on is fully on, and hasn't even begun to shut down. A stray
  // may be doing without something, but even it is never about to lose anything.
  // allow(slow-guard): There are at most max_machines.
  claim every user in @units {
    every used in @units {
      if user.is_running() and user.needs(used) {
        if user.is_stray() { used.state != :stopping } else { used.is_up() }
      }
    }
  }
  // While any machine starts, all that's drawn from its circuit is within the limit.
  // allow(slow-guard): There are at most max_machines.
  claim every circuit in @circuits {
    every unit in @units {
      if unit.state == :starting and unit.circuit == circuit.id {
        load_on(@units, circuit.id) <= circuit.limit
      }
    }
  }
  // A machine that was off beforehand is never started, though it may be found running.
  claim every unit in @units {
    unit.was_on() or unit.state == :off or (unit.is_stray() and unit.state != :starting)
  }
  // A stray is running. One that was found so had finished starting, and is on until it's stopped.
  claim every unit in @units {
    match unit.stray {
      none => true
      some(:orphaned) => unit.is_running()
      some(:found) =>
        unit.state == :on or (unit.state == :stopping and unit.since_before_stop is not none)
    }
  }
  // Only the technician's own report makes a stray.
  claim every method except [record_seen, lose_battery] {
    every at, unit in @units {
      if unit.is_stray() { (old @units).get(at) is some(before) and before.is_stray() }
    }
  }
  // Only a dead battery marks a machine as having lost power, and nothing takes the mark away.
  claim every method except [lose_battery] { has_same_marks(old self, self) }
  // No step changes the roll call or moves a cable.
  claim every method { is_same_outage(old self, self) }

pub Outage is Json

pub spec fn is_same_outage(before: Outage, after: Outage) -> Bool {
  after.batteries == before.batteries
    and after.units.size == before.units.size
    and every at, unit in before.units { after.units[at].machine == unit.machine }
}

pub spec fn has_same_marks(before: Outage, after: Outage) -> Bool {
  after.units.size == before.units.size
    and every at, unit in before.units { after.units[at].lost_power == unit.lost_power }
}

pub spec fn dies_with(unit: Unit, battery: Id) -> Bool {
  unit.machine.battery == battery and unit.state is :on | :stopping | :starting
}

// What becomes of a machine when a battery dies, whether or not that's its own.
pub spec fn is_aftermath(before: Unit, after: Unit, battery: Id, now: Time) -> Bool {
  if dies_with(before, battery) {
    after
      == Unit { ..before, state: :off, stray: none, since: now, went_dark: now, lost_power: true }
  } else {
    after == before or (not before.is_stray() and after == Unit { ..before, stray: :orphaned })
  }
}

// Follows a machine's power cable back through its battery.
pub fn circuit_behind(machine: Machine, batteries: [Battery]) -> Id? {
  claim if result is some(id) {
    any battery in batteries { battery.id == machine.battery and battery.circuit == id }
  }

  batteries.first_where(it => it.id == machine.battery)?.circuit
}

// Returns a machine that's said to be on, and one that it needs which is said to be off.
pub fn contradiction(machines: [Machine]) -> (Machine, Machine)? {
  claim (result is none) == every user in machines {
    every used in machines {
      if user.is_on and user.needs(used.id) { used.is_on }
    }
  }

  for user in machines {
    for used in machines {
      if user.is_on and not used.is_on and user.needs(used.id) { return (user, used) }
    }
  }

  none
}

// Takes the roll call. The outage has its own copy of the plant from here on.
pub fn Outage.begin(plant: Plant, now: Time) -> Outage? {
  claim if result is some(outage) {
    outage.circuits == plant.circuits
      and outage.batteries == plant.batteries
      and outage.phase == :shutdown
      and outage.units.size == plant.machines.size
      and every at, unit in outage.units { is_fresh(unit, plant.machines[at]) }
  }

  claim (result is not none)
    == (plant.machines.size <= max_machines
      and contradiction(plant.machines) is none
      and every machine in plant.machines {
        any circuit in plant.circuits { circuit_behind(machine, plant.batteries) == circuit.id }
      })

  if plant.machines.size > max_machines or contradiction(plant.machines) is not none { return none }
  var units = List<Unit>()
  for machine in plant.machines {
    circuit = try circuit_behind(machine, plant.batteries)
    if plant.circuit(circuit) is none { return none }
    state: State = if machine.is_on { :on } else { :off }
    units.push(Unit { machine, circuit, state, since: now })
  }

  Outage { circuits: plant.circuits, batteries: plant.batteries, units, phase: :shutdown }
}

spec fn is_fresh(unit: Unit, machine: Machine) -> Bool {
  unit.machine == machine
    and not unit.lost_power
    and not unit.is_stray()
    and unit.state == if machine.is_on { State.on } else { State.off }
}

// What the technician can say of one machine. `resume` takes back a shutdown that has begun.
pub type Move = stop | resume | confirm_off | start | confirm_on | give_up

table Move.leads_to(self) -> State {
  :stop                  => :stopping
  :resume or :confirm_on => :on
  :confirm_off           => :off
  :start                 => :starting
  :give_up               => :failed
}

pub fn Outage.allows(self, move: Move, at: Size) -> Bool {
  // Only the rules ever stand in the way of a stop or a start.
  claim if move == :stop and @units.get(at) is some(unit) {
    result
      == (@phase == :shutdown
        and unit.state == :on
        and every user in @units { not (user.is_running() and user.needs(unit)) })
  }

  claim if move == :start and @units.get(at) is some(unit) {
    result
      == (@phase == :restart
        and unit.machine.is_on
        and unit.state is :off | :failed
        and every used in @units { used.is_up() or not unit.needs(used) }
        and every circuit in @circuits {
          if circuit.id == unit.circuit {
            load_on(@units, circuit.id) + unit.machine.start_watts <= circuit.limit
          }
        })
  }

  unit = @units.get(at) else return false
  match move {
    :stop => @phase == :shutdown and unit.state == :on and not @is_needed(unit)
    :resume | :confirm_off => unit.state == :stopping
    :start => @phase == :restart
      and unit.was_on()
      and not unit.is_running()
      and is_supplied(unit, @units)
      and @has_room(unit)
    :confirm_on if unit.state == :on =>
      unit.is_stray() and unit.was_on() and is_supplied(unit, @units)
    :confirm_on | :give_up => unit.state == :starting
  }
}

pub fn Outage.stoppable(self) -> List<Size> {
  claim every at in result { at < @units.size }
  claim every at in 0..@units.size {
    result.count(it => it == at) == if @allows(:stop, at) { 1 } else { 0 }
  }

  var found = List<Size>()
  for at in 0..@units.size {
    if @allows(:stop, at) { found.push(at) }
  }

  found
}

fn Outage.is_needed(self, unit: Unit) -> Bool {
  @units.any(other => other.is_running() and other.needs(unit))
}

fn is_supplied(unit: Unit, units: [Unit]) -> Bool {
  units.all(other => other.is_up() or not unit.needs(other))
}

fn Outage.has_room(self, unit: Unit) -> Bool {
  peak = load_on(@units, unit.circuit) + unit.machine.start_watts
  @circuits.all(circuit => circuit.id != unit.circuit or peak <= circuit.limit)
}

// A machine stops being a stray when it goes dark, or is reported up with all that it needs.
fn Outage.ends_straying(self, move: Move, at: Size) -> Bool {
  if not @units[at].is_stray() { return false }
  move is :confirm_off | :give_up or (move == :confirm_on and is_supplied(@units[at], @units))
}

// Returns false, and changes nothing, if the move isn't allowed.
pub fn Outage.make(edit self, move: Move, at: Size, now: Time) -> Bool {
  claim result == old @allows(move, at)

  // Nobody loses the switch that they reach a machine through, while that machine has any power.
  claim if result and move == :stop {
    every user in @units {
      if user.machine.switch == @units[at].machine.id { user.state is :off | :failed }
    }
  }

  // No machine gets power without its surge being counted.
  claim if result and not (old @units)[at].is_running() { @units[at].state == :starting }

  // Not even a stray sees what it relies on go dark, unless that never came up.
  claim if result and not @units[at].is_running() and (old @units)[at].state != :starting {
    every user in @units { not (user.is_running() and user.needs(@units[at])) }
  }

  // A machine counts as off, or as up, only once the technician has said so.
  claim if result {
    (@units[at].state is :off | :failed) == (move is :confirm_off | :give_up)
  }

  claim if result {
    @units[at].is_up()
      == ((move == :confirm_on and is_supplied((old @units)[at], old @units))
        or (move == :resume and not (old @units)[at].is_stray()))
  }

  claim if result {
    @units[at].state == move.leads_to()
      and @units[at].stray
        == if old @ends_straying(move, at) { none } else { (old @units)[at].stray }
  } else {
    identical(self, old self)
  }

  claim identical(@circuits, old @circuits) and @units.size == old @units.size
  claim every i, before in old @units {
    @units[i].machine == before.machine
      and @units[i].circuit == before.circuit
      and (i == at or (@units[i].state == before.state and @units[i].stray == before.stray))
  }

  if not @allows(move, at) { return false }
  ends_straying = @ends_straying(move, at)
  edit unit = @units[at]
  unit.state = move.leads_to()
  if ends_straying { unit.stray = none }
  if move == :stop { unit.since_before_stop = unit.since }
  unit.since = if move == :resume { unit.since_before_stop else now } else { now }
  if move == :confirm_off { unit.went_dark = now }
  true
}

// Begins to shut down all of these, or none if any may not be stopped.
pub fn Outage.stop_all(edit self, positions: [Size], now: Time) -> Bool {
  claim result == every at in positions { (old self).allows(:stop, at) }
  claim if not result { identical(self, old self) }
  claim identical(@circuits, old @circuits) and @phase == old @phase
  claim @units.size == old @units.size and every at, before in old @units {
    @units[at].state == if result and positions.has(at) { State.stopping } else { before.state }
      and @units[at].stray == before.stray
  }

  if not positions.all(at => @allows(:stop, at)) { return false }
  for at in positions { _ = @make(:stop, at, now) }
  true
}

// Takes the technician's word that a battery has given out. Whatever relied on its machines still
// has power, and carries on as an orphan.
pub fn Outage.lose_battery(edit self, battery: Id, now: Time) {
  claim identical(@circuits, old @circuits) and @phase == old @phase
  claim @units.size == old @units.size
  claim every at, before in old @units { is_aftermath(before, @units[at], battery, now) }

  // No machine becomes a stray while it has all that it needs.
  claim every at, before in old @units {
    if @units[at].is_stray() and not before.is_stray() { not is_supplied(before, @units) }
  }

  for edit unit in @units {
    if unit.runs_on(battery) {
      (unit.state, unit.stray) = (:off, none)
      (unit.since, unit.went_dark, unit.lost_power) = (now, now, true)
    }
  }

  while @units.find_where(it => is_newly_orphaned(it, @units)) is some(at) {
    @units[at].stray = :orphaned
  }

  @survivors = Set.of(@running_ids())
}

fn is_newly_orphaned(unit: Unit, units: [Unit]) -> Bool {
  unit.is_running() and not unit.is_stray() and not is_supplied(unit, units)
}

// The power may come back before the shutdown is over, and then what's still on stays on. A start
// that failed before this restart is planned afresh.
pub fn Outage.begin_restart(edit self) {
  claim @units.size == old @units.size and identical(@circuits, old @circuits)
  claim every at, before in old @units {
    @units[at] == if before.state == :failed { Unit { ..before, state: :off } } else { before }
  }

  claim @phase == :restart

  for edit unit in @units {
    if unit.state == :failed { unit.state = :off }
  }

  @phase = :restart
}

// Every machine carries on as it was, even if it's starting or shutting down.
pub fn Outage.shut_down_again(edit self) {
  claim identical(@units, old @units) and identical(@circuits, old @circuits)
  claim @phase == :shutdown
  claim every unit in @units { @is_in_shutdown(unit) or not unit.is_running() }

  @running_at_cut = Set.of(@running_ids())
  @survivors = none
  @phase = :shutdown
}

// Whether the machine was running when the latest shutdown began.
pub fn Outage.is_in_shutdown(self, unit: Unit) -> Bool {
  @running_at_cut?.has(unit.machine.id) else unit.was_on()
}

// Whether it was running when that shutdown began, or else when a battery last died in it.
pub fn Outage.is_planned_for(self, unit: Unit) -> Bool {
  @survivors?.has(unit.machine.id) else @is_in_shutdown(unit)
}

// When each unit went dark, or `now` if it hasn't.
pub fn Outage.dark_times(self, now: Time) -> List<Time> {
  @units.map(it => it.dark_since() else now)
}

pub fn Outage.running_ids(self) -> List<Id> {
  @units.filter(it => it.is_running()).map(it => it.machine.id)
}

// Corrects a limit that was entered wrongly, unless a start that's under way would then exceed it.
pub fn Outage.set_limit(edit self, circuit: Id, limit: Watts) -> Bool {
  claim identical(@units, old @units) and @phase == old @phase
  claim result
    == (old @circuits.any(it => it.id == circuit)
      and (load_on(@units, circuit) <= limit or not @is_starting_on(circuit)))
  claim if not result { identical(self, old self) }

  // A wrong limit stays in force only while a start that can't be called back is under way there.
  claim if not result and old @circuits.any(it => it.id == circuit) {
    any unit in @units { unit.circuit == circuit and unit.state == :starting }
  }

  claim @circuits.size == old @circuits.size
  claim every at, before in old @circuits {
    @circuits[at]
      == if result and before.id == circuit { Circuit { ..before, limit } } else { before }
  }

  if not @circuits.any(it => it.id == circuit) { return false }
  if @is_starting_on(circuit) and limit < load_on(@units, circuit) { return false }
  for edit entered in @circuits {
    if entered.id == circuit { entered.limit = limit }
  }

  true
}

fn Outage.is_starting_on(self, circuit: Id) -> Bool {
  @units.any(it => it.circuit == circuit and it.state == :starting)
}

// Takes the technician's word for which machines are running.
pub fn Outage.record_seen(edit self, seen_on: [Id], now: Time) {
  claim identical(@circuits, old @circuits) and @phase == old @phase
  claim every unit in @units { unit.is_running() == seen_on.has(unit.machine.id) }
  claim every unit in @units {
    if unit.is_stray() { not unit.was_on() or not is_supplied(unit, @units) }
  }

  for edit unit in @units {
    is_seen = seen_on.has(unit.machine.id)
    if is_seen != unit.is_running() { unit.since = now }
    unit.stray = if is_seen and not unit.was_on() { :found } else { none }
    if is_seen {
      unit.state = :on
    } else if unit.is_running() {
      unit.state = :off
      unit.went_dark = now
    }
  }

  prove every unit in @units { not (unit.is_stray() and unit.was_on()) }
  while @units.find_where(it => it.is_up() and not is_supplied(it, @units)) is some(at) {
    invariant every unit in @units { not unit.is_changing() }
    invariant every unit in @units {
      if unit.is_stray() and unit.was_on() { not is_supplied(unit, @units) }
    }

    @units[at].stray = :found
  }
}

// The positions of the machines to restart. `ranks` can change their order, and nothing else.
pub fn Outage.restart_list(self, ranks: [Int]) -> List<Size> {
  require ranks.size == @units.size
  claim every at in result { at < @units.size }
  claim every at, unit in @units {
    result.count(it => it == at) == if unit.was_on() { 1 } else { 0 }
  }

  var list = List<Size>()
  for at, unit in @units {
    if unit.was_on() { list.push(at) }
  }

  list.sort_by(at => ranks[at])
  list
}

pub fn Outage.positions_where(self, is_wanted: pure fn(Unit) -> Bool) -> List<Size> {
  claim every at in result { at < @units.size }
  claim every at, unit in @units {
    result.count(it => it == at) == if is_wanted(unit) { 1 } else { 0 }
  }

  var found = List<Size>()
  for at, unit in @units {
    if is_wanted(unit) { found.push(at) }
  }

  found
}

pub fn Outage.plant(self) -> Plant {
  Plant { circuits: @circuits, batteries: @batteries, machines: @units.map(it => it.machine) }
}

pub fn Outage.names(self, positions: [Size]) -> List<Text> {
  positions.map(at => @units[at].machine.name)
}

pub fn Outage.circuit_of(self, unit: Unit) -> Circuit {
  @circuits.first_where(it => it.id == unit.circuit) else panic("each unit's circuit is listed")
}

// When a shutdown or a start that's under way should be over. A stray that's on only has to be
// checked.
pub fn Unit.due(self) -> Time {
  if @state == :on { return @since }
  @since + 60 * if @state == :stopping { @machine.stop_minutes } else { @machine.start_minutes }
}

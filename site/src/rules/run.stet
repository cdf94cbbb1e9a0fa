// An outage as the technician reports it, from the roll call on.
import json { Json }
import ./charge { Cut, Reading, Respite }
import ./comeback { Comeback }
import ./outage { Move, Outage, State, Time, dies_with, is_aftermath }
import ./plant { AtOnce, Battery, Circuit, Id, Percent, Watts }
import ./shutdown

// `cut` is the latest, and `urgent` has the batteries that its shutdown has been favoring. There's
// a `respite` once the power has come back. Once the restart is over, `seen_on` has the machines
// that answered the second roll call. A rehearsal has its own clock. `at_once` begins as the
// plant's. `comebacks` has one for each unit, and only `apply` can change the outage, which keeps
// the two in step.
pub type Run {
  pub readonly outage: Outage,
  pub cut: Cut? = none,
  pub respite: Respite? = none,
  pub urgent: List<Id> = [],
  pub seen_on: List<Id>? = none,
  pub rehearsal_time: Time? = none,
  pub at_once: AtOnce = 1,
  pub comebacks: List<Comeback> = [],
}

pub Run is Json

pub fn Run.new(take outage: Outage, at_once: AtOnce = 1) -> Run {
  comebacks =
    outage.units.map(it => if it.is_running() { Comeback.untimed } else { Comeback.awaited })
  Run { outage, at_once, comebacks }
}

pub type Stage = shutdown | restart | compare(seen_on: [Id])

pub type MinutesAgo = Int where 0 <= it <= 1440, "Enter whole minutes, from 0 to 1,440."

// Why the power can't have been cut when the technician says.
pub type Objection = after_reading(battery: Id) | before_power_back

pub type Event =
  | move(Move, Size)
  | stop_all(List<Size>)
  | power_cut
  | correct_cut(MinutesAgo)
  | power_back
  | cut_again
  | reading(Id, Percent)
  | battery_dead(Id)
  | limit(Id, Watts)
  | set_at_once(AtOnce)
  | compare
  | seen(Id, Bool)
  | back_to_restart

// Returns false if the event was refused.
pub fn Run.apply(edit self, event: Event, now: Time) -> Bool {
  require @comebacks.size == @outage.units.size

  // --- Stops and starts ---

  // Nothing that happens later changes the record of what was on beforehand.
  claim @outage.units.size == old @outage.units.size
  claim every at, before in old @outage.units { @outage.units[at].machine == before.machine }

  // Only an open comparison holds up a move that the outage allows.
  claim if event is :move(move, at) {
    result == (old @seen_on is none and old @outage.allows(move, at))
  }

  // One press stops just the machines that it was for, or none if any may not be stopped.
  claim if event is :stop_all(shown) {
    result == (old @seen_on is none and every at in shown { (old @outage).allows(:stop, at) })
      and every at, before in old @outage.units {
        @outage.units[at].state
            == if result and shown.has(at) { State.stopping } else { before.state }
          and @outage.units[at].stray == before.stray
      }
  }

  // --- Cuts, and the power's coming back ---

  // The restart begins when the technician says that the power is back, and at no other time. Only
  // another cut ends it, and that's never refused in a real outage.
  claim @outage.phase == match event {
    :power_back => :restart
    :cut_again if @rehearsal_time is none => :shutdown
    else => old @outage.phase
  }

  // Such a cut is timed from the press, and has no readings yet.
  claim if event == :cut_again and result { @cut == Cut { at: now } and @seen_on is none }

  // A cut is corrected to just the time given, unless a reading shows that it had come by then, or
  // the power hadn't yet come back from the one before.
  claim if event is :correct_cut(minutes) and old @cut is some(before) {
    result
        == (@outage.phase == :shutdown
          and every _, reading in before.readings { now - 60 * minutes <= reading.at }
          and (@respite?.began else now - 60 * minutes) <= now - 60 * minutes)
      and @cut is some(after)
      and after.readings == before.readings
      and after.at == if result { now - 60 * minutes } else { before.at }
  }

  // --- The batteries' charge ---

  // Neither another cut nor an earlier one raises a battery's charge.
  claim if event == :cut_again and old @respite is not none {
    every battery in @outage.batteries { @energy(battery, now) <= old @energy(battery, now) }
  }

  claim if event is :correct_cut(_) and old @cut is some(before) and @cut is some(after) {
    if after.at <= before.at and @outage.phase == :shutdown {
      every battery in @outage.batteries { @energy(battery, now) <= old @energy(battery, now) }
    }
  }

  // Nor does the mains. A battery holds what it had when the power came back, until it's cut again.
  claim if event == :power_back and old @outage.phase == :shutdown {
    every battery in @outage.batteries {
      @outage.batteries.any(it => it.id == battery.id and it != battery)
        or @energy(battery, now) == old @energy(battery, now)
    }
  }

  claim if old @outage.phase == :restart and old @respite is some(before) {
    @respite is some(after) and after.energies == before.energies and after.began == before.began
  }

  // --- A dead battery ---

  // A battery can be said to be dead in any real cut, while it has a machine running. Those
  // machines are then off, and it reads 0%.
  claim if event is :battery_dead(dead) {
    result
      == (@rehearsal_time is none
        and @outage.phase == :shutdown
        and old @cut is not none
        and any unit in old @outage.units { dies_with(unit, dead) })
  }

  claim if event is :battery_dead(dead) and result {
    @cut?.readings.get(dead) == Reading { percent: 0, at: now }
      and every at, before in old @outage.units {
        is_aftermath(before, @outage.units[at], dead, now)
      }
  }

  // That counts no machine on another battery as off, and leaves the other charges alone.
  claim if event is :battery_dead(dead) {
    every at, before in old @outage.units {
      before.machine.battery == dead or @outage.units[at].is_running() == before.is_running()
    }
  }

  claim if event is :battery_dead(dead) and result {
    every battery in @outage.batteries {
      battery.id == dead or @energy(battery, now) == old @energy(battery, now)
    }
  }

  // A machine is marked exactly when it was running as its battery was said to be dead.
  claim every at, before in old @outage.units {
    @outage.units[at].lost_power
      == (before.lost_power
        or (result and event is :battery_dead(dead) and dies_with(before, dead)))
  }

  // --- When a machine came back ---

  claim @comebacks.size == @outage.units.size

  // A machine gets the time that it came back while it's up, and keeps it until it goes dark again.
  claim every at, unit in @outage.units {
    if not unit.is_running() {
      @came_back()[at] is none
    } else {
      @came_back()[at] == old @came_back()[at]
        or (old @came_back()[at] is none and unit.is_up() and @came_back()[at] == now)
    }
  }

  // --- Limits, and the number at once ---

  // A limit changes only when the technician corrects that one, and to what was entered.
  claim @outage.circuits.size == old @outage.circuits.size
  claim every at, before in old @outage.circuits {
    @outage.circuits[at] == match event {
      :limit(id, limit) if result and id == before.id => Circuit { ..before, limit }
      else => before
    }
  }

  // The number at once changes only when the technician says, so it lasts through later cuts.
  claim @at_once == match event {
    :set_at_once(number) if @outage.phase == :shutdown => number
    else => old @at_once
  }

  // Stops that are under way carry on.
  claim if event is :set_at_once(_) { @outage == old @outage }

  // --- Compare ---

  // Compare is never open during a shutdown.
  claim if old @seen_on is none or old @outage.phase == :restart {
    @seen_on is none or @outage.phase == :restart
  }

  // Nothing is started between the second roll call and the outage hearing of it.
  claim if old @seen_on is some(ticked) {
    if @seen_on is none {
      every unit in @outage.units {
        if ticked.has(unit.machine.id) {
          unit.draw() >= unit.machine.watts
        } else {
          not unit.is_running()
        }
      }
    } else if old @outage.phase == :restart {
      @outage.units == old @outage.units
    }
  }

  // A tick changes only when the technician changes that one.
  claim if old @seen_on is some(before) and @seen_on is some(after) {
    every id: Id {
      after.has(id)
        == if event is :seen(machine, is_on) and machine == id { is_on } else { before.has(id) }
    }
  }

  // That roll call begins with every running machine ticked, and never in the middle of a surge.
  claim if old @seen_on is none and @seen_on is some(ticked) {
    every unit in @outage.units {
      not unit.is_changing() and (ticked.has(unit.machine.id) or not unit.is_running())
    }
  }

  is_accepted = @take_event(event, now)
  @note_comebacks(now)
  is_accepted
}

fn Run.take_event(edit self, event: Event, now: Time) -> Bool {
  match event {
    :move(move, at) if @seen_on is none => {
      if move == :stop { @urgent = @shutdown_plan(now).urgent }
      if @outage.allows(move, at) { @note_move(move, at, now) }
      return @outage.make(move, at, now)
    }
    :stop_all(shown) if @seen_on is none => {
      @urgent = @shutdown_plan(now).urgent
      return @outage.stop_all(shown, now)
    }
    :power_cut if @cut is none => @cut = Cut { at: now }
    :correct_cut(minutes) => return @move_cut(now - 60 * minutes)
    :power_back => if @outage.phase == :shutdown { @begin_restart(now) }
    :cut_again if @can_cut_again() => {
      if @seen_on.take() is some(ticked) { @outage.record_seen(ticked, now) }
      @outage.shut_down_again()
      (@cut, @urgent) = (Cut { at: now }, [])
    }
    :reading(battery, percent) if @outage.phase == :shutdown => if edit @cut is some(cut) {
      cut.readings[battery] = Reading { percent, at: now }
    } else {
      return false
    }
    :battery_dead(battery) if @can_say_dead(battery) => {
      spec before = @outage
      edit cut = @cut else panic("the power has been cut")
      cut.readings[battery] = Reading { percent: 0, at: now }
      @outage.lose_battery(battery, now)
      proof charge.others_keep_their_loads(battery, before, @outage, @respite, now)

      // Another battery may have been weak only because it had to wait for this one's machines.
      @urgent = []
    }
    :limit(circuit, watts) => return @outage.set_limit(circuit, watts)
    :set_at_once(number) if @outage.phase == :shutdown => {
      // Which batteries are weak depends on the timetable.
      if number != @at_once { @urgent = [] }
      @at_once = number
    }
    :compare if @can_compare() => @seen_on = @outage.running_ids()
    :seen(machine, is_on) => {
      var ids = (@seen_on else return false).filter(it => it != machine)
      if is_on { ids.push(machine) }
      @seen_on = ids
    }
    :back_to_restart => @outage.record_seen(@seen_on.take() else return false, now)
    else => return false
  }

  true
}

// Nothing is started in the first shutdown, which has no respite.
fn Run.note_move(edit self, move: Move, at: Size, now: Time) {
  edit respite = @respite else return
  if move == :start { respite.has_started = true }
  if @outage.units[at].state == :starting { respite.end_surge(@outage.units[at], now) }
}

fn Run.begin_restart(edit self, now: Time) {
  energies = Map.of(@outage.batteries, it => (it.id, @energy(it, now)))
  @respite = Respite { began: now, energies }
  @outage.begin_restart()
}

// The watt-seconds that a battery is thought to have.
fn Run.energy(self, battery: Battery, now: Time) -> Int {
  if @has_mains() { return max(0, charge.held(battery, @respite)) }
  drain = charge.drain(battery, @outage, @cut, @outage.dark_times(now), now, respite: @respite)
  max(0, drain.energy_at(now))
}

pub fn Run.can_cut_again(self) -> Bool { @outage.phase == :restart and @rehearsal_time is none }

pub fn Run.can_say_dead(self, battery: Id) -> Bool {
  @rehearsal_time is none and not @has_mains() and @outage.units.any(it => it.runs_on(battery))
}

fn Run.move_cut(edit self, time: Time) -> Bool {
  claim identical(self, Run { ..old self, cut: @cut, urgent: @urgent })

  if @has_mains() or @objection_to_cut_at(time) is not none { return false }
  edit cut = @cut else return false

  // A battery may have been favored only because the cut was put too early.
  if time > cut.at { @urgent = [] }
  cut.at = time
  true
}

pub fn Run.objection_to_cut_at(self, time: Time) -> Objection? {
  claim if @cut is some(cut) {
    (result is none)
      == ((@respite?.began else time) <= time
        and every _, reading in cut.readings { time <= reading.at })
  }

  if @respite is some(respite) and time < respite.began { return :before_power_back }
  for battery, reading in try @cut?.readings {
    if reading.at < time { return :after_reading(battery) }
  }

  none
}

fn Run.can_compare(self) -> Bool {
  @seen_on is none and @outage.phase == :restart and not @outage.units.any(it => it.is_changing())
}

// When each unit was first counted as up, after it last went dark.
pub fn Run.came_back(self) -> List<Time?> { @comebacks.map(it => it.time()) }

fn Run.note_comebacks(edit self, now: Time) {
  claim identical(self, Run { ..old self, comebacks: @comebacks })

  units = @outage.units
  @comebacks = List.filled_by(units.size, at => @comebacks[at].after(units[at], now))
}

pub fn Run.stage(self) -> Stage {
  if @seen_on is some(ticked) { return :compare(ticked) }
  if @outage.phase == :restart { :restart } else { :shutdown }
}

// Whether the technician has started a machine since the power last came back.
pub fn Run.has_started(self) -> Bool { @respite?.has_started == true }

// Whether this is a real outage's first shutdown, and the cut hasn't been reported.
pub fn Run.awaits_cut(self) -> Bool {
  @cut is none and @outage.phase == :shutdown and @rehearsal_time is none
}

pub fn Run.has_mains(self) -> Bool { @cut is none or @outage.phase == :restart }

pub fn Run.shutdown_plan(self, now: Time) -> shutdown.Plan {
  shutdown.plan(@outage, @cut, now, already_urgent: @urgent, respite: @respite, at_once: @at_once)
}

// A machine that's overdue keeps its place, and one that's starting takes none.
pub fn Run.free_places(self) -> Size {
  max(0, @at_once - @outage.units.count(it => it.state == :stopping))
}

// The machines to stop now. The plan can change which they are, but not how many.
pub fn Run.offered(self, plan: shutdown.Plan) -> List<Size> {
  spec taken = @outage.units.count(it => it.state == :stopping) + result.size

  // No stop is offered while the technician's number are already shutting down.
  claim result.is_empty() or taken <= @at_once

  // No place is left free while a machine could be stopped.
  claim taken >= @at_once
    or every at in 0..@outage.units.size { result.has(at) or not @outage.allows(:stop, at) }

  // Nothing is offered twice, or while a running machine relies on it, however overdue that is.
  claim every at in result {
    result.count(it => it == at) == 1
      and @outage.allows(:stop, at)
      and every user in @outage.units { not (user.is_running() and user.needs(@outage.units[at])) }
  }

  stoppable = @outage.stoppable()
  first_of(stoppable, @free_places(), plan.steps.map(it => it.at))
}

// Up to `limit` of the positions, in the given order.
fn first_of(positions: [Size], limit: Size, order: [Size]) -> List<Size> {
  claim result.size == min(limit, positions.size)
  claim every at in result { positions.has(at) }
  claim every at: Size {
    result.count(it => it == at) <= positions.count(it => it == at)
  }

  claim if positions.size <= limit {
    every at in positions { result.has(at) }
  }

  positions.sorted_by(at => order.find(at) else order.size)[..min(limit, positions.size)]
}

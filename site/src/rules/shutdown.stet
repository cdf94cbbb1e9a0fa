// Plans the rest of a shutdown, one machine at a time, and brings forward those on weak batteries.
// A plan is only advice, since the Outage decides whether each step may be taken.
import ./charge { Cut, Drain }
import ./outage { Outage, Time }
import ./plant { Battery, Id }

// A battery is weak if its last machine would go dark with less than this left.
pub const reserve_percent = 25

// `sake_of` names the battery that the machine was brought forward for.
pub data Step { key at: Size, begins: Time, ends: Time, sake_of: Text? = none }

// Once a battery is `clear`, nothing is left running on it.
pub type Outlook = clear | enough | tight | runs_out

// `clear_at` is when the battery's last machine goes dark.
pub data Forecast { battery: Battery, drain: Drain, clear_at: Time, watts: Int }

// `urgent` has the batteries whose machines go first, in order. `usual` has the forecasts for the
// usual order, to compare with.
pub data Plan {
  steps: List<Step>,
  urgent: List<Id>,
  forecasts: List<Forecast>,
  usual: List<Forecast>,
}

pub fn Forecast.spare_energy(self) -> Int { @drain.energy_at(@clear_at) }

pub fn Forecast.percent_at(self, time: Time) -> Int {
  max(0, @drain.energy_at(time)) * 100 / max(1, @battery.capacity())
}

pub fn Forecast.outlook(self) -> Outlook {
  if @watts == 0 { return :clear }
  if @spare_energy() <= 0 { return :runs_out }
  if @percent_at(@clear_at) < reserve_percent { :tight } else { :enough }
}

pub fn Forecast.is_weak(self) -> Bool { @outlook() is :tight | :runs_out }

pub fn Forecast.seconds_left(self, now: Time) -> Int? {
  charge.seconds_left(@drain.energy_at(now), @watts)
}

// How far below its reserve the battery ends up, in thousandths of its capacity.
fn Forecast.shortfall(self) -> Int {
  if not @is_weak() { return 0 }
  reserve_percent * 10 - @spare_energy() * 1000 / max(1, @battery.capacity())
}

// One more battery running out is worse than any shortfall.
fn risk(forecasts: [Forecast]) -> (Int, Int) {
  (forecasts.count(it => it.outlook() == :runs_out), forecasts.sum(it => it.shortfall()))
}

// Batteries that an earlier plan found urgent stay so. Otherwise one would lose its place as soon
// as it had shed a little load, and would end with less than had been promised.
pub fn plan(outage: Outage, cut: Cut?, now: Time, already_urgent: [Id] = []) -> Plan {
  users = outage.units.map(unit => outage.positions_where(it => it.state == :on and it.needs(unit)))
  planner = Planner { outage, cut, now, users }
  usual_steps = planner.steps([])
  urgent = planner.choose_urgent(already_urgent)
  var steps = planner.steps(urgent)

  // A machine that goes no sooner than it would have anyway wasn't brought forward.
  for edit step in steps {
    if usual_steps.any(it => it.at == step.at and it.begins <= step.begins) { step.sake_of = none }
  }

  Plan { forecasts: planner.forecasts(steps), usual: planner.forecasts(usual_steps), steps, urgent }
}

// `users` has, for each unit, those that are on and rely on it.
type Planner { outage: read Outage, cut: Cut?, now: Time, users: List<List<Size>> }

// Bringing one battery forward delays the others, so this goes on until each that has turned weak
// has been considered.
fn Planner.choose_urgent(self, take urgent: List<Id>) -> List<Id> {
  var considered = Set<Id>()
  loop {
    weak =
      @forecasts(@steps(urgent)).filter(it => it.is_weak() and not considered.has(it.battery.id))
    weakest = weak.min_by(it => it.seconds_left(@now) else 0) else return urgent
    considered.add(weakest.battery.id)
    urgent = @with_best_place(urgent, weakest.battery.id)
  }
}

// Tries the battery at each place in the list, and leaves it out if they'd all do more harm. The
// first choice wins a tie, so a newcomer goes last, and one that has a place keeps it.
fn Planner.with_best_place(self, urgent: [Id], battery: Id) -> List<Id> {
  others = urgent.filter(it => it != battery)
  var choices = List.filled_by(others.size + 1, at => others[..at] + [battery] + others[at..])
  choices.reverse()
  choices.insert(if urgent.has(battery) { 0 } else { choices.size }, urgent)
  choices.min_by(it => risk(@forecasts(@steps(it)))) else panic("there are at least two")
}

// The machines that are already shutting down come first, then those on each urgent battery, and
// then the rest by their kind.
fn Planner.steps(self, urgent: [Id]) -> List<Step> {
  units = @outage.units
  var queue = Queue { free_at: @now }
  for at in @outage.positions_where(it => it.state == :stopping) {
    queue.add(Step { at, begins: units[at].since, ends: max(units[at].due(), @now) })
  }

  waiting = @outage.positions_where(it => it.state == :on)
  for battery in urgent.filter_map(id => @outage.batteries.first_where(it => it.id == id)) {
    // Those that shed the most watts for each minute spent go first.
    own = waiting.filter(at => units[at].machine.battery == battery.id)
    for at in own.sorted_by(at => -60 * units[at].machine.watts / units[at].machine.stop_minutes) {
      @add_after_users(edit queue, at, battery.name)
    }
  }

  for at in waiting.sorted_by(at => Int(units[at].machine.kind)) {
    @add_after_users(edit queue, at, none)
  }

  queue.steps
}

fn Planner.add_after_users(self, edit queue: Queue, at: Size, sake_of: Text?) {
  if queue.visited.has(at) { return }
  queue.visited.add(at)
  for user in @users[at] { @add_after_users(edit queue, user, sake_of) }

  ends = queue.free_at + 60 * @outage.units[at].machine.stop_minutes
  queue.add(Step { at, begins: queue.free_at, ends, sake_of })
}

fn Planner.forecasts(self, steps: [Step]) -> List<Forecast> {
  var dark_times = @outage.units.map(unit => unit.went_dark else @now)
  for step in steps { dark_times[step.at] = step.ends }

  @outage.batteries.map(battery => {
    drain = charge.drain(battery, @outage, @cut, dark_times, @now)
    clear_at = drain.loads.map(it => it.until).max() else @now
    Forecast { battery, drain, clear_at, watts: charge.load(battery.id, @outage) }
  })
}

// `free_at` is when the technician has finished every step so far.
type Queue { steps: List<Step> = [], visited: Set<Size> = Set(), free_at: Time }

fn Queue.add(edit self, take step: Step) {
  @free_at = max(@free_at, step.ends)
  @steps.push(step)
}

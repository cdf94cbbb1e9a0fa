// Plans the rest of a shutdown, and brings forward the machines that are on weak batteries.
// A plan is only advice, since the Outage decides whether each step may be taken.
import ./charge { Cut, Load, Respite }
import ./forecast { Forecast, reserve_percent }
import ./outage { Outage, Time }
import ./plant { AtOnce, Id }
import ./stop_order { StopOrder }
import ./timetable { Step, Timetable }

// How many stops a plan may timetable in search of each battery's best place, and still be quick.
const search_budget = 40_000

// `urgent` has the batteries whose machines go first, in order. `usual` has the forecasts for the
// usual order, to compare with.
pub data Plan {
  steps: List<Step>,
  urgent: List<Id>,
  forecasts: List<Forecast>,
  usual: List<Forecast>,
}

// When the last machine goes dark, unless they all have.
pub fn Plan.ends(self) -> Time? { @steps.map(it => it.ends).max() }

// How many batteries run out, and then how far below their reserves they end up, in thousandths of
// their capacities. So one more running out is worse than any shortfall.
type Risk = (Int, Int)

fn risk_with(expected: Forecast, spare_energy: Int) -> Risk {
  outlook = expected.outlook_with(spare_energy)
  if outlook is :clear | :enough { return (0, 0) }
  shortfall = reserve_percent * 10 - spare_energy * 1000 / max(1, expected.battery.capacity())
  (if outlook == :runs_out { 1 } else { 0 }, shortfall)
}

// Batteries that an earlier plan found urgent stay so. Otherwise one would lose its place as soon
// as it had shed a little load, and would end with less than had been promised.
pub fn plan(
  outage: Outage,
  cut: Cut?,
  now: Time,
  already_urgent: [Id] = [],
  respite: Respite? = none,
  at_once: AtOnce = 1,
) -> Plan {
  planner = Planner(outage, cut, respite, at_once, now)
  usual_steps = planner.steps([])
  urgent = planner.choose_urgent(already_urgent)
  var steps = planner.steps(urgent)

  // A machine that goes no sooner than it would have anyway wasn't brought forward.
  for edit step in steps {
    if usual_steps.any(it => it.at == step.at and it.begins <= step.begins) { step.sake_of = none }
  }

  Plan { forecasts: planner.forecasts(steps), usual: planner.forecasts(usual_steps), steps, urgent }
}

// At `free_at`, the stops that are under way are over.
type Planner {
  outage: read Outage,
  cut: Cut?,
  respite: read Respite?,
  now: Time,
  order: StopOrder,
  timetable: Timetable,
  free_at: Time,
}

fn Planner.new(
  outage: Outage,
  cut: Cut?,
  respite: Respite?,
  at_once: AtOnce,
  now: Time,
) -> Planner {
  timetable = Timetable(outage, at_once, now)
  order = StopOrder(outage, timetable)
  free_at = timetable.under_way.map(it => it.ends).max() else now
  Planner { outage, cut, respite, now, order, timetable, free_at }
}

// With several at once, the search can miss a good ranking that it finds for one at a time. Given a
// ranking, no machine ends later for having more places. So a first plan that falls back on that
// one never runs out more batteries than one at a time would.
fn Planner.choose_urgent(self, already_urgent: [Id]) -> List<Id> {
  steps = @steps(already_urgent)
  var ledger = Ledger(@outage, steps, @forecasts(steps), @order.ready_times(@outage, @now))
  if @timetable.at_once == 1 { return @with_weak(already_urgent, :in_turn, edit ledger) }

  chosen = @with_weak(already_urgent, :by_timetable, edit ledger)
  emptied = ledger.risk.0
  if emptied == 0 or not already_urgent.is_empty() { return chosen }
  fallback = @with_weak([], :in_turn, edit ledger)
  if @weigh(fallback, :by_timetable, edit ledger).0 >= emptied { return chosen }
  @without_needless(fallback, edit ledger)
}

// Whether the machines are supposed to go one after another, or as the timetable has them.
type Pace = in_turn | by_timetable

// Bringing one battery forward delays the others, so this goes on until each that has turned weak
// has been considered, the shortest-lived first.
fn Planner.with_weak(self, take urgent: List<Id>, pace: Pace, edit ledger: Ledger) -> List<Id> {
  @weigh(urgent, pace, edit ledger)
  var left = List.filled_by(ledger.accounts.size, at => at)
  left.sort_by(at => ledger.accounts[at].forecast.seconds_left(@now) else 0)
  while left.find_where(at => ledger.is_weak(at)) is some(next) {
    weakest = ledger.accounts[left.remove(next)].forecast.battery.id
    urgent = @with_best_place(urgent, weakest, pace, edit ledger)
    @weigh(urgent, pace, edit ledger)
  }

  urgent
}

// A battery that's weak one at a time may not be with several at once.
fn Planner.without_needless(self, take urgent: List<Id>, edit ledger: Ledger) -> List<Id> {
  var least = @weigh(urgent, :by_timetable, edit ledger)
  for battery in urgent.reversed() {
    others = urgent.filter(it => it != battery)
    risk = @weigh(others, :by_timetable, edit ledger)
    if risk <= least { (urgent, least) = (others, risk) }
  }

  urgent
}

// Has the ledger show what comes of putting these batteries first.
fn Planner.weigh(self, urgent: [Id], pace: Pace, edit ledger: Ledger) -> ignorable Risk {
  match pace {
    :in_turn => ledger.schedule(@order.machines(urgent), @free_at, 1)
    :by_timetable => ledger.follow(@timetable.steps(@order.machines(urgent)))
  }

  ledger.risk
}

// Tries the battery at each place in the list, and leaves it out if they'd all do more harm. In a
// tie, a newcomer goes last, and one that has a place keeps it.
fn Planner.with_best_place(
  self,
  urgent: [Id],
  battery: Id,
  pace: Pace,
  edit ledger: Ledger,
) -> List<Id> {
  risk_before = ledger.risk
  others = urgent.filter(it => it != battery)
  (best, least) = match pace {
    :in_turn => @best_place_in_turn(battery, others, 1, edit ledger)
    :by_timetable => @best_place_by_timetable(battery, others, edit ledger)
  }

  if risk_before < least or (risk_before == least and urgent.has(battery)) { return urgent }
  others[..best] + [battery] + others[best..]
}

// In turn, going behind one more battery only changes the times of those two batteries' turns.
fn Planner.best_place_in_turn(
  self,
  battery: Id,
  others: [Id],
  at_once: AtOnce,
  edit ledger: Ledger,
) -> (Int, Risk) {
  var time = if at_once == 1 { @free_at } else { @now }
  ledger.schedule(@order.machines([battery] + others), time, at_once)
  var own = copy @order.turns([battery])[0], best = 0, least = ledger.risk
  for at, turn in @order.turns(others)[..others.size] {
    if not turn.is_empty() {
      time = ledger.schedule(turn, time, at_once)
      own.retain(it => not turn.has(it))
      ledger.schedule(own, time, at_once)
    }

    if ledger.risk <= least { (best, least) = (at + 1, ledger.risk) }
  }

  (best, least)
}

// With several at once, it can change any machine's time, so each place takes a whole timetable.
// Once the budget is spent, only the place that an estimate favors is tried.
fn Planner.best_place_by_timetable(
  self,
  battery: Id,
  others: [Id],
  edit ledger: Ledger,
) -> (Int, Risk) {
  var first = 0, last = Int(others.size)
  if ledger.timetabled > search_budget {
    last = @best_place_in_turn(battery, others, @timetable.at_once, edit ledger).0
    first = last
  }

  var tried = List<(Int, Risk)>()
  for place in reverse first..=last {
    tried.push(
      (place, @weigh(others[..place] + [battery] + others[place..], :by_timetable, edit ledger))
    )
  }

  tried.min_by(it => it.1) else panic("a place was tried")
}

// The machines that are already shutting down come first, and then the others as they begin.
fn Planner.steps(self, urgent: [Id]) -> List<Step> {
  var reasons = List<Text?>.filled(@outage.units.size, none)
  for place, turn in @order.turns(urgent) {
    sake_of = @outage.batteries.first_where(it => it.id == urgent.get(place))?.name
    for at in turn { reasons[at] = sake_of }
  }

  @timetable.steps(@order.machines(urgent)).map(it => Step { ..it, sake_of: reasons[it.at] })
}

fn Planner.forecasts(self, steps: [Step]) -> List<Forecast> {
  forecast.for_steps(steps, @outage, @cut, @respite, @now)
}

// What each battery would end with, and the risk of that, kept up to date as machines are moved.
// Working them out afresh for each order is too slow where there are many weak batteries.
type Ledger { accounts: List<Account>, entries: Map<Size, Entry>, risk: Risk, timetabled: Int = 0 }

type Account { forecast: Forecast, spare_energy: Int, risk: Risk }

// A machine that's still to go dark, and the position of its battery's account.
type Entry { account: Size, seconds: Int, ready_at: Time, load: Load }

fn Ledger.new(outage: Outage, steps: [Step], forecasts: [Forecast], ready_at: [Time]) -> Ledger {
  accounts = forecasts.map(it => Account {
    forecast: it,
    spare_energy: it.spare_energy(),
    risk: risk_with(it, it.spare_energy()),
  })

  var entries = Map<Size, Entry>()
  for step in steps {
    machine = outage.units[step.at].machine
    entries[step.at] = Entry {
      account: forecasts.find_where(it => it.battery.id == machine.battery)
        else panic("every machine has a battery"),
      seconds: 60 * machine.stop_minutes,
      ready_at: ready_at[step.at],
      load: Load { watts: machine.watts, until: step.ends },
    }
  }

  Ledger { risk: (accounts.sum(it => it.risk.0), accounts.sum(it => it.risk.1)), accounts, entries }
}

fn Ledger.is_weak(self, account: Size) -> Bool { @accounts[account].risk != (0, 0) }

// Has these units go dark in turn, and returns when the next could begin. One that has to wait for
// a start goes dark that much later, and is supposed to delay no other. For several at once this is
// a rough estimate, in which each delays the next by its share of its time.
fn Ledger.schedule(edit self, order: [Size], from: Time, at_once: AtOnce) -> ignorable Time {
  var time = from
  for at in order {
    entry = @entries[at]
    until = max(time, entry.ready_at) + entry.seconds
    time += entry.seconds / at_once
    @move(at, until)
  }

  time
}

fn Ledger.follow(edit self, steps: [Step]) {
  for step in steps { @move(step.at, step.ends) }
  @timetabled += steps.size
}

fn Ledger.move(edit self, at: Size, until: Time) {
  edit entry = @entries[at]
  if entry.load.until == until { return }

  edit account = @accounts[entry.account]
  account.spare_energy += entry.load.used(account.forecast.drain.from, entry.load.until)
  entry.load.until = until
  account.spare_energy -= entry.load.used(account.forecast.drain.from, until)
  before = replace(edit account.risk, risk_with(account.forecast, account.spare_energy))
  @risk = (@risk.0 + account.risk.0 - before.0, @risk.1 + account.risk.1 - before.1)
}

// Plans the rest of a shutdown, and brings forward the machines that are on weak batteries.
// A plan is only advice, since the Outage decides whether each step may be taken.
import ./charge { Cut, Respite }
import ./forecast { Forecast }
import ./ledger { Ledger }
import ./outage { Outage, Time }
import ./plant { AtOnce, Id }
import ./ranking
import ./stop_order { StopOrder }
import ./timetable { Step, Timetable }

// `urgent` has the batteries whose machines go first, in order. `usual` has the forecasts for the
// usual order, to compare with.
pub data Plan {
  steps: List<Step>,
  urgent: List<Id>,
  forecasts: List<Forecast>,
  usual: List<Forecast>,
}

// When the last machine goes dark, unless they all have.
pub fn Plan.ends(self) -> Time? { @steps.map(it => it.ends).max() }

// Batteries that an earlier plan found urgent stay so. Otherwise one would lose its place as soon
// as it had shed a little load, and would end with less than had been promised.
pub fn plan(
  outage: Outage,
  cut: Cut?,
  now: Time,
  already_urgent: [Id] = [],
  respite: Respite? = none,
  at_once: AtOnce = 1,
) -> Plan {
  timetable = Timetable(outage, at_once, now)
  order = StopOrder(outage, timetable)
  planner = Planner { outage, cut, respite, now, timetable, order }
  usual_steps = planner.steps([])
  opening = planner.ledger(already_urgent)
  urgent = ranking.choose_urgent(already_urgent, order, timetable, opening, now)
  var steps = planner.steps(urgent)

  // A machine that goes no sooner than it would have anyway wasn't brought forward.
  for edit step in steps {
    if usual_steps.any(it => it.at == step.at and it.begins <= step.begins) { step.sake_of = none }
  }

  Plan { forecasts: planner.forecasts(steps), usual: planner.forecasts(usual_steps), steps, urgent }
}

type Planner {
  outage: read Outage,
  cut: Cut?,
  respite: read Respite?,
  now: Time,
  timetable: read Timetable,
  order: read StopOrder,
}

// The machines that are already shutting down come first, and then the others as they begin.
fn Planner.steps(self, urgent: [Id]) -> List<Step> {
  var reasons = List<Text?>.filled(@outage.units.size, none)
  for place, turn in @order.turns(urgent) {
    sake_of = @outage.batteries.first_where(it => it.id == urgent.get(place))?.name
    for at in turn { reasons[at] = sake_of }
  }

  @timetable.steps(@order.machines(urgent)).map(it => Step { ..it, sake_of: reasons[it.at] })
}

fn Planner.forecasts(self, steps: [Step]) -> List<Forecast> {
  forecast.for_steps(steps, @outage, @cut, @respite, @now)
}

fn Planner.ledger(self, urgent: [Id]) -> Ledger {
  steps = @steps(urgent)
  Ledger(@outage, steps, @forecasts(steps), @order.ready_times(@outage, @now))
}

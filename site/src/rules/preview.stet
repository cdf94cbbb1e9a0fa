// Plays a whole outage through beforehand, to find trouble while there's time to mend it.
import ./charge
import ./checklist { Checklist }
import ./outage { Outage }
import ./plant { Battery, Id, Plant }
import ./restart
import ./shutdown

pub type Finding =
  | above_rating(battery: Text, watts: Int, rated_watts: Int)
  | runs_out(battery: Text)
  | tight(battery: Text, percent: Int)
  | rescued(battery: Text, percent: Int)
  | overloaded(circuit: Text, excess: Int)
  | stranded(machines: List<Text>)
  | unsafe_order

// There's no checklist if a planner has proposed a step that breaks a rule. The guide on the screen
// can still be used, since it would refuse that step.
pub data Preview {
  checklist: Checklist? = none,
  shutdown_minutes: Int,
  restart_minutes: Int = 0,
  findings: List<Finding>,
}

// Returns none if the roll call contradicts itself.
pub fn of(plant: Plant) -> Preview? {
  claim if result?.checklist is some(list) { list.is_safe_for(plant) }

  // There's no all-clear while any battery's minutes are for a lighter load than it has.
  claim if result is some(found) and found.findings.is_empty() {
    every battery in plant.batteries { plant.battery_load(battery.id) <= battery.rated_watts }
  }

  // Each such battery is named, with both loads.
  claim if result is some(found) {
    every battery in plant.batteries {
      load = plant.battery_load(battery.id)
      load <= battery.rated_watts
        or found.findings.has(:above_rating(battery.name, load, battery.rated_watts))
    }
  }

  down = shutdown.plan(try Outage.begin(plant, 0), none, 0, at_once: plant.at_once)
  var expected = Preview {
    shutdown_minutes: (down.ends() else 0) / 60,
    findings: about_ratings(plant) + about_batteries(down) + about_circuits(plant),
  }

  (stops, minutes) = (down.steps.map(it => it.at), down.steps.map(it => it.begins / 60))
  if checklist.after_shutdown(plant, stops) is some(dark) {
    up = restart.plan(dark, 0)
    expected.restart_minutes = (up.spans.last()?.ends else 0) / 60
    expected.checklist = checklist.checked(plant, stops, minutes, up.steps.map(it => it.at))
  }

  expected.findings += about_checklist(expected.checklist, plant)
  expected
}

fn about_checklist(list: Checklist?, plant: Plant) -> List<Finding> {
  stranded = list?.stranded else return [:unsafe_order]
  if stranded.is_empty() { return [] }
  [:stranded(stranded.map(at => plant.machines[at].name))]
}

fn about_circuits(plant: Plant) -> List<Finding> {
  overloaded = plant.circuits.filter(it => plant.circuit_load(it.id) > it.limit)
  overloaded.map(it => Finding.overloaded(it.name, plant.circuit_load(it.id) - it.limit))
}

pub fn about_ratings(plant: Plant) -> List<Finding> {
  above_rating(plant.batteries, id => plant.battery_load(id))
}

pub fn about_shutdown(outage: Outage, plan: shutdown.Plan) -> List<Finding> {
  above_rating(outage.batteries, id => charge.load(id, outage)) + about_batteries(plan)
}

// The estimates are linear, and a real battery does much worse than that above its rated load.
fn above_rating(batteries: [Battery], load_of: pure fn(Id) -> Int) -> List<Finding> {
  // Each battery that's above its rating is named, with both loads, and no other is.
  claim every battery in batteries {
    load_of(battery.id) <= battery.rated_watts
      or result.has(:above_rating(battery.name, load_of(battery.id), battery.rated_watts))
  }

  claim result.size == batteries.count(it => load_of(it.id) > it.rated_watts)

  above = batteries.filter(it => load_of(it.id) > it.rated_watts)
  above.map(it => Finding.above_rating(it.name, load_of(it.id), it.rated_watts))
}

fn about_batteries(plan: shutdown.Plan) -> List<Finding> {
  var findings = List<Finding>()
  for forecast in plan.forecasts {
    (name, percent) = (forecast.battery.name, forecast.percent_at(forecast.clear_at))
    match forecast.outlook() {
      :runs_out => findings.push(:runs_out(name))
      :tight => findings.push(:tight(name, percent))
      :enough if plan.urgent.has(forecast.battery.id) => findings.push(:rescued(name, percent))
      :enough | :clear => {}
    }
  }

  findings
}

// Plays a whole outage through beforehand, to find trouble while there's time to mend it.
import ./outage { Outage }
import ./plant { Plant }
import ./restart
import ./shutdown

pub type Finding =
  | runs_out(battery: Text)
  | tight(battery: Text, percent: Int)
  | rescued(battery: Text, percent: Int)
  | overloaded(circuit: Text, excess: Int)
  | stranded(machines: List<Text>)

// Those that are `stranded` are at the end of the restart order, since there's no room to start
// them.
pub data Preview {
  shutdown_order: List<Text>,
  shutdown_minutes: Int,
  restart_order: List<Text>,
  restart_minutes: Int,
  stranded: List<Text>,
  findings: List<Finding>,
}

// Returns none if the roll call contradicts itself.
pub fn of(plant: Plant) -> Preview? {
  var outage = try Outage.begin(plant, 0)
  down = shutdown.plan(outage, none, 0)
  for step in down.steps {
    _ = outage.make(:stop, step.at, 0) and outage.make(:confirm_off, step.at, 0)
  }

  outage.begin_restart()
  up = restart.plan(outage, 0)
  listed = restart.listed(outage, up)
  stranded = outage.names(listed.filter(at => up.step_for(at) is none))
  var findings = about_batteries(down) + about_circuits(plant)
  if not stranded.is_empty() { findings.push(:stranded(stranded)) }
  Preview {
    shutdown_order: outage.names(down.steps.map(it => it.at)),
    shutdown_minutes: (down.steps.last()?.ends else 0) / 60,
    restart_order: outage.names(listed),
    restart_minutes: (up.spans.last()?.ends else 0) / 60,
    stranded,
    findings,
  }
}

fn about_circuits(plant: Plant) -> List<Finding> {
  overloaded = plant.circuits.filter(it => plant.circuit_load(it.id) > it.limit)
  overloaded.map(it => Finding.overloaded(it.name, plant.circuit_load(it.id) - it.limit))
}

pub fn about_batteries(plan: shutdown.Plan) -> List<Finding> {
  var findings = List<Finding>()
  for forecast in plan.forecasts {
    (name, percent) = (forecast.battery.name, forecast.percent_at(forecast.clear_at))
    match forecast.outlook() {
      :runs_out => findings.push(:runs_out(name))
      :tight => findings.push(:tight(name, percent))
      :enough if plan.urgent.has(forecast.battery.id) => findings.push(:rescued(name, percent))
      :enough | :clear => {}
    }
  }

  findings
}

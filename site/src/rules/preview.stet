// Plays a whole outage through beforehand, to find trouble while there's time to mend it.
import ./outage { Outage }
import ./plant { Plant }
import ./restart
import ./shutdown

pub type Finding =
  | runs_out(battery: Text)
  | tight(battery: Text, percent: Int)
  | rescued(battery: Text, percent: Int)
  | overloaded(circuit: Text, excess: Int)
  | stranded(machines: List<Text>)

pub data Preview { shutdown_minutes: Int, restart_minutes: Int, findings: List<Finding> }

// Returns none if the roll call contradicts itself.
pub fn of(plant: Plant) -> Preview? {
  var outage = try Outage.begin(plant, 0)
  down = shutdown.plan(outage, none, 0)
  var findings = about_batteries(down)
  for circuit in plant.circuits {
    excess = plant.circuit_load(circuit.id) - circuit.limit
    if excess > 0 { findings.push(:overloaded(circuit.name, excess)) }
  }

  stranded = restart.stranded(outage)
  if not stranded.is_empty() { findings.push(:stranded(outage.names(stranded))) }

  for step in down.steps {
    _ = outage.make(:stop, step.at, 0) and outage.make(:confirm_off, step.at, 0)
  }

  outage.begin_restart()
  Preview {
    shutdown_minutes: (down.steps.last()?.ends else 0) / 60,
    restart_minutes: (restart.plan(outage, 0).spans.last()?.ends else 0) / 60,
    findings,
  }
}

pub fn about_batteries(plan: shutdown.Plan) -> List<Finding> {
  var findings = List<Finding>()
  for forecast in plan.forecasts {
    (name, percent) = (forecast.battery.name, forecast.percent_at(forecast.clear_at))
    match forecast.outlook() {
      :runs_out => findings.push(:runs_out(name))
      :tight => findings.push(:tight(name, percent))
      :enough if plan.urgent.has(forecast.battery.id) => findings.push(:rescued(name, percent))
      :enough | :clear => {}
    }
  }

  findings
}

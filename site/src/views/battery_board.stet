// The wiring during a shutdown, with the time that each battery has left.
import locale
import widgets/dialog
import ../rules/forecast { Forecast }
import ../rules/plant { Battery }
import ../rules/run { Run }
import ../state
import ./board { Board, Gauge, lamp_for }
import ./corrections { CorrectCharge }
import ./steps
import ./words

pub view BatteryBoard(run: Run, forecasts: [Forecast]) {
  <Board
    plant={run.outage.plant()}
    lamps={run.outage.units.map(lamp_for)}
    has_mains={run.has_mains()}
  >
    view circuit_body(_) {
      <small>
        if run.has_mains() { "Live" } else { "No power" }
      </small>
    }
    view battery_body(battery) {
      if forecasts.first_where(it => it.battery.id == battery.id) is some(forecast) {
        <Charge forecast={forecast}/>
      }
      if not run.has_mains() {
        <span class="corner"><CorrectCharge battery={battery}/></span>
      }
      if run.can_say_dead(battery.id) { <SayDead run={run} battery={battery}/> }
    }
    view machine_body(at) { <small>{steps.status(run.outage.units[at])}</small> }
  </Board>
}

view Charge(forecast: Forecast) {
  live percent = forecast.percent_at(state.now)

  <p>
    <b class="runtime">{words.runtime(forecast.seconds_left(state.now))}</b>
    if forecast.watts > 0 { <small>" at {words.watts(forecast.watts)}"</small> }
  </p>
  <Gauge percent={@percent} is_alarming={forecast.is_weak()}/>
  <small class="charge">
    "{@percent}% now"
    if forecast.watts > 0 { ", {forecast.percent_at(forecast.clear_at)}% at the end" }
  </small>
}

view SayDead(run: Run, battery: Battery) {
  <button class="dead" aria-label="{battery.name}: It's dead" on.click={say_dead(run, battery)}>
    "It's dead"
  </button>
}

action say_dead(run: Run, battery: Battery) {
  skip if running

  names = run.outage.names(run.outage.positions_where(it => it.runs_on(battery.id)))
  if await dialog.confirm(
    "Is {battery.name} dead?",
    detail: "{locale.list(names)} will count as off from now, and be marked as having lost power.",
    accept: "Yes, it's dead",
    is_destructive: true,
  ) {
    state.report_agreed(:battery_dead(battery.id), run)
  }
}

// On a phone the wiring is far down the page, so this repeats its main figures and buttons at the
// top.
pub view MinutesLeft(run: Run, forecasts: [Forecast]) {
  <div class="narrow-only">
    <dl class="figures">
      for forecast in forecasts key forecast.battery.id {
        <div>
          <dt>{forecast.battery.name}</dt><dd>{words.runtime(forecast.seconds_left(state.now))}</dd>
          if run.can_say_dead(forecast.battery.id) {
            <dd><SayDead run={run} battery={forecast.battery}/></dd>
          }
        </div>
      }
    </dl>
  </div>
}

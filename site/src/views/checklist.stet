// Both orders on paper, in case this page's own device runs out of power.
import icons { Icon }
import locale
import ../rules/checklist { off_first }
import ../rules/deadline
import ../rules/outage { Time }
import ../rules/pacing { Stop }
import ../rules/plant { Plant }
import ../rules/preview { Preview }
import ../state
import ./words

pub view Checklist(plant: Plant, previewed: Preview?) {
  <section class="panel">
    if previewed?.checklist is some(list) and not list.shutdown.is_empty() {
      <header class="row">
        <h2>"Power-down checklist"</h2>
        <button class="end screen-only" on.click={Window.print()}>
          <Icon name={icons.printer}/>"Print"
        </button>
      </header>
      <div class="lists">
        <ShutdownOrder plant={plant} stops={list.stops}/>
        <RestartOrder plant={plant} steps={list.restart} stranded={list.stranded}/>
      </div>
    } else {
      <p class="muted">"The checklist will be here once the roll call is in order."</p>
    }
  </section>
}

view ShutdownOrder(plant: Plant, stops: [Stop]) {
  live length = stops.map(it => it.ends()).max() else 0
  live start = if state.scheduled_cut is some(cut) {
    deadline.beginning(cut, @length, state.now)
  } else {
    none
  }

  <div>
    <h3>"Shut down"</h3>
    <p class="muted">
      "Have at most {plant.at_once.with_noun("machine", "machines")} shutting down at once. "
      "Whatever the time, don't begin a stop until the machines named under it are fully off."
    </p>
    <ol>
      for stop in stops key stop.machine.id {
        users = off_first(stop.machine, plant)
        <li>
          <b class="name">{stop.machine.name}</b>
          <span class="at">" at {time_of(stop, @start)}"</span>
          if not users.is_empty() { <small>"Fully off first: {locale.list(users)}"</small> }
        </li>
      }
    </ol>
  </div>
}

fn time_of(stop: Stop, start: Time?) -> Text {
  words.time_and_date((start else return "minute {stop.begins}") + 60 * stop.begins)
}

view RestartOrder(plant: Plant, steps: [Size], stranded: [Size]) {
  <div>
    <h3>"Restart"</h3>
    <p class="muted">"Take one machine at a time, and wait until it's fully up before the next."</p>
    <ol>
      for at in steps { <li>{plant.machines[at].name}</li> }
      for at in stranded {
        <li>{plant.machines[at].name}<b class="danger">" (no room, don't start)"</b></li>
      }
    </ol>
  </div>
}

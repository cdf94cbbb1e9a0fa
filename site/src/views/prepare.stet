// The first screen: the plant, its roll call, and what to expect of a shutdown.
import icons { Icon }
import ../rules/example
import ../rules/outage
import ../rules/plant { Plant }
import ../rules/preview { Preview }
import ../state
import ./findings { Findings }
import ./plant_board { AddButtons, PlantBoard }
import ./plant_menu

pub view Prepare(plant: Plant) {
  <div class="workspace">
    <section class="panel">
      <p class="eyebrow">"Before the power is cut"</p>
      <h2 class="headline">"Go dark in the right order. Come back as you were."</h2>
      <p class="muted">
        "Enter your machines, and tick those that are running now. The guide leads you through "
        "switching them off, watches each battery, and brings the same ones back."
      </p>
      <Readiness plant={plant}/>
      if plant == example.press_shop() {
        <p class="muted">
          "This press shop is an example. "
          <button class="link" on.click={plant_menu.offer(Plant.empty(), "an empty one")}>
            "Enter your own plant"
          </button>
        </p>
      }
    </section>
    <div class="stack">
      <div class="row"><AddButtons plant={plant}/></div>
      if plant.circuits.is_empty() {
        <p class="empty">
          "Follow the cables from the wall. Add a circuit, then its batteries, then their machines."
        </p>
      } else {
        <PlantBoard plant={plant}/>
      }
    </div>
  </div>
}

view Readiness(plant: Plant) {
  live running = plant.machines.count(it => it.is_on)

  if @running == 0 {
    <p class="alert">"No machine is running yet, so there's nothing to shut down."</p>
  } else if outage.contradiction(plant.machines) is some((user, used)) {
    <p class="alert danger" role="alert">
      "{user.name} is ticked as running, but it relies on {used.name}, which isn't. "
      "Correct one of them to go on."
    </p>
  } else if preview.of(plant) is some(expected) {
    <dl class="figures">
      <div><dt>"Running"</dt><dd>"{@running} of {plant.machines.size}"</dd></div>
      <div><dt>"Shutdown"</dt><dd>"{expected.shutdown_minutes} min"</dd></div>
      <div><dt>"Restart"</dt><dd>"{expected.restart_minutes} min"</dd></div>
    </dl>
    <Findings findings={expected.findings}/>
    if expected.findings.is_empty() {
      <p class="finding alert success">
        "Every battery should last, and every machine has room to restart."
      </p>
    }
    <button class="primary large" on.click={state.begin_run()}>"Begin the shutdown"</button>
    <button class="large" on.click={state.begin_rehearsal()}>
      <Icon name={icons.play}/>"Watch a rehearsal"
    </button>
  }
}

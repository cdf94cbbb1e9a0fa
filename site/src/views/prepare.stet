// The first screen: the plant, its roll call, and what to expect of a shutdown.
import icons { Icon }
import widgets/tabs
import ../rules/example
import ../rules/outage
import ../rules/plant { Plant }
import ../rules/preview { Preview }
import ../state
import ./checklist { Checklist }
import ./editor
import ./findings { Findings }
import ./machine_table { MachineTable }
import ./plant_board { AddButtons, PlantBoard }
import ./plant_menu
import ./schedule { WhenToBegin }
import ./settings { AtOnceSetting, ScheduleSetting }

pub view Prepare(plant: Plant) {
  // This is live so that it isn't worked out afresh at each tick of the clock.
  live previewed = preview.of(plant)

  <div class="workspace">
    <section class="panel screen-only">
      <p class="eyebrow">"Before the power is cut"</p>
      <h2 class="headline">"Go dark in the right order. Come back as you were."</h2>
      <p class="muted">
        "Enter your machines, and tick those that are running now. The guide leads you through "
        "switching them off, watches each battery, and brings the same ones back."
      </p>
      <div><AtOnceSetting at_once={plant.at_once}/><ScheduleSetting/></div>
      <Readiness plant={plant} previewed={@previewed}/>
      if plant == example.press_shop() {
        <p class="muted">
          "This press shop is an example. "
          <button class="link" on.click={plant_menu.offer(Plant.empty(), "an empty one")}>
            "Enter your own plant"
          </button>
        </p>
      }
    </section>
    <Sheets plant={plant} previewed={@previewed}/>
  </div>
}

table Sheet | label: Str {
  diagram   | "Diagram"
  machines  | "Machines"
  checklist | "Checklist"
}

view Sheets(plant: Plant, previewed: Preview?) {
  var sheet = Sheet.diagram

  <div class="stack">
    <div class="toolbar row">
      <tabs.Tabs
        id="sheets"
        aria-label="Views of the plant"
        items={Sheet.all}
        selected={@sheet}
        on.select={@sheet = value}
      >
        view label(item) { {item.label} }
      </tabs.Tabs>
      <div class="row"><AddButtons plant={plant}/></div>
    </div>
    <tabs.Panel id="sheets">
      match @sheet {
        :diagram if plant.circuits.is_empty() => <NoCircuits/>
        :diagram => <PlantBoard plant={plant}/>
        :machines => <MachineTable plant={plant}/>
        :checklist => <Checklist plant={plant} previewed={previewed}/>
      }
    </tabs.Panel>
  </div>
}

view NoCircuits() {
  <div class="panel empty">
    <Icon name={icons.plug_zap}/>
    <h2>"Follow the cables from the wall"</h2>
    <p>"Add a circuit, then the batteries plugged into it, and then their machines."</p>
    <button class="primary" on.click={editor.open(:circuit(none))}>"Add the first circuit"</button>
  </div>
}

view Readiness(plant: Plant, previewed: Preview?) {
  live running = plant.machines.count(it => it.is_on)

  if @running == 0 {
    <p class="alert">"No machine is running yet, so there's nothing to shut down."</p>
  } else if outage.contradiction(plant.machines) is some((user, used)) {
    <p class="alert danger" role="alert">
      "{user.name} is ticked as running, but it relies on {used.name}, which isn't. "
      "Correct one of them to go on."
    </p>
    <Findings findings={preview.about_ratings(plant)}/>
  } else if previewed is some(expected) {
    <dl class="figures">
      <div><dt>"Running"</dt><dd>"{@running} of {plant.machines.size}"</dd></div>
      <div><dt>"Shutdown"</dt><dd>"{expected.shutdown_minutes} min"</dd></div>
      <div><dt>"Restart"</dt><dd>"{expected.restart_minutes} min"</dd></div>
    </dl>
    if state.scheduled_cut is some(cut) {
      <WhenToBegin cut={cut} shutdown_minutes={expected.shutdown_minutes}/>
    }
    <Findings findings={expected.findings}/>
    if expected.findings.is_empty() {
      <p class="finding alert success">
        "Every battery should last, and every machine has room to restart."
      </p>
    }
    <button class="primary large" on.click={state.begin_run()}>"Begin the shutdown"</button>
    <button class="large" on.click={state.begin_rehearsal()}>
      <Icon name={icons.play}/>"Watch a rehearsal"
    </button>
  }
}

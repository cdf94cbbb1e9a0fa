// Both orders on paper, in case this page's own device runs out of power.
import icons { Icon }
import ../rules/plant { Plant }
import ../rules/preview

pub view Checklist(plant: Plant) {
  <section class="panel">
    if preview.of(plant)?.checklist is some(list) and not list.shutdown.is_empty() {
      <header class="row">
        <h2>"Power-down checklist"</h2>
        <button class="end screen-only" on.click={Window.print()}>
          <Icon name={icons.printer}/>"Print"
        </button>
      </header>
      <p class="muted">
        "Take one machine at a time, and wait until it's fully off, or fully up, before the next."
      </p>
      <div class="lists">
        <Order title="Shut down" plant={plant} steps={list.shutdown} barred={[]}/>
        <Order title="Restart" plant={plant} steps={list.restart} barred={list.stranded}/>
      </div>
    } else {
      <p class="muted">"The checklist will be here once the roll call is in order."</p>
    }
  </section>
}

view Order(title: Str, plant: Plant, steps: [Size], barred: [Size]) {
  <div>
    <h3>{title}</h3>
    <ol>
      for at in steps { <li>{plant.machines[at].name}</li> }
      for at in barred {
        <li>{plant.machines[at].name}<b class="danger">" (no room, don't start)"</b></li>
      }
    </ol>
  </div>
}

// Both orders on paper, in case this page's own device runs out of power.
import icons { Icon }
import ../rules/plant { Plant }
import ../rules/preview

pub view Checklist(plant: Plant) {
  <section class="panel">
    if preview.of(plant) is some(expected) and not expected.shutdown_order.is_empty() {
      <header class="row">
        <h2>"Power-down checklist"</h2>
        <button class="end screen-only" on.click={Window.print()}>
          <Icon name={icons.printer}/>"Print"
        </button>
      </header>
      <p class="muted">
        "Take one machine at a time, and wait until it's fully off, or fully up, before the next."
      </p>
      <div class="lists">
        <Order title="Shut down" names={expected.shutdown_order} barred={[]}/>
        <Order title="Restart" names={expected.restart_order} barred={expected.stranded}/>
      </div>
    } else {
      <p class="muted">"The checklist will be here once the roll call is in order."</p>
    }
  </section>
}

view Order(title: Str, names: [Text], barred: [Text]) {
  <div>
    <h3>{title}</h3>
    <ol>
      for name in names {
        <li>
          {name} if barred.has(name) { <b class="danger">" (no room, don't start)"</b> }
        </li>
      }
    </ol>
  </div>
}

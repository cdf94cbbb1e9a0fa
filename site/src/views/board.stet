// The wiring diagram, from the mains down to each machine. A cable glows while it carries power.
import icons { Icon }
import locale
import ../rules/outage { Unit }
import ../rules/plant { Battery, Circuit, Id, Kind, Machine, Plant }

// How a machine's card is lit. Each name is a class in board.css.
pub type Lamp = on | stray | stopping | starting | off | failed

pub fn lamp_for(unit: Unit) -> Lamp {
  match unit.state {
    :on => if unit.is_up() { :on } else { :stray }
    :stopping => :stopping
    :starting => :starting
    :off => :off
    :failed => :failed
  }
}

// `lamps` has one for each of the plant's machines. Each screen fills in the cards as it likes.
pub view Board(
  plant: Plant,
  lamps: [Lamp],
  has_mains: Bool,
  circuit_body: view(Circuit),
  battery_body: view(Battery),
  machine_body: view(Size),
) {
  var pointed_id: Id? = none
  live pointed = plant.machines.first_where(it => it.id == @pointed_id)

  <section class="board dark" class.on-battery={not has_mains} aria-label="Wiring">
    <header>
      <strong class="mains">
        <Icon name={if has_mains { icons.zap } else { icons.zap_off }}/>
        if has_mains { "Mains on" } else { "Mains cut" }
      </strong>
      <Caption plant={plant} pointed={@pointed}/>
    </header>
    <div class="circuits">
      for circuit in plant.circuits {
        batteries = plant.batteries.filter(it => it.circuit == circuit.id)
        <div class="circuit" style.--feeds={max(1, batteries.size)}>
          <article class="breaker">
            <h3><Icon name={icons.plug_zap}/>{circuit.name}</h3>
            circuit_body(circuit)
          </article>
          <div class="feeds">
            for battery in batteries {
              <div class="feed">
                <article class="battery">
                  <h3><Icon name={icons.battery_full}/>{battery.name}</h3>
                  battery_body(battery)
                </article>
                <Drops
                  plant={plant}
                  lamps={lamps}
                  battery={battery.id}
                  pointed={@pointed}
                  on.point={@pointed_id = value}
                >
                  view body(at) { machine_body(at) }
                </Drops>
              </div>
            }
          </div>
        </div>
      }
    </div>
  </section>
}

// A finger points at a machine before its tap is over, so the diagram mustn't move then. Every
// caption is laid out unseen in the same place, which keeps room for the tallest.
view Caption(plant: Plant, pointed: Machine?) {
  live captions = [caption(none, plant)] + plant.machines.map(it => caption(it, plant))

  <div class="captions">
    for at, text in @captions key at { <p data-unseen={text}></p> }
    <p class="caption">{caption(pointed, plant)}</p>
  </div>
}

// The machines that hang from one battery's cable.
view Drops(
  plant: Plant,
  lamps: [Lamp],
  battery: Id,
  pointed: Machine?,
  body: view(Size),
  on.point: Id?,
) {
  live own = List
    .filled_by(plant.machines.size, at => at)
    .filter(at => plant.machines[at].battery == battery)
  live lit = @own.filter(at => lamps[at] is not :off | :failed)

  <ul>
    for at in @own key plant.machines[at].id {
      machine = plant.machines[at]
      <li class="drop" class.lit={@lit.has(at)} class.passes={@lit.any(it => it >= at)}>
        <span class="cable"></span>
        <div
          class="machine {lamps[at].name}"
          class.needed={pointed?.needs(machine.id) else false}
          class.needing={pointed is some(other) and machine.needs(other.id)}
          tabindex="0"
          on.pointerenter={on.point(machine.id)}
          on.pointerleave={on.point(none)}
          on.focusin={on.point(machine.id)}
          on.focusout={on.point(none)}
        >
          <span class="lamp"><Icon name={icon_for(machine.kind)}/></span>
          <h4>{machine.name}</h4>
          body(at)
        </div>
      </li>
    }
  </ul>
}

// A bar for a figure that's also given in words.
pub view Gauge(percent: Int, is_alarming: Bool) {
  <div class="gauge" class.alarming={is_alarming}>
    <div style.width="{min(percent, 100)}%"></div>
  </div>
}

fn icon_for(kind: Kind) -> icons.Drawing {
  match kind {
    :terminal => icons.monitor
    :server => icons.server
    :storage => icons.hard_drive
    :switch => icons.network
  }
}

fn caption(pointed: read Machine?, plant: Plant) -> Text {
  machine = pointed else return "Point at a machine to see what it relies on."
  needs = plant.machines.filter(it => machine.needs(it.id)).map(it => it.name)
  if needs.is_empty() { return "{machine.name} relies on nothing else." }
  "{machine.name} relies on {locale.list(needs)}."
}

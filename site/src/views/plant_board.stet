// The wiring before a shutdown, where the plant is edited and the roll call is taken.
import icons { Icon }
import ../rules/charge
import ../rules/plant { Battery, Machine, Plant }
import ../state
import ./board { Board, Lamp }
import ./editor { Subject }
import ./words

pub view PlantBoard(plant: Plant) {
  live lamps = plant.machines.map(it => if it.is_on { Lamp.on } else { Lamp.off })

  <Board plant={plant} lamps={@lamps} has_mains={true}>
    view circuit_body(circuit) {
      <small>
        "{plant.circuit_load(circuit.id).with_commas()} of {words.watts(circuit.limit)}"
      </small>
      <EditButton name={circuit.name} subject={:circuit(circuit)}/>
    }
    view battery_body(battery) {
      <Runtime battery={battery} watts={plant.battery_load(battery.id)}/>
    }
    view machine_body(at) {
      machine = plant.machines[at]
      <small>
        if machine.is_on { {words.watts(machine.watts)} } else { "Off" }
      </small>
      <span class="controls">
        <RollCall machine={machine}/>
        <EditButton name={machine.name} subject={:machine(machine)}/>
      </span>
    }
  </Board>
}

view Runtime(battery: Battery, watts: Int) {
  <p>
    <b class="runtime">{words.runtime(charge.seconds_left(battery.capacity(), watts))}</b>
    if watts > 0 { <small>" at {words.watts(watts)}"</small> }
  </p>
  <small>"{battery.health}% health"</small>
  <span class="corner"><EditButton name={battery.name} subject={:battery(battery)}/></span>
}

pub view RollCall(machine: Machine) {
  <input
    type="checkbox"
    aria-label="{machine.name} is running"
    data-tip="Running now?"
    checked={machine.is_on}
    on.change={_ = state.edit_plant(:set_on(machine.id, checked), state.plant)}
  />
}

pub view EditButton(name: Str, subject: Subject) {
  <button
    class="ghost icon small"
    aria-label="Edit {name}"
    data-tip="Edit"
    on.click={editor.open(subject)}
  >
    <Icon name={icons.pencil}/>
  </button>
}

// Each thing plugs into the one before it, so that has to be there first.
pub view AddButtons(plant: Plant) {
  <button class="small" on.click={editor.open(:circuit(none))}>"Add circuit"</button>
  <button class="small" disabled={plant.circuits.is_empty()} on.click={editor.open(:battery(none))}>
    "Add battery"
  </button>
  <button
    class="small"
    disabled={plant.batteries.is_empty()}
    on.click={editor.open(:machine(none))}
  >
    "Add machine"
  </button>
}

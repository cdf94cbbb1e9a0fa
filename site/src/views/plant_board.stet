// The wiring as it's shown before a shutdown.
import ../rules/charge
import ../rules/outage { State }
import ../rules/plant { Battery, Plant }
import ./board { Board }
import ./words

pub view PlantBoard(plant: Plant) {
  <Board
    plant={plant}
    states={plant.machines.map(it => if it.is_on { State.on } else { State.off })}
    has_mains={true}
  >
    view circuit_body(circuit) {
      <small>
        "{plant.circuit_load(circuit.id).with_commas()} of {words.watts(circuit.limit)}"
      </small>
    }
    view battery_body(battery) {
      <Runtime battery={battery} watts={plant.battery_load(battery.id)}/>
    }
    view machine_body(at) {
      <small>{words.watts(plant.machines[at].watts)}</small>
    }
  </Board>
}

view Runtime(battery: Battery, watts: Int) {
  <p>
    <b class="runtime">{words.runtime(charge.seconds_left(battery.capacity(), watts))}</b>
    if watts > 0 { <small>" at {words.watts(watts)}"</small> }
  </p>
  <small>"{battery.health}% health"</small>
}

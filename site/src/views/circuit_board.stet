// The wiring during a restart, with the load on each circuit.
import ../rules/charge
import ../rules/outage { Outage, load_on }
import ./board { Board, Gauge, lamp_for }
import ./corrections { CorrectLimit }
import ./steps
import ./words

pub view CircuitBoard(outage: Outage) {
  <Board plant={outage.plant()} lamps={outage.units.map(lamp_for)} has_mains={true}>
    view circuit_body(circuit) {
      load = load_on(outage.units, circuit.id)
      <small>"{load.with_commas()} of {words.watts(circuit.limit)}"</small>
      <Gauge percent={load * 100 / circuit.limit} is_alarming={load > circuit.limit}/>
      <CorrectLimit circuit={circuit}/>
    }
    view battery_body(battery) {
      <small>"Carrying {words.watts(charge.load(battery.id, outage))}"</small>
    }
    view machine_body(at) { <small>{steps.status(outage.units[at])}</small> }
  </Board>
}

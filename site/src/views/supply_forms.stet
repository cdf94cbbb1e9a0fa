// The forms for a circuit and for a battery.
import unicode
import ../rules/plant { Battery, Circuit, Health, Id, Minutes, Watts }
import ../state
import ./editor { FormDialog }

pub view CircuitForm(saved: Circuit?) {
  var name: Text = saved?.name else ""
  var limit: Watts? = saved?.limit

  fn entered() -> Circuit? {
    Circuit { id: editor.id_or_new(saved?.id), name: unicode.trim(@name), limit: try @limit }
  }

  <FormDialog
    noun="circuit"
    saved_id={saved?.id}
    on.save={editor.submit(:put_circuit(entered() else return))}
  >
    <label class="whole">"Name" <input required value={edit @name}/></label>
    <label class="whole">
      "Limit (W)" <input required inputmode="numeric" value={edit @limit}/>
    </label>
    <small class="whole muted">
      "A 15 A breaker at 100 V carries 1,500 W. Take off what the batteries draw as they recharge, "
      "and anything else that shares the circuit."
    </small>
  </FormDialog>
}

pub view BatteryForm(saved: Battery?) {
  var name: Text = saved?.name else ""
  var circuit: Id? = saved?.circuit else state.plant.circuits.first()?.id
  var rated_minutes: Minutes? = saved?.rated_minutes
  var rated_watts: Watts? = saved?.rated_watts
  var health: Health? = saved?.health else 100

  fn entered() -> Battery? {
    Battery {
      id: editor.id_or_new(saved?.id),
      name: unicode.trim(@name),
      circuit: try @circuit,
      rated_watts: try @rated_watts,
      rated_minutes: try @rated_minutes,
      health: try @health,
    }
  }

  <FormDialog
    noun="battery"
    saved_id={saved?.id}
    on.save={editor.submit(:put_battery(entered() else return))}
  >
    <label>"Name" <input required value={edit @name}/></label>
    <label>
      "Plugged into"
      <select value={edit @circuit}>
        for choice in state.plant.circuits { <option value="{choice.id}">{choice.name}</option> }
      </select>
    </label>
    <label>"Rated minutes" <input required inputmode="numeric" value={edit @rated_minutes}/></label>
    <label>
      "At a load of (W)" <input required inputmode="numeric" value={edit @rated_watts}/>
    </label>
    <small class="whole muted">
      "Use the row of the maker's runtime table that's just above your real load."
    </small>
    <label>"Health (%)" <input required inputmode="numeric" value={edit @health}/></label>
    <small class="whole muted">
      "How much of that runtime is left, going by its last self-test."
    </small>
  </FormDialog>
}

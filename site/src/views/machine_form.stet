// The form for a machine.
import text_search
import unicode
import widgets/combobox
import ../rules/plant { Id, Kind, Machine, Minutes, Watts }
import ../state
import ./editor { FormDialog }

pub view MachineForm(saved: Machine?) {
  var name: Text = saved?.name else ""
  var kind = saved?.kind else Kind.server
  var battery: Id? = saved?.battery else state.plant.batteries.first()?.id
  var switch: Id? = saved?.switch
  var relies_on: List<Id> = saved?.relies_on else []
  var search = ""
  var watts: Watts? = saved?.watts
  var start_watts: Watts? = saved?.start_watts
  var stop_minutes: Minutes? = saved?.stop_minutes else 2
  var start_minutes: Minutes? = saved?.start_minutes else 3

  live others = state.plant.machines.filter(it => it.id != saved?.id)

  fn save() {
    (some(running), some(starting)) = (@watts, @start_watts) else return
    if starting < running {
      return editor.refuse("A machine draws at least as much starting as it does running.")
    }

    if not unicode.trim(@search).is_empty() {
      return editor.refuse("Pick “{@search}” from the list under Relies on, or clear it.")
    }

    machine = Machine {
      id: editor.id_or_new(saved?.id),
      name: unicode.trim(@name),
      kind: @kind,
      battery: @battery else return,
      watts: running,
      start_watts: starting,
      stop_minutes: @stop_minutes else return,
      start_minutes: @start_minutes else return,
      relies_on: @relies_on,
      switch: @switch,
      is_on: saved?.is_on else true,
    }

    editor.submit(:put_machine(machine))
  }

  <FormDialog noun="machine" saved_id={saved?.id} on.save={save()}>
    <label>"Name" <input required value={edit @name}/></label>
    <label>
      "Kind"
      <select value={edit @kind}>
        for choice in Kind.all { <option value={choice.name}>{choice.label}</option> }
      </select>
    </label>
    <label>
      "Fed by"
      <select value={edit @battery}>
        for choice in state.plant.batteries { <option value="{choice.id}">{choice.name}</option> }
      </select>
    </label>
    <label>
      "Reached through"
      <select value={edit @switch}>
        <option value="">"Its own console"</option>
        for choice in @others.filter(it => it.kind == :switch or it.id == saved?.switch) {
          <option value="{choice.id}">{choice.name}</option>
        }
      </select>
    </label>
    <ReliesOn others={@others} ids={edit @relies_on} search={edit @search}/>
    <label>"Running (W)" <input required inputmode="numeric" value={edit @watts}/></label>
    <label>"Starting (W)" <input required inputmode="numeric" value={edit @start_watts}/></label>
    <label>
      "Minutes to stop" <input required inputmode="numeric" value={edit @stop_minutes}/>
    </label>
    <label>
      "Minutes to start" <input required inputmode="numeric" value={edit @start_minutes}/>
    </label>
  </FormDialog>
}

view ReliesOn(others: [Machine], edit ids: List<Id>, edit search: Text) {
  <div class="whole stack" style.--gap="0.4rem">
    <label for="relies-on">"Relies on"</label>
    <combobox.MultiSelect
      id="relies-on"
      chosen={others.filter(it => @ids.has(it.id)).map(option_for)}
      options={others.filter(it => text_search.contains(it.name, @search)).map(option_for)}
      on.search={@search = value}
      on.change={@ids = others.filter(it => value.has(option_for(it))).map(it => it.id)}
    />
  </div>
}

fn option_for(machine: Machine) -> combobox.Option {
  combobox.Option { value: "{machine.id}", label: machine.name }
}

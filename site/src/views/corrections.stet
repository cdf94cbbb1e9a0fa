// Lets the technician put right a figure in the middle of an outage, when the plant can't be
// edited.
import widgets/menus
import ../rules/plant { Battery, Circuit, Percent, Plant, Watts }
import ../rules/run { MinutesAgo, Objection }
import ../state
import ./pencil { Pencil, Problem }

pub view CorrectCharge(battery: Battery) {
  <Pencil title="Correct {battery.name}"><ChargeForm battery={battery}/></Pencil>
}

view ChargeForm(battery: Battery) {
  var percent: Percent? = none

  fn submit() {
    state.report(:reading(battery.id, @percent else return))
    menus.close_popover()
  }

  <form on.submit={submit()}>
    <label>
      "Charge on its display (%)"
      <input required autofocus inputmode="numeric" value={edit @percent}/>
    </label>
    <button class="primary">"Recalculate"</button>
  </form>
}

pub view CorrectCut() {
  <Pencil title="Correct the time of the cut"><CutTimeForm/></Pencil>
}

view CutTimeForm() {
  var minutes: MinutesAgo? = none
  var problem: Text? = none

  fn submit() {
    ago = @minutes else return
    if state.report(:correct_cut(ago)) { return menus.close_popover() }
    objection = state.current_run?.objection_to_cut_at(state.now - 60 * ago)
    @problem = if objection is some(reason) { explain(reason, state.plant) } else { none }
  }

  <form on.submit={submit()}>
    <b>"When was the power really cut?"</b>
    <label>
      "Minutes ago" <input required autofocus inputmode="numeric" value={edit @minutes}/>
    </label>
    <small class="muted">"A whole number, from 0 to 1,440."</small>
    <Problem problem={@problem}/>
    <button class="primary">"Recalculate"</button>
  </form>
}

fn explain(objection: Objection, plant: Plant) -> Text {
  match objection {
    :after_reading(id) => {
      battery = plant.battery(id) else panic("a reading is of one of the plant's batteries")
      "That's after you entered a reading for {battery.name}, when the power was already off."
    }
    :before_power_back => "That's before the power last came back."
  }
}

pub view CorrectLimit(circuit: Circuit) {
  <Pencil title="Correct {circuit.name}"><LimitForm circuit={circuit}/></Pencil>
}

const too_low =
  "A start is drawing more than that. Start nothing else here, and enter it again once that's over."

view LimitForm(circuit: Circuit) {
  var limit: Watts? = none
  var problem: Text? = none

  fn submit() {
    @problem = if state.report(:limit(circuit.id, @limit else return)) { none } else { too_low }
    if @problem is none { menus.close_popover() }
  }

  <form on.submit={submit()}>
    <label>
      "Its real limit (W)" <input required autofocus inputmode="numeric" value={edit @limit}/>
    </label>
    <Problem problem={@problem}/>
    <button class="primary">"Recalculate"</button>
  </form>
}

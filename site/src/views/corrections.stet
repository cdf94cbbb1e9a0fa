// Lets the technician put right a figure in the middle of an outage, when the plant can't be
// edited.
import icons { Icon }
import widgets/menus
import ../rules/plant { Battery, Circuit, Percent, Plant, Watts }
import ../rules/run { MinutesAgo, Objection }
import ../state

pub view CorrectCharge(battery: Battery) {
  <Correction title="Correct {battery.name}"><ChargeForm battery={battery}/></Correction>
}

view ChargeForm(battery: Battery) {
  var percent: Percent? = none

  fn submit() {
    state.report(:reading(battery.id, @percent else return))
    menus.close_popover()
  }

  <form on.submit={submit()}>
    <label>
      "Charge on its display (%)"
      <input required autofocus inputmode="numeric" value={edit @percent}/>
    </label>
    <button class="primary">"Recalculate"</button>
  </form>
}

pub view CorrectCut() {
  <Correction title="Correct the time of the cut"><CutForm/></Correction>
}

view CutForm() {
  var minutes: MinutesAgo? = none
  var objection: Objection? = none

  fn submit() {
    ago = @minutes else return
    if state.report(:correct_cut(ago)) { return menus.close_popover() }
    @objection = state.current_run?.objection_to_cut_at(state.now - 60 * ago)
  }

  <form on.submit={submit()}>
    <b>"When was the power really cut?"</b>
    <label>
      "Minutes ago" <input required autofocus inputmode="numeric" value={edit @minutes}/>
    </label>
    <small class="muted">"A whole number, from 0 to 1,440."</small>
    if @objection is some(reason) {
      <p class="danger" role="alert">{explain(reason, state.plant)}</p>
    }
    <button class="primary">"Recalculate"</button>
  </form>
}

fn explain(objection: Objection, plant: Plant) -> Text {
  match objection {
    :after_reading(id) => {
      battery = plant.battery(id) else panic("a reading is of one of the plant's batteries")
      "That's after you entered a reading for {battery.name}, when the power was already off."
    }
    :before_power_back => "That's before the power last came back."
  }
}

pub view CorrectLimit(circuit: Circuit) {
  <Correction title="Correct {circuit.name}"><LimitForm circuit={circuit}/></Correction>
}

view LimitForm(circuit: Circuit) {
  var limit: Watts? = none
  var was_refused = false

  fn submit() {
    @was_refused = not state.report(:limit(circuit.id, @limit else return))
    if not @was_refused { menus.close_popover() }
  }

  <form on.submit={submit()}>
    <label>
      "Its real limit (W)" <input required autofocus inputmode="numeric" value={edit @limit}/>
    </label>
    if @was_refused {
      <p class="danger" role="alert">
        "A start is drawing more than that. Start nothing else here, and enter it again once that's over."
      </p>
    }
    <button class="primary">"Recalculate"</button>
  </form>
}

pub view Correction(title: Str, children: view()) {
  <menus.Popover class="ghost icon small" aria-label={title} data-tip={title} popup_label={title}>
    view label() { <Icon name={icons.pencil}/> }
    children()
  </menus.Popover>
}

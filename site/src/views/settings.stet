// The settings that shape a shutdown's timetable, each with a pencil to change it.
import widgets/menus
import ../rules/plant { AtOnce, Plant, at_once_rule, parse_at_once }
import ../state
import ./corrections { Correction }

pub view AtOnceSetting(at_once: AtOnce) {
  <div class="setting">
    <span>"Machines at once: " <b>"{at_once}"</b></span>
    <Correction title="Change machines at once"><AtOnceForm/></Correction>
  </div>
}

view AtOnceForm() {
  var seen: Plant = state.plant
  var typed = ""
  var problem: Text? = none

  fn submit() {
    @problem = match parse_at_once(@typed) {
      some(number) => set_at_once(number, @seen)
      none => at_once_rule
    }

    if @problem is none { menus.close_popover() }
  }

  <form on.submit={submit()}>
    <label>
      "Machines at once" <input required autofocus inputmode="numeric" value={edit @typed}/>
    </label>
    <small class="muted">
      "How many you can have shutting down together, from 1 to 200."
      if state.current_run is not none { " This is for the rest of this outage only." }
    </small>
    if @problem is some(reason) { <p class="danger" role="alert">{reason}</p> }
    <button class="primary">"Recalculate"</button>
  </form>
}

// Returns why it was refused, if it was.
fn set_at_once(number: AtOnce, seen: Plant) -> Text? {
  if state.current_run is none { return state.edit_plant(:set_at_once(number), seen) }
  if state.report(:set_at_once(number)) { none } else { "The shutdown is over." }
}

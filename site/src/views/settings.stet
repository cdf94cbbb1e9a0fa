// The settings that shape a shutdown's timetable, each with a pencil to change it.
import widgets/menus
import ../rules/plant { AtOnce, Plant, at_once_rule, parse_at_once }
import ../state
import ./pencil { Pencil, Problem }
import ./words

pub view AtOnceSetting(at_once: AtOnce) {
  <div class="setting">
    <span>"Machines at once: " <b>"{at_once}"</b></span>
    <Pencil title="Change machines at once"><AtOnceForm/></Pencil>
  </div>
}

view AtOnceForm() {
  var seen: Plant = state.plant
  var typed = ""
  var problem: Text? = none

  fn submit() {
    @problem = match parse_at_once(@typed) {
      some(number) => set_at_once(number, @seen)
      none => at_once_rule
    }

    if @problem is none { menus.close_popover() }
  }

  <form on.submit={submit()}>
    <label>
      "Machines at once" <input required autofocus inputmode="numeric" value={edit @typed}/>
    </label>
    <small class="muted">
      "How many you can have shutting down together, from 1 to 200."
      if state.current_run is not none { " This is for the rest of this outage only." }
    </small>
    <Problem problem={@problem}/>
    <button class="primary">"Recalculate"</button>
  </form>
}

// Returns why it was refused, if it was.
fn set_at_once(number: AtOnce, seen: Plant) -> Text? {
  if state.current_run is none { return state.edit_plant(:set_at_once(number), seen) }
  if state.report(:set_at_once(number)) { none } else { "The shutdown is over." }
}

pub view ScheduleSetting() {
  <div class="setting cut">
    <span>
      "Scheduled cut: " <b>{state.scheduled_cut.map(it => words.time_and_date(it)) else "none"}</b>
    </span>
    <Pencil title="Change the scheduled cut"><ScheduleForm/></Pencil>
  </div>
}

view ScheduleForm() {
  var seen: Plant = state.plant
  var entered: Moment? = state.plant.scheduled_cut
  var problem: Text? = none

  fn save(moment: Moment?) {
    @problem = state.edit_plant(:schedule_cut(moment), @seen)
    if @problem is none { menus.close_popover() }
  }

  <form on.submit={save(@entered)}>
    <label>
      "Scheduled cut" <input required autofocus type="datetime-local" value={edit @entered}/>
    </label>
    <small class="muted">
      "By this device's clock. It changes no order and no battery's figures."
    </small>
    <Problem problem={@problem}/>
    <footer>
      if @seen.scheduled_cut is not none {
        <button type="button" on.click={save(none)}>"Clear"</button>
      }
      <button class="primary">"Save"</button>
    </footer>
  </form>
}

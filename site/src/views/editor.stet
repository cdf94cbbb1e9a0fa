// The dialog in which a circuit, a battery or a machine is added, changed or removed.
import widgets/dialog
import ../rules/edits { Edit }
import ../rules/plant { Battery, Circuit, Id, Machine, Plant }
import ../state
import ./machine_form { MachineForm }
import ./supply_forms { BatteryForm, CircuitForm }

// Each case holds none for something new.
pub type Subject = circuit(Circuit?) | battery(Battery?) | machine(Machine?)

var subject: Subject? = none
var plant_at_opening = Plant.empty()
var problem: Text? = none

pub fn open(chosen: Subject) {
  (@subject, @problem) = (chosen, none)
  @plant_at_opening = state.plant
}

// Closes the dialog, unless the change is refused.
pub fn submit(change: Edit) {
  @problem = state.edit_plant(change, @plant_at_opening)
  if @problem is none { @subject = none }
}

pub fn refuse(reason: Str) { @problem = reason }

// Something new mustn't be taken for what another tab has removed since the form was opened.
pub fn id_or_new(id: Id?) -> Id {
  id else edits.unused_id(state.plant.ids() + @plant_at_opening.ids())
}

pub view Editor() {
  shown = @subject else return

  match shown {
    :circuit(saved) => <CircuitForm key={saved?.id} saved={saved}/>
    :battery(saved) => <BatteryForm key={saved?.id} saved={saved}/>
    :machine(saved) => <MachineForm key={saved?.id} saved={saved}/>
  }
}

// A stray click outside doesn't close this kind of dialog, so it can't lose what has been typed.
pub view FormDialog(noun: Str, saved_id: Id?, on.save, children: view()) {
  live title = if saved_id is none { "Add a {noun}" } else { "Edit this {noun}" }

  <dialog.AlertDialog class="editor" aria-label={@title} on.close={@subject = none}>
    <form on.submit={on.save()}>
      <h2>{@title}</h2>
      <div class="fields">children()</div>
      if @problem is some(message) { <p class="alert danger" role="alert">{message}</p> }
      <footer>
        if saved_id is some(id) {
          <button type="button" class="ghost danger" on.click={submit(:remove(id))}>
            "Remove"
          </button>
        }
        <button type="button" class="end" on.click={@subject = none}>"Cancel"</button>
        <button class="primary">"Save"</button>
      </footer>
    </form>
  </dialog.AlertDialog>
}

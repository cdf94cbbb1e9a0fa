// What's saved in the browser. Other files can read it, and change it only by the functions here.
import json { Json }
import storage
import extra/undo
import ./rules/edits { Edit }
import ./rules/example
import ./rules/faults { SoundPlant }

data Saved { plant: SoundPlant }
Saved is Json

// The browser may well lose its own power, and the area :unsent outlasts that.
live slot = storage.slot(
  "power-down",
  Saved { plant: example.press_shop() },
  area: :unsent,
  on.outside_change: @history.clear(),
)

var history = undo.History<Saved>.new(max_steps: 100)

pub live plant = @slot.value.plant
pub live is_unreadable = @slot.is_unreadable
pub live can_undo = @history.can_undo()

// Saves a change, as one step for Undo.
fn save(saved: Saved) {
  if saved == @slot.value { return }
  @history.record(@slot.value)
  @slot.set(saved)
}

pub fn undo_last() {
  var saved = copy @slot.value
  if @history.undo(edit saved) { @slot.set(saved) }
}

// Returns why the change was refused, if it was.
pub fn edit_plant(change: Edit) -> Text? {
  changed = edits.apply(@plant, change) catch fault { return fault.explain() }
  save(Saved { plant: changed })
  none
}

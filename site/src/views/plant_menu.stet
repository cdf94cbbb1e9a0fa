// Saves the plant to a file, or puts another in its place.
import browser
import icons { Icon }
import json { Json }
import uploads
import widgets/dialog
import widgets/menus
import widgets/toasts
import ../rules/example
import ../rules/faults
import ../rules/plant { AtOnce, Plant, at_once_rule }
import ../state

pub view PlantMenu() {
  <uploads.FileButton
    class="ghost"
    aria-label="Open a plant"
    accept=".json"
    multiple={false}
    on.files={for file in value { open_file(file) }}
  >
    <Icon name={icons.folder_open}/><span class="wide-only">"Open"</span>
  </uploads.FileButton>
  <menus.Menu class="ghost icon" aria-label="More">
    view label() { <Icon name={icons.ellipsis}/> }
    <menus.MenuItem on.click={Files.download(File([json.encode(state.plant)], "plant.json"))}>
      "Save the plant to a file"
    </menus.MenuItem>
    <menus.MenuItem on.click={offer(example.press_shop(), "the example")}>
      "Load the example"
    </menus.MenuItem>
    <menus.MenuItem on.click={offer(Plant.empty(), "an empty one")}>
      "Start an empty plant"
    </menus.MenuItem>
  </menus.Menu>
}

// Asks first, unless there's none of the technician's own work to lose.
pub action offer(other: Plant, description: Text) {
  skip if running

  seen: Plant = copy state.plant
  is_untouched = seen == Plant.empty() or seen == example.press_shop()
  question = "Replace your plant with {description}?"
  if is_untouched or await dialog.confirm(question, accept: "Replace it", is_destructive: true) {
    if state.edit_plant(:replace(other), seen) is some(problem) {
      toasts.show(problem, kind: :error)
    }
  }
}

action open_file(file: File) {
  skip if running

  text = (await Files.read_text(file)) else ""
  opened = json.try_decode<Plant>(text) else return toasts.show(why_unreadable(text), kind: :error)
  if faults.find(opened) is some(fault) {
    return toasts.show("That plant can't be used. {fault.explain()}", kind: :error)
  }

  offer(opened, "the one in this file")
}

// Just the one field of a plant's file, whatever number it has.
data AnyAtOnce { at_once: F64 }
AnyAtOnce is Json

fn why_unreadable(text: Str) -> Text {
  if json.try_decode<AnyAtOnce>(text)?.at_once is some(number)
      and (number != number.round() or AtOnce.of(number.to_int() else 0) is none) {
    return "That plant can't be used. {at_once_rule}"
  }

  "That file isn't a plant that was saved here."
}

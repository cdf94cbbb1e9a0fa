import random
import test_tabs { BrowserTab, css, open_blank_tab, wait }
import ./app
import ./pages { click_all, open_with, with_plant }
import ./rules/example { press_shop }
import ./rules/fixtures { large, pcs_on_small }
import ./rules/plant { Machine, Plant }

with test_tabs

const phone_height = 844

// The presses that lead to Prepare, then on to the shutdown, and then to the restart.
const each_stage: List<List<Text>> = [
  [],
  ["Begin the shutdown", "The power is cut"],
  ["Restart early", "Begin the restart"],
]

fn on_phone(plant: Plant, width: Int) -> BrowserTab {
  tab = open_blank_tab()
  tab.add_touch_screen()
  tab.resize(width, phone_height)
  tab.visit("/")
  with_plant(tab, plant)
}

// The PCs' plant, where PC 3 relies on six more servers.
fn with_more_servers() -> Plant {
  var plant = pcs_on_small()
  for n in 1..=6 {
    plant.machines.push(Machine { ..plant.machines[3], id: 10 + n, name: "Production server {n}" })
    plant.machines[2].relies_on.push(10 + n)
  }

  plant
}

// Loads the page afresh, and taps a control in the middle of the screen.
fn tap_afresh(tab: BrowserTab, control: Str) {
  tab.reload()
  tab.scroll_by(css("body"), 0.0, tab.bounding_box(control).y - F64(phone_height / 2))
  tab.tap(control)
}

test "on a phone, a tap on a machine's tick or pencil works on just that machine" {
  set_time_limit(240s)
  plant = each(press_shop(), with_more_servers())
  tab = on_phone(plant, each(390, 360))
  for machine in plant.machines {
    tap_afresh(tab, "Edit {machine.name}")
    expect tab.value("Name") == machine.name

    tap_afresh(tab, "{machine.name} is running")
    changed = plant.machines.filter(it => tab.is_checked("{it.name} is running") != it.is_on)
    expect changed.map(it => it.name) == [machine.name]
    tab.click("Undo")
  }
}

test "so does each of several taps in a row, on any kind of control" {
  set_time_limit(240s)
  tab = on_phone(with_more_servers(), 360)
  for name in ["PC 3", "PC 2", "PC 1"] {
    tab.tap("{name} is running")
    wait(1s)
    expect tab.has_text(css(".caption"), "{name} relies on Server")
  }

  expect tab.texts(css(".machine.off h4")) == ["PC 1", "PC 2", "PC 3"]
  for press in ["PC 3 is running", "Begin the shutdown", "The power is cut"] {
    tab.tap(press)
    wait(1s)
  }

  tab.tap(css("h4", text: "PC 3"))
  tab.tap(css(".feed:last-child .dead"))
  expect tab.is_visible("Is Small dead?")
}

// Each machine's name may be short or long, in English or Japanese, and it may rely on many others.
fn any_tangle(seed: Int) -> Plant {
  var dice = random.new(seed), plant = large(3, machines: 6)
  for at, machine in copy plant.machines {
    word = if dice.chance(0.5) { "Press " } else { "生産管理" }
    plant.machines[at].name = "{word.repeat(dice.below(8))}{machine.id}"
    plant.machines[at].relies_on =
      plant.machines[..at].map(it => it.id).filter(_ => dice.chance(0.7))
  }

  plant
}

// A finger points at a machine, and focuses it, before its tap is over. So a control that moved
// then would be missed.
test "in each diagram, pointing at a machine says what it relies on, and moves no control" {
  set_time_limit(240s)
  width = each(320, 360, 390, 600, 900, 1280)
  (plant, controls) = (any_tangle(width), css("button, input"))
  tab = open_with(plant)

  // The window is tall enough that nothing scrolls.
  tab.resize(width, 6000)
  for presses in each_stage {
    click_all(tab, presses)

    places = tab.bounding_boxes(controls)
    for machine in plant.machines {
      tab.hover(css("h4", text: machine.name))
      expect tab.bounding_boxes(controls) == places
      needs = plant.machines.filter(it => machine.needs(it.id))
      expect needs.all(it => tab.has_text(css(".caption"), it.name))
      caption = tab.bounding_box(css(".caption"))
      expect not places.any(it => it.overlaps(caption))

      tab.click(css("h4", text: machine.name))
      expect tab.bounding_boxes(controls) == places
    }
  }
}

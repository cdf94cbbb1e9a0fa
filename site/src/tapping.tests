import test_tabs { BrowserTab, css, open_blank_tab, wait }
import ./app
import ./pages { with_plant }
import ./rules/example { press_shop }
import ./rules/fixtures { pcs_on_small }
import ./rules/plant { Machine, Plant }

with test_tabs

const phone_height = 844

fn on_phone(plant: Plant, width: Int) -> BrowserTab {
  tab = open_blank_tab()
  tab.add_touch_screen()
  tab.resize(width, phone_height)
  tab.visit("/")
  with_plant(tab, plant)
}

// PC 3 relies on six more servers.
fn long_line() -> Plant {
  var plant = pcs_on_small()
  for n in 1..=6 {
    plant.machines.push(Machine { ..plant.machines[3], id: 10 + n, name: "Production server {n}" })
    plant.machines[2].relies_on.push(10 + n)
  }

  plant
}

// Loads the page afresh, and taps a control in the middle of the screen.
fn tap_afresh(tab: BrowserTab, control: Str) {
  tab.reload()
  tab.scroll_by(css("body"), 0.0, tab.bounding_box(control).y - F64(phone_height / 2))
  tab.tap(control)
}

test "on a phone, a tap on a machine's tick or pencil works on just that machine" {
  set_time_limit(240s)
  plant = each(press_shop(), long_line())
  tab = on_phone(plant, each(390, 360))
  for machine in plant.machines {
    tap_afresh(tab, "Edit {machine.name}")
    expect tab.value("Name") == machine.name

    tap_afresh(tab, "{machine.name} is running")
    changed = plant.machines.filter(it => tab.is_checked("{it.name} is running") != it.is_on)
    expect changed.map(it => it.name) == [machine.name]
    tab.click("Undo")
  }
}

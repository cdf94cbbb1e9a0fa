import json
import test_tabs { BrowserTab, css, open_tab, role }
import ./app
import ./pages { click_all, open_file, open_with }
import ./rules/example { press_shop }
import ./rules/fixtures { pcs_on_small, workshop }
import ./rules/plant { Battery, Circuit, Plant }

with test_tabs

fn fill_in(tab: BrowserTab, button: Str, entries: [(Str, Str)]) {
  tab.click(button)
  for (label, text) in entries { tab.type(role(:field, label), text) }
  tab.click("Save")
}

test "a plant is entered from nothing, and outlasts a reload" {
  tab = open_with(Plant.empty())
  expect tab.is_disabled("Add battery") and tab.is_disabled("Add machine")
  fill_in(tab, "Add the first circuit", [("Name", "Main"), ("Limit (W)", "1500")])
  fill_in(tab, "Add battery", [
    ("Name", "UPS"), ("Rated minutes", "10"), ("At a load of (W)", "600"), ("Health (%)", "50"),
  ])
  fill_in(tab, "Add machine", [
    ("Name", "Hub"), ("Kind", "Network switch"), ("Running (W)", "50"), ("Starting (W)", "60"),
  ])
  fill_in(tab, "Add machine", [
    ("Name", " 生産管理 "), ("Reached through", "Hub"), ("Running (W)", "200"),
    ("Starting (W)", "400"),
  ])
  tab.reload()
  expect tab.texts(css(".breaker small")) == ["250 of 1,500 W"]
  expect tab.texts(css(".battery p")) == ["12 min at 250 W"]
  tab.hover(css("h4", text: "生産管理"))
  expect tab.is_visible("生産管理 relies on Hub.")
}

test "saving a form untouched changes nothing" {
  tab = open_with(workshop())
  for name in ["Main", "Small", "App", "Spare", "Switch", "Camera"] {
    fill_in(tab, "Edit {name}", [])
  }

  expect tab.is_disabled("Undo")
}

test "a half-filled form isn't saved, and is blank the next time" {
  tab = open_with(workshop())
  fill_in(tab, "Add machine", [("Name", "Half")])
  tab.click("Cancel")
  expect tab.count(css(".machine")) == 5
  tab.click("Add machine")
  expect tab.value("Name") == ""
}

test "a surge below the running load, and a name that's taken, are explained" {
  tab = open_with(workshop())
  fill_in(tab, "Edit App", [("Starting (W)", "199"), ("Name", "Camera")])
  expect tab.texts(role(:alert))
    == ["A machine draws at least as much starting as it does running."]
  tab.type("Starting (W)", "200")
  tab.click("Save")
  expect tab.texts(role(:alert)) == ["Two things would be called Camera, and could be mixed up."]
}

test "machines can't be made to rely on each other" {
  tab = open_with(workshop())
  tab.click("Edit Database")
  tab.type("Relies on", "ap")
  tab.click(role(:option, "App"))
  tab.click("Save")
  expect tab.texts(role(:alert))
    == ["These would rely on each other, so none could go off first: Database → App → Database."]
}

test "only what nothing relies on can be removed, and Undo brings it back" {
  tab = open_with(workshop())
  tab.click("Edit Small")
  tab.click("Remove")
  expect tab.texts(role(:alert)) == ["Camera would be left without a battery."]
  tab.press("escape")
  tab.click("Edit Camera")
  tab.click("Remove")
  expect tab.texts(css(".battery p")) == ["30 min at 600 W", "No load"]
  tab.click("Undo")
  expect tab.texts(css(".battery p")) == ["30 min at 600 W", "5 min at 100 W"]
}

test "Undo can't erase what another tab has done" {
  first = open_with(workshop())
  first.click("Spare is running")
  second = open_tab("/")
  second.click("Camera is running")
  expect first.is_disabled("Undo") and not first.is_checked("Camera is running")
  expect second.is_checked("Spare is running")
}

test "a reliance that's typed but not picked isn't dropped" {
  tab = open_with(workshop())
  fill_in(tab, "Edit Camera", [("Relies on", "Database")])
  expect tab.texts(role(:alert)) == ["Pick “Database” from the list under Relies on, or clear it."]
  tab.type("Relies on", "Data")
  tab.click(role(:option, "Database"))
  tab.click("Save")
  tab.hover(css("h4", text: "Camera"))
  expect tab.is_visible("Camera relies on Switch and Database.")
}

test "whatever is typed in a form is either saved, or keeps the form open" {
  set_time_limit(120s)
  forms: List<(Str, List<Str>)> = [
    ("Main", ["Name", "Limit (W)"]),
    ("Big", ["Name", "Rated minutes", "At a load of (W)", "Health (%)"]),
    (
      "Camera",
      ["Name", "Relies on", "Running (W)", "Starting (W)", "Minutes to stop", "Minutes to start"],
    ),
  ]
  (tab, text) = (open_with(workshop()), each("7", "Database"))
  for (name, fields) in forms {
    for field in fields {
      fill_in(tab, "Edit {name}", [(field, text)])
      is_saved = not tab.is_visible("Save")
      expect tab.is_disabled("Undo") != is_saved
      tab.click(if is_saved { "Undo" } else { "Cancel" })
    }
  }
}

test "a form that was left open can't take another tab's tick off the roll call" {
  first = open_with(workshop())
  first.click("Edit Spare")
  second = open_tab("/")
  second.click("Spare is running")
  first.click("Save")
  expect second.is_checked("Spare is running")
  expect first.has_text(role(:alert), "another tab")
}

test "a yes doesn't replace a plant that another tab has worked on since the question" {
  first = open_with(workshop())
  first.click("More")
  first.click("Start an empty plant")
  second = open_tab("/")
  fill_in(second, "Add circuit", [("Name", "Yard"), ("Limit (W)", "500")])
  first.click("Replace it")
  expect second.texts(css(".breaker h3")) == ["Main", "Yard"]
  expect first.has_text(css(".toast"), "another tab")
}

test "two tabs can have forms open at once for different things" {
  first = open_with(workshop())
  first.click("Add circuit")
  first.type("Name", "Office")
  first.type("Limit (W)", "700")
  fill_in(open_tab("/"), "Add circuit", [("Name", "Yard"), ("Limit (W)", "500")])
  first.click("Save")
  expect first.texts(css(".breaker h3")) == ["Main", "Yard", "Office"]
}

const other_tab_message =
  "That would overwrite a change from another tab. Look at that first, and start again."

// The PCs' plant, with a battery and a circuit that nothing is plugged into.
fn with_spares() -> Plant {
  var plant = pcs_on_small()
  plant.circuits.push(Circuit { id: 101, name: "Spare circuit", limit: 500 })
  plant.batteries.push(Battery { ..plant.batteries[0], id: 202, name: "Spare battery" })
  plant
}

fn remove(tab: BrowserTab, name: Str) { click_all(tab, ["Edit {name}", "Remove"]) }

fn expect_save_refused(tab: BrowserTab) {
  before = tab.stored(:unsent, "power-down")
  tab.click("Save")
  expect tab.stored(:unsent, "power-down") == before
  expect tab.texts(css("dialog [role=alert]")) == [other_tab_message]
}

test "a form that was left open can't bring back what another tab has removed" {
  name = each("PC 3", "Spare battery", "Spare circuit")
  first = open_with(with_spares())
  first.click("Edit {name}")
  second = open_tab("/")
  remove(second, name)
  expect_save_refused(first)
  first.click("Cancel")
  for tab in [first, second] {
    expect not tab.is_visible("Edit {name}")
    expect tab.count(css(".machine, .battery, .breaker")) == 9
  }
}

test "nor can it add its machine or battery to a plant that another tab has opened" {
  var smaller = pcs_on_small()
  smaller.machines.retain(it => it.kind != :terminal)
  first = open_with(with_spares())
  first.click(each("Edit PC 3", "Edit Spare battery"))
  second = open_tab("/")
  open_file(second, json.encode(each(smaller, press_shop(), Plant.empty())))
  second.click("Replace it")
  expect_save_refused(first)
}

test "a form is still saved after another tab has removed something else" {
  first = open_with(pcs_on_small())
  is_new = each(false, true)
  first.click(if is_new { "Add machine" } else { "Edit PC 2" })
  for (label, text) in [("Name", "Oven"), ("Running (W)", "50"), ("Starting (W)", "60")] {
    first.type(role(:field, label), text)
  }

  second = open_tab("/")
  remove(second, "PC 3")
  first.click("Save")
  expect second.texts(css(".machine h4")).sorted().join(", ")
    == if is_new { "Oven, PC 1, PC 2, Server, Switch" } else { "Oven, PC 1, Server, Switch" }
}

test "a new machine isn't put on a battery that another tab has removed" {
  first = open_with(with_spares())
  first.click("Add machine")
  first.type(role(:field, "Fed by"), "Spare battery")
  remove(open_tab("/"), "Spare battery")
  for (label, text) in [("Name", "Oven"), ("Running (W)", "50"), ("Starting (W)", "60")] {
    first.type(role(:field, label), text)
  }

  first.click("Save")
  expect first.texts(role(:alert)) == ["Oven would be left without a battery."]
}

test "a form that another tab has saved first is refused only if it differs from that" {
  first = open_with(pcs_on_small())
  first.click("Edit PC 3")
  fill_in(open_tab("/"), "Edit PC 3", [("Running (W)", "120")])
  is_same = each(true, false)
  first.type(role(:field, "Running (W)"), if is_same { "120" } else { "150" })
  if is_same {
    first.click("Save")
    expect not first.is_visible("Save") and first.count(role(:alert)) == 0
  } else {
    expect_save_refused(first)
  }

  expect first.texts(css(".machine small")).last() == "120 W"
}

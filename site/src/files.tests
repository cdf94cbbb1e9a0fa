import json
import test_tabs { css, open_tab, role }
import ./app
import ./pages { batteries, click_all, current, open_file, open_with, say_dead }
import ./rules/fixtures { workshop }

with test_tabs

const first_layout: Str = embed "first_layout.json"

test "a plant is carried to another browser in a file" {
  desk = open_with(workshop())
  desk.click("More")
  desk.click("Save the plant to a file")
  tablet = open_tab("/", browser: "tablet")
  open_file(tablet, desk.downloads()[0].text())
  expect tablet.texts(css(".figures dd")) == ["4 of 5", "7 min", "10 min"]
}

test "a file that's damaged or unsound leaves the plant alone" {
  tab = open_tab("/")
  open_file(tab, "[1, 2")
  expect tab.is_visible("That file isn't a plant that was saved here.")
  var plant = workshop()
  plant.machines[0].switch = 3
  open_file(tab, json.encode(plant))
  expect tab.has_text(css(".toast"), "Switch → Camera → Switch")
  expect tab.count(css(".machine")) == 12
}

test "the example is cleared at once, but one's own plant only after a question" {
  tab = open_with(workshop())
  tab.click("More")
  tab.click("Load the example")
  tab.click("Replace it")
  tab.click("Enter your own plant")
  expect tab.is_visible("No machine is running yet, so there's nothing to shut down.")
}

test "a saved outage that breaks a rule isn't trusted" {
  tab = open_with(workshop())
  tab.click("Begin the shutdown")
  saved = tab.stored(:unsent, "power-down") else panic("it was saved")

  // The first state is the switch's, which everything else still relies on.
  (before, after) = saved.cut_text(`"state":"on"`)
  tab.store(:unsent, "power-down", before + `"state":"off"` + (after else panic("one is on")))
  tab.reload()
  expect tab.has_text(role(:alert), "couldn't be read")
}

test "an outage that was saved in the page's first layout goes on" {
  tab = open_tab("/")
  tab.store(:unsent, "power-down", first_layout)
  tab.reload()
  expect tab.texts(css(".breaker small")) == ["800 of 1,200 W"]
  tab.click("Database is up")
  expect current(tab) == ["App", "Camera"]
}

test "an outage that was saved before there were second cuts can have one" {
  tab = open_tab("/")
  tab.store(:unsent, "power-down", first_layout)
  tab.reload()
  tab.click("The power is cut again")
  expect batteries(tab) == ["100%, 22 min at 800 W", "90%, No load"]
}

test "an outage that was saved before batteries could die has no marks, and can get them" {
  tab = open_tab("/")
  tab.store(:unsent, "power-down", first_layout)
  tab.reload()
  tab.click("The power is cut again")
  say_dead(tab, "Big")
  click_all(tab, ["The power is back", "Compare early"])
  expect tab.texts(css("td .badge"))
    == ["Missing", "Lost power", "Missing", "Lost power", "Missing", "Missing", "Left off"]
}

test "an outage that can't be read doesn't take the plant with it" {
  tab = open_tab("/")
  tab.store(:unsent, "power-down", first_layout.replace(`"starting"`, `"warming"`))
  tab.reload()
  expect tab.has_text(role(:alert), "couldn't be read")
  expect tab.texts(css(".figures dd")).first() == "4 of 5"
  tab.click("Spare is running")
  tab.reload()
  expect tab.texts(css(".figures dd")).first() == "5 of 5" and tab.count(role(:alert)) == 0
}

test "whichever part of an outage is damaged, the plant is still there" {
  (plant, outage) = first_layout.cut_text(`"run":`)
  pieces = (outage else panic("it has one")).split('"').list()
  tab = open_tab("/")
  for quoted in 1..pieces.size by 2 {
    var spoiled = copy pieces
    spoiled[quoted] = "damaged"
    tab.store(:unsent, "power-down", plant + `"run":` + spoiled.join("\""))
    expect tab.texts(css(".machine h4")) == ["Switch", "Database", "App", "Spare", "Camera"]
  }
}

test "a plant that can't be read gives way to the example, and the page says so" {
  tab = open_tab("/")
  tab.store(:unsent, "power-down", first_layout.first_bytes(100))
  tab.reload()
  expect tab.has_text(role(:alert), "this is the example plant")
    and tab.count(css(".machine")) == 12
}

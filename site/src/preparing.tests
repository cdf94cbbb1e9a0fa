import test_tabs { css, role }
import ./app
import ./pages { open_with }
import ./rules/fixtures { workshop }

with test_tabs

test "the first screen says how long it will take, and which battery is weak" {
  tab = open_with(workshop())
  expect tab.texts(css(".figures dd")) == ["4 of 5", "7 min", "10 min"]
  expect tab.texts(css(".finding"))
    == ["Small is weak. With its machines brought forward, it finishes with 80%."]
  tab.click("Camera is running")
  expect tab.texts(css(".figures dd")) == ["3 of 5", "6 min", "8 min"]
  expect tab.texts(css(".finding"))
    == ["Every battery should last, and every machine has room to restart."]
}

test "trouble that no order can avoid is reported beforehand" {
  var plant = workshop()
  plant.batteries[1].health = 5
  plant.circuits[0].limit = 650
  expect open_with(plant).texts(css(".finding")) == [
    "Small won't last until its machines are off.",
    "Main is 50 W over its limit already.",
    "The circuits' limits leave no room to restart Database and App.",
  ]
}

test "a roll call that contradicts itself is pointed out" {
  tab = open_with(workshop())
  tab.click("Switch is running")
  expect tab.has_text(
    role(:alert),
    "Database is ticked as running, but it relies on Switch, which isn't.",
  )
}

test "the table has what was entered for each machine" {
  tab = open_with(workshop())
  tab.click("Machines")
  expect tab.count(css("tbody tr")) == 5
  expect tab.texts(css("tbody tr:nth-child(3) > *"))
    == ["App", "", "Big", "Switch", "Database", "200", ""]
}

test "the checklist has both orders, and marks a machine that there's no room for" {
  var plant = workshop()
  plant.machines[2].start_watts = 900
  tab = open_with(plant)
  tab.click("Checklist")
  expect tab.texts(css(".lists > :first-child .name")) == ["Camera", "App", "Database", "Switch"]
  expect tab.texts(css(".lists > :last-child li"))
    == ["Switch", "Database", "Camera", "App (no room, don't start)"]
}

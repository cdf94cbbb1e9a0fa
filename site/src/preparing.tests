import test_tabs { BrowserTab, css, open_tab, role }
import ./app
import ./pages { open_with, set_at_once }
import ./rules/fixtures { workshop }

with test_tabs

test "the first screen says how long it will take, and which battery is weak" {
  tab = open_with(workshop())
  expect tab.texts(css(".figures dd")) == ["4 of 5", "7 min", "10 min"]
  expect tab.texts(css(".finding"))
    == ["Small is weak. With its machines brought forward, it finishes with 80%."]
  tab.click("Camera is running")
  expect tab.texts(css(".figures dd")) == ["3 of 5", "6 min", "8 min"]
  expect tab.texts(css(".finding"))
    == ["Every battery should last, and every machine has room to restart."]
}

test "trouble that no order can avoid is reported beforehand" {
  var plant = workshop()
  plant.batteries[1].health = 5
  plant.circuits[0].limit = 650
  expect open_with(plant).texts(css(".finding")) == [
    "Small won't last until its machines are off.",
    "Main is 50 W over its limit already.",
    "The circuits' limits leave no room to restart Database and App.",
  ]
}

test "a roll call that contradicts itself is pointed out" {
  tab = open_with(workshop())
  tab.click("Switch is running")
  expect tab.has_text(
    role(:alert),
    "Database is ticked as running, but it relies on Switch, which isn't.",
  )
}

test "the table has what was entered for each machine" {
  tab = open_with(workshop())
  tab.click("Machines")
  expect tab.count(css("tbody tr")) == 5
  expect tab.texts(css("tbody tr:nth-child(3) > *"))
    == ["App", "", "Big", "Switch", "Database", "200", ""]
}

test "the checklist has both orders, and marks a machine that there's no room for" {
  var plant = workshop()
  plant.machines[2].start_watts = 900
  tab = open_with(plant)
  tab.click("Checklist")
  expect tab.texts(css(".lists > :first-child .name")) == ["Camera", "App", "Database", "Switch"]
  expect tab.texts(css(".lists > :last-child li"))
    == ["Switch", "Database", "Camera", "App (no room, don't start)"]
}

fn planned_stops(tab: BrowserTab) -> List<Text> {
  (names, minutes) = (tab.texts(css(".lists .name")), tab.texts(css(".lists .at")))
  List.filled_by(names.size, at => "{names[at]} {minutes[at]}")
}

test "on a first visit, three at once halves the shutdown, and leaves the restart alone" {
  tab = open_tab("/")
  tab.click("Checklist")
  expect tab.texts(css(".figures dd")) == ["11 of 12", "18 min", "16 min"]
  expect tab.texts(css(".finding"))
    == ["Line-side UPS is weak. With its machines brought forward, it finishes with 63%."]
  expect planned_stops(tab)[..2] == ["Vision inspection at minute 0", "Press line PC at minute 2"]
  expect planned_stops(tab).last() == "Core switch at minute 17"

  restart = tab.texts(css(".lists > :last-child li"))
  set_at_once(tab, "3")
  expect tab.texts(css(".figures dd")) == ["11 of 12", "9 min", "16 min"]
  expect tab.texts(css(".finding"))
    == ["Every battery should last, and every machine has room to restart."]
  expect planned_stops(tab)[..3]
    == ["Press line PC", "Andon board", "Lot tracing"].map(it => "{it} at minute 0")
  expect planned_stops(tab).last() == "Core switch at minute 8"
  expect tab.texts(css(".lists > :last-child li")) == restart
}

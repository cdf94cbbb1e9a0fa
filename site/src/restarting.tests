import test_tabs { BrowserTab, css, open_tab, role, wait }
import ./app
import ./pages {
  begin_with, click_all, correct_limit, current, open_with, restart_early, restart_with,
  shut_all_down, shut_down, start_up,
}
import ./rules/fixtures { tight, workshop }
import ./rules/plant { Circuit }

with test_tabs

test "the restart list has what was on, with its times, and leaves out the spare" {
  tab = restart_with(workshop())
  tab.reload()
  expect tab.texts(css(".steps .name")) == ["Switch", "Database", "App", "Camera"]
  expect tab.texts(css(".steps .when")) == ["Now", "+1:00", "+5:00", "+8:00"]
  start_up(tab, ["Switch", "Database", "App", "Camera"])
  expect tab.is_visible("Everything on the list is up.") and tab.is_visible("4 of 4 back on")
}

test "a start isn't offered while another's surge fills the circuit, however long that takes" {
  tab = restart_with(workshop())
  start_up(tab, ["Switch"])
  expect tab.is_visible("Starting it takes Main to 800 of 1,000 W.")
  expect tab.is_visible("Start Camera early")
  tab.click("Start Database")
  wait(5m)
  expect tab.texts(css(".breaker small")) == ["800 of 1,000 W"]
  expect tab.attribute(css(".gauge div"), "style") == "width: 80%;"
  expect tab.texts(css(".battery small")) == ["Carrying 800 W", "Carrying 0 W"]
  expect tab.texts(css(".steps small"))
    == ["Waits for Database", "No room. Starting it takes Main to 1,100 of 1,000 W."]
  expect current(tab) == ["Database"] and tab.count(css(".steps button")) == 0
}

test "machines that fit together are offered together" {
  var plant = workshop()
  plant.circuits[0].limit = 1100
  tab = restart_with(plant)
  start_up(tab, ["Switch"])
  tab.click("Start Camera")
  tab.click("Start Database")
  expect tab.texts(css(".breaker small")) == ["1,100 of 1,100 W"]
}

// The database's surge fits only while the camera is off.
fn with_no_room_to_spare() -> BrowserTab {
  var plant = workshop()
  plant.circuits[0].limit = 850
  plant.machines[2].start_watts = 200
  plant.machines[3].start_watts = 100
  tab = restart_with(plant)
  start_up(tab, ["Switch"])
  tab
}

test "a start that would crowd another out asks first" {
  tab = with_no_room_to_spare()
  expect tab.is_visible("Leaves room for Database")
  tab.click("Start Camera early")
  expect tab.has_text(role(:dialog), "no room to start Database")
  tab.click("Start it anyway")
  tab.click("Camera is up")
  expect tab.is_visible("2 machines can't be started.")
}

test "a machine that doesn't start holds up only what relies on it, and can be tried again" {
  tab = restart_with(workshop())
  start_up(tab, ["Switch"])
  tab.click("Start Database")
  tab.click("Database didn't start")
  start_up(tab, ["Camera"])
  expect tab.texts(css(".steps li")).last() == "Held App Waits for Database"
  tab.click("Try Database again")
  tab.click("Database is up")
  expect tab.is_visible("Start App")
}

test "an early restart leaves on what never went off" {
  tab = begin_with(workshop())
  shut_down(tab, ["Camera"])
  tab.click("Shut down App")
  restart_early(tab)
  expect tab.count(css("small", text: "Never went off")) == 2
  tab.click("App is off")
  start_up(tab, ["App", "Camera"])
  expect tab.is_visible("4 of 4 back on")
}

test "correcting a limit frees a machine that had no room, and the plant keeps it" {
  var plant = workshop()
  plant.circuits[0].limit = 799
  tab = restart_with(plant)
  start_up(tab, ["Switch"])
  tab.click("Start Camera")
  correct_limit(tab, "Main", 150)
  expect tab.has_text(role(:alert), "A start is drawing more than that.")
  correct_limit(tab, "Main", 1500)
  tab.click("Camera is up")
  expect tab.is_visible("Starting it takes Main to 900 of 1,500 W.")
  tab.click("Abandon")
  tab.click("Abandon it")
  expect tab.texts(css(".breaker small")) == ["700 of 1,500 W"]
}

test "the chart shows the load rising in steps under the limit" {
  tab = restart_with(workshop())
  expect tab.texts(css("figcaption")) == ["Main, at most 900 W"]
  expect tab.attribute(css(".curve"), "points") == "0,90 10,90 10,20 50,20 50,20 80,20 80,10 100,10"
  expect tab.attribute(css("line.dashed"), "y1") == "0"
}

test "a second try asks too, if it would crowd another out" {
  tab = with_no_room_to_spare()
  tab.click("Start Camera early")
  tab.click("Start it anyway")
  tab.click("Camera didn't start")
  tab.click("Try Camera again")
  tab.click("Cancel")
  start_up(tab, ["Database"])
  tab.click("Try Camera again")
  expect tab.is_visible("Camera is up")
}

test "a second circuit has its own load and its own chart" {
  var plant = workshop()
  plant.circuits.push(Circuit { id: 101, name: "Yard", limit: 400 })
  plant.batteries[1].circuit = 101
  tab = restart_with(plant)
  expect tab.texts(css("figcaption")) == ["Main, at most 800 W", "Yard, at most 300 W"]

  // Of eight minutes, the camera is starting from the first to the third.
  expect tab.attribute(css("figure:last-child .curve"), "points")
    == "0,100 12,100 12,25 37,25 37,75 62,75 62,75 100,75"
}

// Returns a tab that's asking one of the page's questions, and what another could press meanwhile.
fn asking(yes: Str) -> (BrowserTab, List<Text>) {
  if yes == "Begin the restart" {
    early = begin_with(workshop())
    early.click("Restart early")
    return (early, ["The power is cut"])
  }

  tab = with_no_room_to_spare()
  if yes == "Finish anyway" {
    click_all(tab, ["Compare early", "Finish"])
    return (tab, ["Spare is running"])
  }

  tab.click(if yes == "Abandon it" { "Abandon" } else { "Start Camera early" })
  (tab, ["Compare early", "Spare is running", "Back to the restart"])
}

test "no yes changes an outage that another tab has changed since the question" {
  yes = each("Abandon it", "Finish anyway", "Start it anyway", "Begin the restart")
  (first, meanwhile) = asking(yes)
  second = open_tab("/")
  click_all(second, meanwhile)
  before = second.stored(:unsent, "power-down")
  first.click(yes)
  expect second.stored(:unsent, "power-down") == before
}

test "a limit that's corrected to below the load stops any more starts there" {
  tab = restart_with(workshop())
  start_up(tab, ["Switch", "Database"])
  correct_limit(tab, "Main", 390)
  expect tab.texts(css(".breaker small")) == ["400 of 390 W"]
  expect current(tab) == ["2 machines can't be started."]
}

test "until something is started, each restart says to tick what came on by itself" {
  reminder =
    "If any machine came on by itself, let it finish starting, and then tick it on Compare early."
  tab = restart_with(workshop())
  click_all(tab, ["Compare early", "Camera is running", "Back to the restart"])
  expect tab.is_visible(reminder)
  tab.click("Start Switch")
  expect not tab.is_visible(reminder)
  tab.click("Switch didn't start")
  tab.reload()
  expect not tab.is_visible(reminder)
  tab.click("The power is cut again")
  shut_down(tab, ["Camera"])
  tab.click("The power is back")
  expect tab.is_visible(reminder)
}

fn tight_restart() -> BrowserTab {
  tab = open_with(tight())
  tab.click("Checklist")
  expect tab.texts(css(".lists > :last-child li"))
    == ["M3", "M2", "M1 (no room, don't start)", "M4 (no room, don't start)"]
  tab.click("Begin the shutdown")
  shut_all_down(tab)
  click_all(tab, ["The power is cut", "The power is back"])
  tab
}

test "when not everything fits, the checklist's machines come back, whichever is started first" {
  (first, second) = each(("M2", "M3"), ("M3", "M2"))
  tab = tight_restart()
  expect current(tab) == ["M3", "M2"]
  tab.click("Start {first}")
  expect current(tab) == [first, second]
  tab.click("{first} is up")
  expect current(tab) == [second]
  tab.reload()
  expect current(tab) == [second]
  start_up(tab, [second])
  expect current(tab) == ["2 machines can't be started."]
}

test "starting a machine that the checklist has no room for overrules the guide" {
  tab = tight_restart()
  click_all(tab, ["Start M1 early", "Start it anyway", "M1 is up"])
  for name in ["M4", "M2"] {
    expect current(tab) == [name]
    start_up(tab, [name])
  }

  expect current(tab) == ["1 machine can't be started."]
  expect tab.texts(css(".machine.off h4")) == ["M3"]
}

test "a machine that didn't start keeps its room" {
  tab = tight_restart()
  click_all(tab, ["Start M3", "M3 didn't start"])
  expect tab.texts(css(".now button")) == ["Start M2", "Try M3 again"]
  expect tab.texts(css(".steps li")).has("Held M1 Leaves room for M3 Start")
  start_up(tab, ["M2"])
  click_all(tab, ["Try M3 again", "M3 is up"])
  expect current(tab) == ["2 machines can't be started."]
}

test "a corrected limit gives out the room afresh" {
  tab = tight_restart()
  correct_limit(tab, "A", 2000)
  expect current(tab) == ["M1"]
  expect tab.texts(css(".steps li")).any(it => it.contains("M2 Leaves room for M4"))
  start_up(tab, ["M1"])
  expect current(tab) == ["M3", "M4"]
  start_up(tab, ["M4", "M3", "M2"])
  expect current(tab) == ["Everything on the list is up."]
}

import test_tabs { BrowserTab, css, open_tab, role, wait }
import ./app
import ./pages {
  batteries, begin_with, click_all, correct_cut, current, enter_reading, offered, open_with,
  restart_early, say_dead, set_at_once, shut_all_down, shut_down, start_up, timer, times,
}
import ./rules/fixtures { large, pcs_on_small }

with test_tabs

const yes = "Yes, it's dead"

fn button(battery: Str) -> Text { "{battery}: It's dead" }

// Presses a battery's button, and returns the machines that the question names.
fn ask(tab: BrowserTab, battery: Str) -> Text {
  tab.click(button(battery))
  tab.texts(css("dialog p")).join("").cut_text(" will count as off").0
}

fn dark(tab: BrowserTab) -> List<Text> { tab.texts(css(".machine.off h4")) }

fn a_minute_into_the_cut() -> BrowserTab {
  tab = begin_with(pcs_on_small())
  tab.click("The power is cut")
  wait(1m)
  tab
}

fn after_small_died() -> BrowserTab {
  tab = a_minute_into_the_cut()
  say_dead(tab, "Small")
  tab
}

fn expect_small_dead(tab: BrowserTab) {
  expect dark(tab) == ["PC 1", "PC 2", "PC 3"] and offered(tab) == ["Server"]
  expect tab.texts(css(".charge")) == ["96% now, 85% at the end", "0% now"]
  expect batteries(tab)[1] == "0%, No load"
  expect tab.is_visible(button("Rack")) and not tab.is_visible(button("Small"))
}

test "once the power is cut, a yes counts a dead battery's machines as off, and a no doesn't" {
  tab = begin_with(pcs_on_small())
  expect not tab.is_visible(button("Small"))
  tab.click("The power is cut")
  wait(1m)
  expect ask(tab, "Small") == "PC 1, PC 2, and PC 3"
  tab.click("Cancel")
  expect tab.count(css(".machine.on")) == 5 and batteries(tab)[1] == "95%, 19 min at 300 W"
  say_dead(tab, "Small")
  expect_small_dead(tab)
  expect tab.is_visible("Step 4 of 5")
}

test "one Undo takes a dead battery back, and a reload doesn't" {
  tab = after_small_died()
  tab.click("Undo")
  expect tab.count(css(".machine.on")) == 5 and batteries(tab)[1] == "95%, 19 min at 300 W"
  say_dead(tab, "Small")
  tab.reload()
  expect_small_dead(tab)
}

test "a dead battery's reading limits a correction of the cut, like any other" {
  tab = after_small_died()
  wait(2m)
  correct_cut(tab, "1")
  expect tab.texts(role(:alert))
    == ["That's after you entered a reading for Small, when the power was already off."]
  correct_cut(tab, "5")
  expect timer(tab) == "5:00" and batteries(tab) == ["83%, 25 min at 400 W", "0%, No load"]
}

test "a rehearsal's batteries can't be said to be dead" {
  tab = open_with(pcs_on_small())
  tab.click("Watch a rehearsal")
  expect tab.is_visible("Correct Small") and tab.count(css("button", text: "It's dead")) == 0
}

test "a battery at 0% isn't dead until the technician says so" {
  tab = a_minute_into_the_cut()
  enter_reading(tab, "Small", 0)
  wait(5m)
  expect tab.count(css(".machine.on")) == 5 and tab.count(css("button", text: "It's dead")) == 2
}

test "the places that a dead battery's machines held are free" {
  var plant = pcs_on_small()
  plant.machines[2].battery = 200
  tab = begin_with(plant)
  tab.click("The power is cut")
  set_at_once(tab, "2")
  tab.click("Shut down these 2")
  expect offered(tab).is_empty()
  say_dead(tab, "Small")
  expect offered(tab) == ["PC 3"] and tab.count(css(".machine.stopping")) == 0
}

test "machines that outlive what they rely on are still shut down, and then restarted" {
  tab = a_minute_into_the_cut()
  tab.click("Shut down PC 1")
  expect ask(tab, "Rack") == "Server and Switch"
  tab.click(yes)
  tab.reload()
  expect dark(tab) == ["Server", "Switch"]
  expect batteries(tab) == ["0%, No load", "95%, 19 min at 300 W"]
  expect tab.texts(css(".machine small"))[2..]
    == ["Stopping, 100 W", "Lost what it needs, 100 W", "Lost what it needs, 100 W"]
  tab.click("PC 1 is off")
  shut_down(tab, ["PC 2", "PC 3"])
  tab.click("The power is back")
  start_up(tab, ["Switch", "Server", "PC 1", "PC 2", "PC 3"])
  expect tab.is_visible("Everything on the list is up.")
}

test "if the power comes back first, they're checked once what they rely on is up" {
  tab = a_minute_into_the_cut()
  say_dead(tab, "Rack")
  restart_early(tab)
  start_up(tab, ["Switch"])
  expect current(tab) == ["Server"]
  start_up(tab, ["Server"])
  for name in ["PC 1", "PC 2", "PC 3"] { tab.click("{name} is up") }
  expect tab.is_visible("Everything on the list is up.")
  expect tab.count(css("small", text: "Never went off")) == 3
}

test "a yes is ignored if another tab has changed the outage since the question" {
  first = a_minute_into_the_cut()
  first.click(button("Small"))
  second = open_tab("/")
  shut_down(second, ["PC 1"])
  first.click(yes)
  expect first.has_text(css(".toast"), "changed in another tab") and dark(second) == ["PC 1"]
}

const back = "Running again"
const back_and_marked = "Running again Lost power"

fn restart_all(tab: BrowserTab) {
  tab.click("The power is back")
  start_up(tab, ["Switch", "Server", "PC 1", "PC 2", "PC 3"])
  tab.click("Compare with before")
  expect tab.is_visible("The plant is as you left it.")
  expect tab.texts(css(".figures dd")) == ["5", "5", "0"]
}

fn results(tab: BrowserTab) -> List<Text> { tab.texts(css("tbody tr > :nth-child(4)")) }

test "Compare and its report mark just the machines that were running as the battery died" {
  tab = begin_with(pcs_on_small())
  click_all(tab, ["The power is cut", "Shut down PC 1"])
  wait(2m)
  click_all(tab, ["PC 1 is off", "Shut down PC 2"])
  expect ask(tab, "Small") == "PC 2 and PC 3"
  tab.click(yes)
  expect offered(tab) == ["Server"]
  shut_down(tab, ["Server", "Switch"])
  restart_all(tab)
  expect results(tab) == [back, back_and_marked, back_and_marked, back, back]

  tab.click("Download the report")
  times = `"Mar 1, 2027, 9:02 AM","Mar 1, 2027, 9:02 AM"`
  expect tab.downloads()[0].text().lines() == [
    "Machine,Before,Now,Result,Went dark,Came back",
    "PC 1,On,On,Running again,{times}",
    "PC 2,On,On,Running again (Lost power),{times}",
    "PC 3,On,On,Running again (Lost power),{times}",
    "Server,On,On,Running again,{times}",
    "Switch,On,On,Running again,{times}",
  ]

  tab.click("Finish")
  expect tab.is_visible("Begin the shutdown")
}

test "a battery can die again in a later cut, and the earlier marks last" {
  tab = after_small_died()
  shut_down(tab, ["Server", "Switch"])
  tab.click("The power is back")
  start_up(tab, ["Switch", "Server"])
  tab.click("Start PC 1")
  expect tab.count(css("button", text: "It's dead")) == 0
  tab.click("The power is cut again")
  expect batteries(tab)[1] == "0%, Empty at 200 W"
  expect tab.texts(css(".machine.starting h4")) == ["PC 1"]
  expect ask(tab, "Small") == "PC 1"
  tab.click(yes)
  expect offered(tab) == ["Server"]
  shut_down(tab, ["Server", "Switch"])
  restart_all(tab)
  expect results(tab) == [back_and_marked, back_and_marked, back_and_marked, back, back]
}

test "the mark stays beside any result, and Undo takes it back" {
  tab = after_small_died()
  tab.click("Undo")
  say_dead(tab, "Rack")
  restart_early(tab)
  tab.click("Compare early")
  tab.click("Switch is running")
  expect results(tab) == [back, back, back, "Missing Lost power", back_and_marked]
  expect tab.texts(css(".figures dd")) == ["5", "4", "1"]
}

test "on a phone, each battery's button is on the first screen, with its minutes" {
  set_time_limit(120s)
  tab = a_minute_into_the_cut()
  (width, height) = each((360, 640), (844, 390))
  tab.resize(width, height)
  boxes = tab.bounding_boxes(css(".figures button"))
  expect boxes.size == 2 and boxes.all(it => it.height >= 44.0 and it.y + it.height <= F64(height))
  expect not tab.overflows_horizontally(css("html"))
  tab.click(css(".figures > :last-child button"))
  wait(1s)
  tab.click(yes)
  expect tab.texts(css(".figures dd")) == ["28 min", "It's dead", "No load"]
}

test "the question names every machine, however many, and a phone can still answer it" {
  set_time_limit(120s)
  tab = begin_with(large(1))
  tab.click("The power is cut")
  tab.resize(360, 640)
  tab.click(css(".figures button"))
  expect tab.texts(css("dialog p"))[0].split_text("Machine ").list().size == 201
  expect tab.bounding_box(css("dialog")).height <= 640.0
  wait(1s)
  tab.click(yes)
  expect tab.is_visible("Every machine is dark.")
}

test "random presses before and after a battery has died cause no panic" {
  set_time_limit(120s)
  tab = a_minute_into_the_cut()
  if each(false, true) { say_dead(tab, "Rack") }
  tab.run_random_steps(60)
}

test "a machine that finishes starting without what it needs comes back only once it's checked" {
  tab = begin_with(pcs_on_small())
  tab.click("The power is cut")
  shut_all_down(tab)
  wait(10m)
  tab.click("The power is back")
  start_up(tab, ["Switch", "Server"])
  click_all(tab, ["Start PC 1", "The power is cut again"])
  say_dead(tab, "Rack")
  tab.click("PC 1 is up")
  expect tab.texts(css(".machine small"))[2] == "Lost what it needs, 100 W"

  wait(10m)
  restart_early(tab)
  start_up(tab, ["Switch", "Server"])
  expect tab.is_visible("It was running without something that it needs, so check that it works.")
  wait(5m)
  click_all(tab, ["PC 1 is up", "Compare early"])
  expect times(tab) == ["9:00-9:25", "9:00", "9:00", "9:10-9:20", "9:10-9:20"]
  expect results(tab) == [back, "Missing", "Missing", back_and_marked, back_and_marked]
}

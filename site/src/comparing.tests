import test_tabs { BrowserTab, css, wait }
import ./app
import ./pages {
  begin_with, click_all, current, restart_early, restart_with, say_dead, shut_down, start_up, times,
}
import ./rules/fixtures { pcs_on_small, workshop }

with test_tabs

fn after_full_restart() -> BrowserTab {
  tab = restart_with(workshop())
  wait(2m)
  start_up(tab, ["Switch", "Database", "App", "Camera"])
  tab.click("Compare with before")
  tab
}

test "a full restart matches, and finishing goes back to the same plant" {
  tab = after_full_restart()
  expect tab.is_visible("The plant is as you left it.")
  expect tab.texts(css("[aria-current=step]")) == ["Compare"]
  expect tab.texts(css(".figures dd")) == ["4", "4", "0"]
  tab.click("Finish")
  expect tab.texts(css(".figures dd")) == ["4 of 5", "7 min", "10 min"]
}

test "one machine too many doesn't make up for one that's missing" {
  tab = after_full_restart()
  tab.click("Spare is running")
  tab.click("App is running")
  expect tab.texts(css(".figures dd")) == ["4", "4", "2"]
  expect tab.texts(css("td .badge"))
    == ["Running again", "Running again", "Missing", "Running again", "Shouldn't be on"]
  expect tab.texts(css(".finding"))
    == ["App was running before, and isn't now.", "Spare is running, but was off before."]
  tab.click("Finish")
  tab.click("Cancel")
  expect tab.is_visible("2 machines differ from before.")
}

test "comparing early shows what wasn't started, and the restart can go on" {
  tab = restart_with(workshop())
  start_up(tab, ["Switch"])
  tab.click("Compare early")
  expect tab.texts(css(".figures dd")) == ["4", "1", "3"]
  tab.click("Back to the restart")
  expect tab.is_visible("Start Database")
}

test "the report has each machine's result and times" {
  tab = after_full_restart()
  tab.click("Download the report")
  expect tab.downloads()[0].body.starts_with("\u{feff}")
  expect tab.downloads()[0].text().lines() == [
    "Machine,Before,Now,Result,Went dark,Came back",
    `Switch,On,On,Running again,"Mar 1, 2027, 9:00 AM","Mar 1, 2027, 9:02 AM"`,
    `Database,On,On,Running again,"Mar 1, 2027, 9:00 AM","Mar 1, 2027, 9:02 AM"`,
    `App,On,On,Running again,"Mar 1, 2027, 9:00 AM","Mar 1, 2027, 9:02 AM"`,
    `Camera,On,On,Running again,"Mar 1, 2027, 9:00 AM","Mar 1, 2027, 9:02 AM"`,
    "Spare,Off,Off,Left off,,",
  ]
}

fn report_on_compare(tab: BrowserTab, button: Str, toggled: [Str]) {
  tab.click(button)
  for name in toggled { tab.click("{name} is running") }
  tab.click("Back to the restart")
}

test "what was seen running counts toward its circuit, until it's seen to be off" {
  tab = restart_with(workshop())
  start_up(tab, ["Switch"])
  report_on_compare(tab, "Compare early", ["Spare", "Camera"])
  tab.reload()
  expect tab.texts(css(".breaker small")) == ["350 of 1,000 W"] and tab.is_visible("2 of 4 back on")
  expect tab.texts(css(".steps .name")) == ["Switch", "Camera", "Database", "App"]
  expect tab.is_visible("No room. Starting it takes Main to 1,050 of 1,000 W.")
  expect tab.texts(css(".finding"))
    == ["Spare shouldn't be on. Its 150 W count until you untick it on Compare."]
  expect not tab.is_visible("Start Database")

  report_on_compare(tab, "Compare with before", ["Spare"])
  expect tab.is_visible("Starting it takes Main to 900 of 1,000 W.")
  expect tab.is_visible("Start Database")
}

test "a machine that came on before its switch holds up its users, until it has been checked" {
  tab = restart_with(workshop())
  report_on_compare(tab, "Compare early", ["Database"])
  expect tab.is_visible("Starting it takes Main to 400 of 1,000 W.")
  expect tab.texts(css(".steps li")).first() == "On Database Waits for Switch"
  start_up(tab, ["Switch"])
  expect not tab.is_visible("Start App")
  start_up(tab, ["Camera"])
  tab.click("Database is up")
  start_up(tab, ["App"])
  expect tab.is_visible("Everything on the list is up.")
}

test "a machine that was seen to be off is offered again" {
  tab = after_full_restart()
  tab.click("Switch is running")
  tab.click("Back to the restart")
  expect current(tab) == ["Switch"]
  expect tab.is_visible("Starting it takes Main to 700 of 1,000 W.")
}

test "nothing is started through a switch that was seen to be off" {
  tab = restart_with(workshop())
  start_up(tab, ["Switch"])
  report_on_compare(tab, "Compare early", ["Switch"])
  expect current(tab) == ["Switch"] and tab.count(css(".steps button")) == 0
}

test "finishing with a difference takes a yes" {
  tab = after_full_restart()
  tab.click("Spare is running")
  tab.click("Finish")
  tab.click("Finish anyway")
  expect tab.texts(css(".figures dd")) == ["4 of 5", "7 min", "10 min"]
}

test "a machine that was seen to be off isn't said to have stayed on" {
  tab = begin_with(workshop())
  restart_early(tab)
  report_on_compare(tab, "Compare with before", ["App"])
  start_up(tab, ["App"])
  expect tab.count(css("small", text: "Never went off")) == 3
}

// The PCs' plant goes dark at 9:00, and is all up again at 9:10.
fn pcs_back_up() -> BrowserTab {
  tab = begin_with(pcs_on_small())
  tab.click("The power is cut")
  shut_down(tab, ["PC 1", "PC 2", "PC 3", "Server", "Switch"])
  wait(10m)
  tab.click("The power is back")
  start_up(tab, ["Switch", "Server", "PC 1", "PC 2", "PC 3"])
  tab
}

test "a machine that outlives a dead battery keeps the time that it came back" {
  tab = pcs_back_up()
  wait(5m)
  tab.click("The power is cut again")
  say_dead(tab, "Rack")
  wait(5m)
  restart_early(tab)
  start_up(tab, ["Switch", "Server"])
  wait(10m)
  click_all(tab, ["PC 1 is up", "Compare early"])
  for _ in 0..2 {
    expect times(tab) == ["9:00-9:10", "9:00-9:10", "9:00-9:10", "9:15-9:20", "9:15-9:20"]
    tab.reload()
  }
}

test "so does one that's checked again, after what it needs was seen to be off" {
  tab = pcs_back_up()
  wait(10m)
  report_on_compare(tab, "Compare with before", ["Server"])
  start_up(tab, ["Server"])
  wait(10m)
  click_all(tab, ["PC 1 is up", "PC 2 is up", "PC 3 is up", "Compare with before"])
  expect times(tab) == ["9:00-9:10", "9:00-9:10", "9:00-9:10", "9:20-9:20", "9:00-9:10"]
}

// Leaves what the page has saved as it was before these times were kept.
fn as_saved_earlier(tab: BrowserTab) {
  saved = tab.stored(:unsent, "power-down") else panic("it was saved")
  (before, some(_)) = saved.cut_text(`,"comebacks":`) else panic("the times come last")
  tab.store(:unsent, "power-down", before + "\}\}")
  tab.reload()
}

test "an outage that an earlier version saved keeps its times, if nothing has gone dark since" {
  tab = pcs_back_up()
  wait(10m)
  tab.click("Compare with before")
  as_saved_earlier(tab)
  expect times(tab) == List.filled(5, "9:00-9:10")
  click_all(tab, ["Server is running", "Back to the restart"])
  start_up(tab, ["Server"])
  click_all(tab, ["PC 1 is up", "Compare early"])
  expect times(tab) == ["9:00-9:10", "9:00-9:10", "9:00-9:10", "9:20-9:20", "9:00-9:10"]
}

test "otherwise they aren't known, and checking a machine again doesn't give it one" {
  tab = pcs_back_up()
  wait(10m)
  report_on_compare(tab, "Compare with before", ["Server", "PC 3"])
  tab.click("Start Server")
  as_saved_earlier(tab)
  click_all(tab, ["Server is up", "PC 1 is up"])
  start_up(tab, ["PC 3"])
  tab.click("Compare early")
  expect times(tab) == ["9:00", "9:00", "9:20-9:20", "9:20-9:20", "9:00"]
}

test "a machine has no time of coming back while it's unticked" {
  tab = pcs_back_up()
  click_all(tab, ["Compare with before", "PC 3 is running"])
  expect tab.texts(css("td .badge"))[2] == "Missing"
  expect times(tab) == ["9:00-9:10", "9:00-9:10", "9:00", "9:00-9:10", "9:00-9:10"]
  wait(10m)
  tab.click("PC 3 is running")
  expect times(tab)[2] == "9:00-9:10"
  click_all(tab, ["PC 3 is running", "Back to the restart"])
  wait(5m)
  start_up(tab, ["PC 3"])
  tab.click("Compare with before")
  expect times(tab)[2] == "9:20-9:25"
}

test "a machine that didn't shut down after all has neither time" {
  tab = begin_with(pcs_on_small())
  tab.click("Shut down PC 1")
  restart_early(tab)
  expect current(tab) == ["PC 1"]
  expect tab.is_visible("It was still shutting down when the restart began.")
  tab.click("It didn't shut down")
  expect current(tab) == ["Everything on the list is up."]
  expect tab.count(css("small", text: "Never went off")) == 5
  tab.click("Compare with before")
  expect times(tab) == List.filled(5, "")
}

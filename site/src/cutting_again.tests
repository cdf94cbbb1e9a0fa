import test_tabs { BrowserTab, css, open_tab, role, wait }
import ./app
import ./pages {
  batteries, begin_with, click_all, correct_cut, correct_limit, current, enter_reading, open_with,
  restart_early, shut_down, start_up, timer,
}
import ./rules/fixtures { closet }

with test_tabs

const cut_again = "The power is cut again"

// This leaves 720,000 − 600 × 120 − 100 × 60 = 642,000 watt-seconds, or 89%.
fn after_first_outage() -> BrowserTab {
  tab = begin_with(closet())
  tab.click("The power is cut")
  for (name, time) in [("Server", 2m), ("Switch", 1m)] {
    tab.click("Shut down {name}")
    wait(time)
    tab.click("{name} is off")
  }

  tab.click("The power is back")
  tab
}

fn restart_list(tab: BrowserTab) -> List<Text> { tab.texts(css(".steps .name")) }

test "a second cut goes back to the shutdown, with the charge that the first one left" {
  first = after_first_outage()
  start_up(first, ["Switch", "Server"])
  first.close()
  wait(1h)
  tab = open_tab("/")
  tab.click(cut_again)
  expect timer(tab) == "0:00" and batteries(tab) == ["89%, 17 min at 600 W"]
  expect tab.is_visible("Step 1 of 2") and not tab.is_visible("Shut down Switch")
  shut_down(tab, ["Server", "Switch"])
  tab.click("The power is back")
  expect restart_list(tab) == ["Switch", "Server"]
}

test "a machine that's starting draws its starting watts, and holds its switch on" {
  tab = after_first_outage()
  start_up(tab, ["Switch"])
  tab.click("Start Server")
  tab.click(cut_again)
  expect batteries(tab) == ["89%, 10 min at 1,000 W"] and not tab.is_visible("Shut down Switch")
  expect tab.has_text(
    css(".finding"),
    "UPS carries 1,000 W, but its minutes were entered for 600 W.",
  )
  tab.click("Server didn't start")
  expect batteries(tab) == ["89%, 107 min at 100 W"] and tab.count(css(".finding")) == 0
  shut_down(tab, ["Switch"])
  tab.click("The power is back")
  start_up(tab, ["Switch", "Server"])
  expect tab.is_visible("2 of 2 back on")
}

test "a spare that's ticked on Compare is shut down too, and isn't restarted" {
  tab = after_first_outage()
  start_up(tab, ["Switch"])
  click_all(tab, ["Compare early", "Spare is running", cut_again])
  expect batteries(tab) == ["89%, 71 min at 150 W"]
  for step, name in ["Spare", "Switch"] {
    expect current(tab) == [name] and tab.is_visible("Step {step + 1} of 2")
    shut_down(tab, [name])
  }

  tab.click("The power is back")
  expect restart_list(tab) == ["Switch", "Server"]
  start_up(tab, ["Switch", "Server"])
  tab.click("Compare with before")
  expect tab.is_visible("The plant is as you left it.")
}

test "a second cut can't be put before the power came back" {
  tab = after_first_outage()
  wait(2m)
  tab.click(cut_again)
  correct_cut(tab, "3")
  expect tab.texts(role(:alert)) == ["That's before the power last came back."]
  expect timer(tab) == "0:00"
  correct_cut(tab, "2")
  expect timer(tab) == "2:00"
}

test "a second cut can be undone, survives a reload, and takes a reading" {
  tab = after_first_outage()
  start_up(tab, ["Switch"])
  click_all(tab, ["Compare early", "Spare is running", cut_again, "Undo"])
  expect tab.is_checked("Spare is running")
  tab.click(cut_again)
  tab.reload()
  expect batteries(tab) == ["89%, 71 min at 150 W"]
  enter_reading(tab, "UPS", 100)
  expect batteries(tab) == ["100%, 80 min at 150 W"]
}

// Presses whatever the guide says to do next, until there's only the power to wait for.
fn follow_the_shutdown(tab: BrowserTab) {
  for _ in 0..10 {
    next = tab.texts(css(".now button.primary")).first() else panic("the guide is stuck")
    if next == "The power is back" { break }
    tab.click(next)
  }
}

test "wherever the power goes in a restart, and however often, all that's running is shut down" {
  set_time_limit(120s)
  presses = [
    "Compare early",
    "Server is running",
    "Spare is running",
    "Back to the restart",
    "Start Switch",
    "Switch is up",
    "Server is up",
    "Compare with before",
  ]

  tab = begin_with(closet())
  follow_the_shutdown(tab)
  tab.click("The power is back")
  for count in 0..=presses.size {
    click_all(tab, presses[..count])
    tab.click(cut_again)
    follow_the_shutdown(tab)
    expect tab.count(css(".machine.off")) == 3
    tab.click("The power is back")
    expect restart_list(tab) == ["Switch", "Server"]
  }
}

test "a start that ends on the battery is counted at its starting watts, and is then shut down" {
  tab = after_first_outage()
  start_up(tab, ["Switch"])
  click_all(tab, ["Start Server", cut_again])
  expect tab.texts(css(".steps .when")) == ["+1:00", "+3:00"]
  wait(90s)
  tab.click("Server is up")

  // 642,000 − 1,000 × 90 watt-seconds are left.
  expect batteries(tab) == ["76%, 15 min at 600 W"] and tab.is_visible("Shut down Server")
}

test "a stop carries on through the power's coming and going, even a spare's" {
  tab = after_first_outage()
  click_all(tab, ["Compare early", "Spare is running", cut_again, "Shut down Spare"])
  restart_early(tab)
  expect tab.is_visible("Spare is off") and restart_list(tab) == ["Switch", "Server"]
  tab.click(cut_again)
  tab.click("It didn't shut down")
  expect tab.texts(css(".machine small")) == ["Dark", "Dark", "Found running, 50 W"]
}

test "an unticked machine is off, a corrected limit stays, and an uncut battery is full" {
  tab = begin_with(closet())
  wait(1m)
  restart_early(tab)
  correct_limit(tab, "Main", 1200)
  click_all(tab, ["Compare with before", "Server is running", cut_again])
  expect batteries(tab) == ["100%, 120 min at 100 W"] and tab.is_visible("Step 1 of 1")
  shut_down(tab, ["Switch"])
  tab.click("The power is back")
  expect tab.texts(css(".breaker small")) == ["0 of 1,200 W"]
}

test "the report has the latest times, and a stop that was taken back isn't one of them" {
  tab = after_first_outage()
  start_up(tab, ["Switch", "Server"])
  presses = [
    [cut_again, "Shut down Server"],
    ["Server is off", "Shut down Switch"],
    ["It didn't shut down", "Restart early"],
    ["Begin the restart", "Start Server"],
    ["Server is up", "Compare with before"],
  ]

  for each_minute in presses {
    wait(1m)
    click_all(tab, each_minute)
  }

  tab.click("Download the report")
  expect tab.downloads()[0].text().lines()[1..] == [
    `Switch,On,On,Running again,"Mar 1, 2027, 9:03 AM","Mar 1, 2027, 9:03 AM"`,
    `Server,On,On,Running again,"Mar 1, 2027, 9:05 AM","Mar 1, 2027, 9:08 AM"`,
    "Spare,Off,Off,Left off,,",
  ]
}

test "a later cut's chart begins at the charge that was left, even after a reading" {
  tab = after_first_outage()
  start_up(tab, ["Switch"])
  tab.click(cut_again)
  wait(1m)
  enter_reading(tab, "UPS", 50)
  expect tab.attribute(css(".curve"), "points") == "0,11 50,50 100,51"
}

test "a rehearsal doesn't offer another cut" {
  tab = open_with(closet())
  tab.click("Watch a rehearsal")
  restart_early(tab)
  expect tab.is_visible("Restart list") and not tab.is_visible(cut_again)
}

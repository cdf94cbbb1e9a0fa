import test_tabs { BrowserTab, css, wait }
import ./app
import ./pages { restart_with, start_up }
import ./rules/fixtures { workshop }

with test_tabs

fn after_full_restart() -> BrowserTab {
  tab = restart_with(workshop())
  wait(2m)
  start_up(tab, ["Switch", "Database", "App", "Camera"])
  tab.click("Compare with before")
  tab
}

test "a full restart matches, and finishing goes back to the same plant" {
  tab = after_full_restart()
  expect tab.is_visible("The plant is as you left it.")
  expect tab.texts(css("[aria-current=step]")) == ["Compare"]
  expect tab.texts(css(".figures dd")) == ["4", "4", "0"]
  tab.click("Finish")
  expect tab.texts(css(".figures dd")) == ["4 of 5", "7 min", "10 min"]
}

test "one machine too many doesn't make up for one that's missing" {
  tab = after_full_restart()
  tab.click("Spare is running")
  tab.click("App is running")
  expect tab.texts(css(".figures dd")) == ["4", "4", "2"]
  expect tab.texts(css("td .badge"))
    == ["Running again", "Running again", "Missing", "Running again", "Shouldn't be on"]
  expect tab.texts(css(".finding"))
    == ["App was running before, and isn't now.", "Spare is running, but was off before."]
  tab.click("Finish")
  tab.click("Cancel")
  expect tab.is_visible("2 machines differ from before.")
}

test "comparing early shows what wasn't started, and the restart can go on" {
  tab = restart_with(workshop())
  start_up(tab, ["Switch"])
  tab.click("Compare early")
  expect tab.texts(css(".figures dd")) == ["4", "1", "3"]
  tab.click("Back to the restart")
  expect tab.is_visible("Start Database")
}

test "the report has each machine's result and times" {
  tab = after_full_restart()
  tab.click("Download the report")
  expect tab.downloads()[0].body.starts_with("\u{feff}")
  expect tab.downloads()[0].text().lines() == [
    "Machine,Before,Now,Result,Went dark,Came back",
    `Switch,On,On,Running again,"Mar 1, 2027, 9:00 AM","Mar 1, 2027, 9:02 AM"`,
    `Database,On,On,Running again,"Mar 1, 2027, 9:00 AM","Mar 1, 2027, 9:02 AM"`,
    `App,On,On,Running again,"Mar 1, 2027, 9:00 AM","Mar 1, 2027, 9:02 AM"`,
    `Camera,On,On,Running again,"Mar 1, 2027, 9:00 AM","Mar 1, 2027, 9:02 AM"`,
    "Spare,Off,Off,Left off,,",
  ]
}

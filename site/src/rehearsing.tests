import test_tabs { becomes_true, css, open_tab, role, wait }
import ./app
import ./pages { correct_limit, open_with, times }
import ./rules/fixtures { pcs_on_small, workshop }

with test_tabs

test "a rehearsal plays the example down and up, and its weak battery ends as promised" {
  set_time_limit(120s)
  tab = open_tab("/")
  expect tab.has_text(css(".finding"), "it finishes with 63%.")
  tab.click("Watch a rehearsal")
  wait(1m)
  expect tab.texts(role(:timer)) == ["The power has been off for 18:00"]
  expect tab.texts(css(".charge")).last() == "63% now"
  tab.click("The power is back")
  expect becomes_true(1m, () => tab.is_visible("11 of 11 back on"))
  tab.click("Compare with before")
  expect tab.is_visible("The plant is as you left it.")
}

test "a paused rehearsal stands still, and is still a rehearsal after a reload" {
  tab = open_with(workshop())
  tab.click("Watch a rehearsal")
  wait(1100ms)
  tab.click("Pause")
  wait(5s)
  tab.reload()
  expect tab.texts(role(:timer)) == ["The power has been off for 0:40"] and tab.is_visible("Play")
}

test "a real shutdown after a rehearsal doesn't play by itself" {
  tab = open_with(workshop())
  tab.click("Watch a rehearsal")
  wait(3s)
  tab.click("End the rehearsal")
  tab.click("Begin the shutdown")
  wait(20s)
  expect tab.is_visible("Step 1 of 4") and tab.is_visible("Mains on")
}

test "a limit that's tried out in a rehearsal doesn't change the plant" {
  tab = open_with(workshop())
  tab.click("Watch a rehearsal")
  wait(12s)
  tab.click("The power is back")
  correct_limit(tab, "Main", 5000)
  expect tab.has_text(css(".breaker small"), "of 5,000 W")
  tab.click("End the rehearsal")
  expect tab.texts(css(".breaker small")) == ["700 of 1,000 W"]
}

test "a yes still counts though the rehearsal has played on behind the question" {
  tab = open_with(workshop())
  tab.click("Watch a rehearsal")
  tab.click("Restart early")
  wait(3s)
  tab.click("Begin the restart")
  expect tab.texts(css("[aria-current=step]")) == ["Restart"]
}

test "Compare has the rehearsal's own times" {
  tab = open_with(pcs_on_small())
  tab.click("Watch a rehearsal")
  expect becomes_true(1m, () => tab.is_visible("Every machine is dark."))
  expect tab.texts(css(".charge")) == ["69% now", "80% now"]
  tab.click("The power is back")
  expect becomes_true(1m, () => tab.is_visible("Everything on the list is up."))
  tab.click("Compare with before")
  expect times(tab) == ["9:02-9:13", "9:04-9:13", "9:06-9:13", "9:09-9:12", "9:10-9:11"]
}

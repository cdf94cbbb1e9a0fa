import test_tabs { css, open_tab, role, wait }
import ./app
import ./pages { begin_with, current, enter_reading, open_with, shut_down }
import ./rules/fixtures { workshop }

with test_tabs

test "the weak battery's machine leads, and only what nothing relies on has a button" {
  tab = begin_with(workshop())
  expect current(tab) == ["Camera"] and tab.is_visible("Brought forward for Small")
  expect tab.texts(css(".steps b")) == ["App", "Database", "Switch"]
  expect tab.texts(css(".steps .when")) == ["+1:00", "+3:00", "+6:00"]
  expect tab.texts(css(".steps small"))
    == ["Stays on for App", "Stays on for Database, App, and Camera"]
  tab.click("Shut down App")
  expect not tab.is_visible("Shut down Database")
  tab.click("App is off")
  expect tab.is_visible("Shut down Database") and tab.is_visible("Step 2 of 4")
}

test "batteries drain only after the cut, and gain minutes as each machine goes dark" {
  tab = begin_with(workshop())
  wait(1m)
  expect tab.texts(css(".battery p")) == ["30 min at 600 W", "5 min at 100 W"]
  tab.click("The power is cut")
  tab.click("Shut down App")
  wait(150s)
  expect tab.texts(css(".battery p")) == ["27 min at 600 W", "2 min at 100 W"]
  expect tab.has_text(css(".elapsed"), "of about 2:00, so check on it")
  tab.click("App is off")

  // 1,080,000 − 600 × 150 watt-seconds are left, which is 41¼ minutes at 400 W.
  expect tab.texts(role(:timer)) == ["The power has been off for 2:30"]
  expect tab.texts(css(".battery p")) == ["41 min at 400 W", "2 min at 100 W"]
  expect tab.texts(css(".charge")) == ["91% now, 82% at the end", "50% now, 30% at the end"]
  expect tab.attribute(css(".feed:first-child .gauge div"), "style") == "width: 91%;"
  expect tab.texts(css(".machine small")) == ["100 W", "300 W", "Dark", "Off beforehand", "100 W"]
}

test "time passes while the page is closed" {
  tab = begin_with(workshop())
  tab.click("The power is cut")
  tab.close()
  wait(330s)
  again = open_tab("/")
  expect again.texts(css(".battery p")) == ["24 min at 600 W", "Empty at 100 W"]
  expect again.texts(css(".finding")) == ["Small won't last until its machines are off."]
}

test "a double click doesn't take the next step too" {
  tab = begin_with(workshop())
  tab.click("Shut down Camera")
  tab.double_click("Camera is off")
  expect tab.texts(css(".machine.off h4")) == ["Spare", "Camera"]
  expect tab.count(css(".machine.stopping")) == 0
}

test "a step is taken back by Undo, or by saying that it didn't happen" {
  tab = begin_with(workshop())
  shut_down(tab, ["Camera"])
  tab.click("Undo")
  tab.click("It didn't shut down")
  expect tab.is_visible("Step 1 of 4") and tab.count(css(".machine.on")) == 4
}

test "two tabs share one shutdown" {
  first = begin_with(workshop())
  second = open_tab("/")
  first.click("Shut down Camera")
  second.click("Shut down App")
  first.click("App is off")
  second.click("Camera is off")
  shut_down(first, ["Database", "Switch"])
  expect second.is_visible("Every machine is dark.")
}

test "abandoning an outage asks first" {
  tab = begin_with(workshop())
  tab.click("Abandon")
  tab.click("Cancel")
  expect tab.is_visible("Step 1 of 4")
  tab.click("Abandon")
  tab.click("Abandon it")
  expect tab.is_visible("Begin the shutdown")
}

test "a battery's own reading brings its machine forward" {
  var plant = workshop()
  plant.batteries[1].health = 100
  tab = begin_with(plant)
  tab.click("The power is cut")
  expect current(tab) == ["App"]
  enter_reading(tab, "Small", 30)
  expect current(tab) == ["Camera"]
  expect tab.texts(css(".finding")) == ["Small is weak, and will finish with only 20%."]
}

test "the charts show each battery's charge, and where the usual order would have emptied one" {
  tab = begin_with(workshop())

  // The whole width is seven minutes. Big's machines go dark after three, six and seven.
  expect tab.attribute(css("figure:first-child .curve"), "points") == "0,0 42,10 85,17 100,18"

  // The camera goes dark after one minute. Left for six, it would have emptied Small after five.
  expect tab.attribute(css("figure:last-child .curve"), "points") == "0,0 14,20 100,20"
  expect tab.attribute(css("polyline.dashed"), "points") == "0,0 71,100 85,100 100,100"
}

test "a yes doesn't abandon an outage that another tab has taken further since the question" {
  first = begin_with(workshop())
  first.click("Abandon")
  second = open_tab("/")
  shut_down(second, ["Camera"])
  first.click("Abandon it")
  expect first.is_visible("The outage changed in another tab, so it has been kept.")
  expect first.is_visible("Step 2 of 4") and second.is_visible("Step 2 of 4")
}

test "Undo brings back an outage that was abandoned, and goes on to before it began" {
  tab = begin_with(workshop())
  tab.click("Shut down Camera")
  tab.click("Abandon")
  tab.click("Abandon it")
  for expected in ["Camera is off", "Shut down Camera", "Begin the shutdown"] {
    tab.click("Undo")
    expect tab.is_visible(expected)
  }
}

test "the shutdown goes on while the browser's storage is full, and is saved once it isn't" {
  tab = begin_with(workshop())
  tab.set_storage_full(true)
  shut_down(tab, ["Camera", "App"])
  tab.set_storage_full(false)
  shut_down(tab, ["Database"])
  tab.reload()
  expect tab.is_visible("Step 4 of 4")
}

test "the page opens again while the network that it switched off is still dark" {
  tab = begin_with(workshop())
  shut_down(tab, ["Camera", "App", "Database", "Switch"])
  tab.set_network(:offline)
  tab.visit(each("/", "/index.html"))
  tab.reload()
  tab.click("The power is back")
  expect tab.is_visible("Start Switch")
}

test "the page doesn't say that it can be closed when the shutdown couldn't be saved" {
  tab = begin_with(workshop())
  tab.set_storage_full(true)
  shut_down(tab, ["Camera", "App", "Database", "Switch"])
  expect tab.has_text(css(".now"), "Keep this page open.")
}

test "the page promises to remember exactly when it will, whichever saves have failed" {
  tab = begin_with(workshop())
  for name in ["Camera", "App", "Database", "Switch"] {
    tab.set_storage_full(each(false, true))
    shut_down(tab, [name])
  }

  has_promised = tab.has_text(css(".now"), "will remember")
  tab.reload()
  expect tab.is_visible("Every machine is dark.") == has_promised
}

test "a yes that was asked for in a rehearsal doesn't end another tab's real shutdown" {
  first = open_with(workshop())
  first.click("Watch a rehearsal")
  first.click("Restart early")
  second = open_tab("/")
  second.click("End the rehearsal")
  second.click("Begin the shutdown")
  second.click("The power is cut")
  first.click("Begin the restart")
  expect second.is_visible("Step 1 of 4")
  expect first.has_text(css(".toast"), "changed in another tab")
}

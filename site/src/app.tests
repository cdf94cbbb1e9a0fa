import test_tabs { css, open_tab, wait }
import ./pages {
  begin_with, click_all, current, offered, open_with, restart_with, set_at_once, shut_all_down,
  start_up,
}
import ./rules/fixtures { large, workshop }

with test_tabs

test "the wiring follows each cable, and gives each battery's minutes at its load" {
  tab = open_tab("/")
  expect tab.texts(css(".breaker small")) == ["1,270 of 1,500 W", "430 of 600 W"]
  expect tab.texts(css(".battery p")) == ["30 min at 730 W", "20 min at 540 W", "7 min at 430 W"]
  expect tab.texts(css(".circuit:last-child h4"))
    == ["Floor switch", "Vision inspection", "Press line PC", "Andon board"]
  expect tab.texts(css(".drop:not(.lit) h4")) == ["Test server"]
}

test "the outage in README.md runs as shown" {
  tab = open_tab("/")
  set_at_once(tab, "3")
  click_all(tab, [
    "Begin the shutdown",
    "The power is cut",
    "Shut down these 3",
    "Press line PC is off",
  ])
  expect offered(tab).size == 1
  click_all(tab, ["Andon board is off", "Lot tracing is off"])
  shut_all_down(tab)
  expect current(tab) == ["Every machine is dark."]

  click_all(tab, ["The power is back", "Start Core switch", "Core switch is up"])
  for _ in 0..10 { start_up(tab, [current(tab)[0]]) }

  expect current(tab) == ["Everything on the list is up."]
  tab.click("Compare with before")
  expect current(tab) == ["The plant is as you left it."]
  tab.click("Finish")
  expect tab.is_visible("Begin the shutdown")
}

test "pointing at a machine marks what it relies on, and what relies on it" {
  tab = open_with(workshop())
  tab.hover(css("h4", text: "Database"))
  expect tab.is_visible("Database relies on Switch.")
  expect tab.texts(css(".needed h4")) == ["Switch"] and tab.texts(css(".needing h4")) == ["App"]
}

test "a phone has the battery times at the top, and a long name doesn't widen the page" {
  set_time_limit(120s)
  var plant = workshop()
  plant.machines[3].name = "line-3-inspection-camera-controller.hamamatsu.factory.example"
  tab = open_with(plant)
  tab.resize(360, 740)
  expect not tab.overflows_horizontally(css("html"))
  tab.click("Begin the shutdown")
  expect not tab.overflows_horizontally(css("html"))
  expect tab.texts(css(".figures dd")) == ["30 min", "5 min"]
}

test "the most machines can be planned and begun, even with a battery each" {
  set_time_limit(120s)
  tab = open_with(large(each(20, 200)))
  expect tab.texts(css(".figures dd"))[..2] == ["200 of 200", "200 min"]
  tab.click("Begin the shutdown")
  wait(3s)
  expect tab.count(css(".steps li")) == 199
}

test "random presses in each stage cause no panic" {
  set_time_limit(120s)
  tab = match each(0..3) {
    0 => open_with(workshop())
    1 => begin_with(workshop())
    else => restart_with(workshop())
  }

  tab.run_random_steps(80)
}

test "a cable carries power past a dark machine, as far as the last one that's on" {
  tab = open_with(workshop())
  tab.click("Database is running")
  expect tab.texts(css(".drop.passes h4")) == ["Switch", "Database", "App", "Camera"]
}

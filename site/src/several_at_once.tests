import test_tabs { BrowserTab, css, open_tab, role, wait }
import ./app
import ./pages { begin_with, offered, open_file, open_with, set_at_once, shut_down, start_up }
import ./rules/fixtures { large, line }
import ./rules/plant { Plant }

with test_tabs

const refusal = "Machines at once has to be a whole number from 1 to 200."

fn number(tab: BrowserTab) -> Text { tab.texts(css(".setting b"))[0] }

fn shutdown_length(tab: BrowserTab) -> Text { tab.texts(css(".figures dd"))[1] }

test "Prepare's length and findings follow the number" {
  tab = open_with(line(1))
  rescued = "Small is weak. With its machines brought forward, it finishes with 42%."
  all_clear = "Every battery should last, and every machine has room to restart."
  for (typed, length, finding) in [
    ("2", "10 min", rescued),
    ("4", "6 min", all_clear),
    ("200", "6 min", all_clear),
    ("1", "14 min", rescued),
  ] {
    set_at_once(tab, typed)
    expect number(tab) == typed and shutdown_length(tab) == length
    expect tab.texts(css(".finding")) == [finding]
  }
}

test "any other number is refused, with the reason" {
  tab = open_with(line(2))
  for typed in ["0", "1.5", "201", "-1", "two"] {
    set_at_once(tab, typed)
    expect tab.texts(role(:alert)) == [refusal] and number(tab) == "2"
  }

  set_at_once(tab, " ８")
  expect tab.count(role(:alert)) == 0 and number(tab) == "8"
}

test "the number starts at 1, can be undone, and survives a reload" {
  tab = open_tab("/")
  expect number(tab) == "1"
  set_at_once(tab, "4")
  set_at_once(tab, "8")
  tab.click("Undo")
  tab.reload()
  expect number(tab) == "4"
}

test "the number goes in the plant's file, and a file with a wrong one is refused" {
  desk = open_with(line(2))
  desk.click("More")
  desk.click("Save the plant to a file")
  (text, tablet) = (desk.downloads()[0].text(), open_tab("/", browser: "tablet"))
  open_file(tablet, text.replace(`"at_once":2`, `"at_once":` + each("0", "1.5", "201")))
  expect tablet.is_visible("That plant can't be used. {refusal}") and number(tablet) == "1"
  open_file(tablet, text)
  expect number(tablet) == "2"
}

test "a number that another tab has changed isn't overwritten unseen" {
  first = open_with(line(1))
  first.click("Change machines at once")
  set_at_once(open_tab("/"), "4")
  set_at_once(first, "2")
  expect first.has_text(role(:alert), "another tab") and number(first) == "4"
}

fn stopping(tab: BrowserTab) -> List<Text> { tab.texts(css(".machine.stopping h4")) }

test "the guide offers a machine for each free place, and one button stops them all" {
  tab = begin_with(line(2))
  tab.click("The power is cut")
  expect offered(tab) == ["Camera", "PC 1"] and tab.is_visible("Steps 1 to 2 of 6")
  expect tab.texts(css(".offers small")) == ["Brought forward for Small"]
  expect tab.texts(css(".when")) == ["Now", "Now", "+2:00", "+4:00", "+6:00", "+9:00"]
  tab.click("Shut down these 2")
  expect stopping(tab) == ["PC 1", "Camera"]
  tab.click("Undo")
  expect tab.count(css(".machine.on")) == 6
  tab.click("Shut down these 2")
  expect offered(tab) == [] and not tab.is_visible("Shut down Server")
  expect tab.is_visible("Shut down PC 2") and tab.is_visible("Shut down PC 3")
  wait(2m)
  tab.click("PC 1 is off")
  tab.reload()
  expect offered(tab) == ["PC 2"] and tab.is_visible("Step 3 of 6")
  expect tab.texts(css(".charge"))[0] == "93% now, 76% at the end"
}

test "an overdue machine holds up what it relies on" {
  tab = begin_with(line(4))
  tab.click("Shut down these 4")
  wait(3m)
  tab.click("PC 1 is off")
  tab.click("PC 2 is off")
  expect offered(tab) == [] and not tab.is_visible("Shut down Server")
  tab.click("PC 3 is off")
  expect offered(tab) == ["Server"]
}

test "an overdue machine keeps its place, and the number is only advice" {
  tab = begin_with(line(2))
  tab.click("Shut down these 2")
  wait(10m)
  expect offered(tab) == []
  tab.click("Shut down PC 3")
  tab.click("Camera is off")
  expect stopping(tab) == ["PC 1", "PC 3"] and offered(tab) == []
}

test "a machine that's starting takes no place" {
  tab = begin_with(line(2))
  shut_down(tab, ["Camera", "PC 1", "PC 2", "PC 3", "Server", "Switch"])
  tab.click("The power is back")
  start_up(tab, ["Switch", "Camera"])
  tab.click("Start Server")
  tab.click("The power is cut again")
  expect offered(tab) == ["Camera"]
  tab.click("Server is up")
  expect offered(tab) == ["Server", "Camera"]
}

test "the one button stops nothing if another tab has stopped one of its machines" {
  first = begin_with(line(2))
  before = first.stored(:unsent, "power-down")
  first.click("Shut down PC 1")
  after = first.stored(:unsent, "power-down")
  first.store(:unsent, "power-down", before)
  first.store(:unsent, "power-down", after, is_heard: false)
  first.click("Shut down these 2")
  expect first.is_visible("One of those can no longer be stopped, so none was.")
  first.reload()
  expect stopping(first) == ["PC 1"]
}

test "the charts follow the timetable" {
  tab = begin_with(line(2))
  expect tab.texts(css("figcaption")) == ["Rack, down to 76%", "Small, down to 42%"]
  expect tab.is_visible("10 min later")
  expect tab.attribute(css("figure:last-child .curve"), "points") == "0,0 40,58 100,58"
}

test "a rehearsal takes as long as Prepare said" {
  tab = open_with(line(2))
  tab.click("Watch a rehearsal")
  wait(20s)
  expect tab.texts(role(:timer)) == ["The power has been off for 10:00"]
  expect tab.texts(css(".charge")) == ["76% now", "42% now"]
}

test "the number can be changed for the rest of one outage, and stops under way carry on" {
  tab = begin_with(line(4))
  tab.click("Shut down these 4")
  set_at_once(tab, "1")
  expect stopping(tab) == ["PC 1", "PC 2", "PC 3", "Camera"]
  for name in ["PC 1", "PC 2", "PC 3"] { tab.click("{name} is off") }
  expect offered(tab) == [] and tab.is_visible("Shut down Server")
  set_at_once(tab, "2")
  expect offered(tab) == ["Server"]
  tab.click("Camera is off")
  shut_down(tab, ["Server", "Switch"])
  tab.click("The power is back")
  tab.click("The power is cut again")
  tab.reload()
  expect number(tab) == "2"
  tab.click("The power is back")
  start_up(tab, ["Switch", "Server", "Camera", "PC 1", "PC 2", "PC 3"])
  tab.click("Compare with before")
  tab.click("Finish")
  expect number(tab) == "4" and shutdown_length(tab) == "6 min"
}

test "a new number works out afresh which batteries are weak, and can be undone" {
  tab = begin_with(line(1))
  tab.click("Shut down PC 1")
  expect tab.is_visible("Brought forward for Small")
  set_at_once(tab, "201")
  expect tab.texts(role(:alert)) == [refusal]
  set_at_once(tab, "4")
  expect offered(tab) == ["PC 2", "PC 3", "Camera"] and tab.count(css(".finding")) == 0
  tab.click("Undo")
  expect number(tab) == "1" and tab.is_visible("Brought forward for Small")
}

test "eight machines' buttons fit a phone's screen together, and each names its machine" {
  set_time_limit(120s)
  tab = begin_with(Plant { ..large(2, machines: 12), at_once: 8 })
  tab.resize(360, 640)
  tab.click("Shut down these 8")
  wait(2m)
  expect tab.bounding_box(css(".several")).height <= 640.0
  expect tab.bounding_boxes(css(".several button")).all(it => it.height >= 44.0)
  expect not tab.overflows_horizontally(css("html"))
  tab.click("Machine 4 didn't shut down")
  wait(1s)
  tab.click("Machine 9 is off")
  expect tab.texts(css(".several .primary")) == [2, 3, 5, 8, 10, 11].map(n => "Machine {n} is off")
  expect offered(tab) == ["Machine 4", "Machine 6"]
}

test "the checklist gives each stop its minute, and names what must be off first" {
  tab = open_with(line(2))
  tab.click("Checklist")
  expect tab.has_text(css(".lists > :first-child p"), "at most 2 machines shutting down at once")
  expect tab.texts(css(".lists .name")) == ["Camera", "PC 1", "PC 2", "PC 3", "Server", "Switch"]
  expect tab.texts(css(".lists .at")) == [0, 0, 2, 4, 6, 9].map(it => "at minute {it}")
  expect tab.texts(css(".lists small")) == [
    "Fully off first: PC 1, PC 2, and PC 3",
    "Fully off first: PC 1, PC 2, PC 3, Server, and Camera",
  ]

  restart = tab.texts(css(".lists > :last-child li"))
  set_at_once(tab, "1")
  expect tab.texts(css(".lists .at")) == [0, 4, 6, 8, 10, 13].map(it => "at minute {it}")
  expect tab.texts(css(".lists > :last-child li")) == restart and restart.size == 6
}

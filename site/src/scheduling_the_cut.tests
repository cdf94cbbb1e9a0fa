import test_tabs { BrowserTab, css, open_blank_tab, role, wait }
import ./app
import ./pages { correct_cut, offered, open_file, restart_early, with_plant }
import ./rules/fixtures { line }

with test_tabs

const pencil = "Change the scheduled cut"

// A test begins at 09:00 UTC on March 1, 2027, which is 08:00 in this zone.
const an_hour_behind = "Atlantic/Cape_Verde"

fn open_in(zone: Str, browser: Str = "tab") -> BrowserTab {
  tab = open_blank_tab(browser: browser)
  tab.set_time_zone(zone)
  tab.visit("/")
  tab
}

fn at_eight() -> BrowserTab { with_plant(open_in(an_hour_behind), line(2)) }

fn schedule(tab: BrowserTab, time: Str, day: Str = "2027-03-01") {
  tab.click(pencil)
  tab.type(role(:field, "Scheduled cut"), "{day}T{time}")
  tab.click("Save")
}

fn scheduled(tab: BrowserTab) -> Text { tab.texts(css(".setting.cut b")).join("") }

fn notice(tab: BrowserTab) -> Text { tab.texts(css(".schedule")).join(" ") }

fn checklist_times(tab: BrowserTab) -> List<Text> {
  tab.click("Checklist")
  tab.texts(css(".lists .at"))
}

fn in_minutes() -> List<Text> { [0, 0, 2, 4, 6, 9].map(it => "at minute {it}") }

test "Prepare says when to begin, and the checklist has clock times" {
  tab = at_eight()
  expect scheduled(tab) == "none" and notice(tab) == ""
  schedule(tab, "09:00")
  expect scheduled(tab) == "09:00 on Mar 1, 2027"
  expect notice(tab)
    == "Begin by 08:50 today, Mar 1, 2027 for the last machine to be off at the cut."
  expect checklist_times(tab) == [50, 50, 52, 54, 56, 59].map(it => "at 08:{it} on Mar 1, 2027")
}

test "a cut just after midnight is begun the day before" {
  tab = at_eight()
  schedule(tab, "00:05", day: "2027-03-02")
  expect notice(tab).starts_with("Begin by 23:55 today, Mar 1, 2027")
  expect checklist_times(tab)[3..5] == ["at 23:59 on Mar 1, 2027", "at 00:01 on Mar 2, 2027"]
}

test "the minutes are real ones when the clocks change" {
  tab = with_plant(open_in("Europe/London"), line(2))
  schedule(tab, "02:05", day: "2027-03-28")
  expect notice(tab).starts_with("Begin by 00:55 on Mar 28, 2027")
  expect checklist_times(tab)[3..5] == ["at 00:59 on Mar 28, 2027", "at 02:01 on Mar 28, 2027"]
}

test "a cut that has passed doesn't stop the shutdown" {
  tab = at_eight()
  schedule(tab, "07:00")
  expect notice(tab) == "The scheduled cut has passed." and checklist_times(tab) == in_minutes()
  tab.click("Begin the shutdown")
  expect tab.is_visible("Shut down these 2")
}

test "Prepare keeps up with the clock" {
  tab = at_eight()
  schedule(tab, "08:11")
  wait(1m)
  expect notice(tab).starts_with("Begin by 08:01") and checklist_times(tab) != in_minutes()
  wait(2s)
  expect notice(tab) == "If you begin now, you'll finish 1 minute late."
  expect checklist_times(tab) == in_minutes()
  wait(10m)
  expect notice(tab) == "The scheduled cut has passed."
}

test "the cut can be cleared and undone, survives a reload, and goes in the plant's file" {
  set_time_limit(120s)
  desk = at_eight()
  schedule(desk, "09:00")
  desk.click(pencil)
  desk.click("Clear")
  expect scheduled(desk) == "none" and checklist_times(desk) == in_minutes()
  desk.click("Undo")
  desk.reload()
  desk.click("More")
  desk.click("Save the plant to a file")
  tablet = open_in(an_hour_behind, browser: "tablet")
  open_file(tablet, desk.downloads()[0].text())
  expect scheduled(tablet) == "09:00 on Mar 1, 2027"
}

test "a mistyped year doesn't cost the plant" {
  set_time_limit(120s)
  tab = at_eight()
  schedule(tab, "00:00", day: each("0001-01-01", "9999-12-31", "20270-03-01"))
  before = scheduled(tab)
  tab.reload()
  expect scheduled(tab) == before and tab.count(css(".machine")) == 6
  expect checklist_times(tab).size == 6
}

test "a cut that another tab has scheduled isn't overwritten unseen" {
  first = at_eight()
  first.click(pencil)
  first.type(role(:field, "Scheduled cut"), "2027-03-01T09:00")
  schedule(open_in(an_hour_behind), "10:00", day: "2027-03-05")
  first.click("Save")
  expect first.has_text(role(:alert), "another tab") and scheduled(first).ends_with("Mar 5, 2027")
}

// The cut is scheduled for 09:00.
fn begun_after(time: Duration) -> BrowserTab {
  first = at_eight()
  schedule(first, "09:00")
  first.close()
  wait(time)
  tab = open_in(an_hour_behind)
  tab.click("Begin the shutdown")
  tab
}

fn charges(tab: BrowserTab) -> List<Text> {
  tab.texts(css(".charge")).map(it => Text(it.cut(',').0))
}

fn compare_early(tab: BrowserTab) {
  restart_early(tab)
  tab.click("Compare with before")
}

test "the shutdown says how long there is to spare, or how late it will finish" {
  tab = begun_after(45m)
  expect notice(tab) == "You have 5 minutes to spare before the cut."
  wait(5m)
  expect notice(tab) == "You have 0 minutes to spare before the cut."
  wait(150s)
  late = "You'll finish 3 minutes late, with Server and Switch still running at the cut."
  expect notice(tab) == late and offered(tab) == ["Camera", "PC 1"]
  schedule(tab, "09:30")
  expect notice(tab) == "You have 27 minutes to spare before the cut."
  tab.click("Undo")
  expect notice(tab) == late
}

test "a machine that's off exactly at the cut isn't named" {
  tab = begun_after(51m)
  expect notice(tab) == "You'll finish 1 minute late, with Switch still running at the cut."
}

test "from the scheduled time on, the guide asks, and only a press drains the batteries" {
  tab = begun_after(58m)
  wait(119s)
  expect notice(tab).starts_with("You'll finish 10 minutes late")
  wait(1s)
  expect notice(tab).starts_with("Has the power been cut?")
  wait(2m)
  expect charges(tab) == ["100% now", "100% now"] and tab.is_visible(pencil)
  tab.click("The power is cut")
  correct_cut(tab, "2")
  expect notice(tab) == "" and charges(tab) == ["93% now", "71% now"] and not tab.is_visible(pencil)
  compare_early(tab)
  tab.click("Finish")
  expect scheduled(tab) == "none"
}

test "the cut can be cleared and scheduled once machines are stopping, and that can be undone" {
  tab = begun_after(0s)
  tab.click("Shut down these 2")
  tab.click(pencil)
  tab.click("Clear")
  expect notice(tab) == ""
  schedule(tab, "08:30")
  tab.click("Undo")
  tab.click("Undo")
  tab.reload()
  expect scheduled(tab) == "09:00 on Mar 1, 2027" and tab.is_visible("Camera is off")
}

test "the schedule changes no battery's figures" {
  tab = begun_after(0s)
  expect tab.texts(css(".charge")) == ["100% now, 76% at the end", "100% now, 42% at the end"]
}

test "a rehearsal and a later cut ignore the schedule" {
  tab = at_eight()
  schedule(tab, "08:05")
  tab.click("Watch a rehearsal")
  expect notice(tab) == "" and not tab.is_visible(pencil)
  tab.click("End the rehearsal")
  tab.click("Begin the shutdown")
  expect notice(tab).starts_with("You'll finish 5 minutes late")
  restart_early(tab)
  tab.click("The power is cut again")
  expect notice(tab) == "" and not tab.is_visible(pencil)
}

test "finishing clears the cut even with differences, and abandoning keeps it as last changed" {
  tab = begun_after(0s)
  schedule(tab, "09:30")
  compare_early(tab)
  tab.click("Camera is running")
  tab.click("Finish")
  tab.click("Finish anyway")
  expect scheduled(tab) == "none"
  tab.click("Undo")
  tab.click("Abandon")
  tab.click("Abandon it")
  expect scheduled(tab) == "09:30 on Mar 1, 2027"
}

test "finishing a rehearsal keeps the cut" {
  tab = at_eight()
  schedule(tab, "09:00")
  tab.click("Watch a rehearsal")
  wait(20s)
  tab.click("The power is back")
  wait(20s)
  tab.click("Compare with before")
  tab.click("Finish")
  expect scheduled(tab) == "09:00 on Mar 1, 2027"
}

test "random presses with several at once and a scheduled cut cause no panic" {
  set_time_limit(120s)
  begun_after(55m).run_random_steps(80)
}

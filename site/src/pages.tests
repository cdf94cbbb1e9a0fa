// Steps that the page tests share.
import json
import test_tabs { BrowserTab, css, open_tab, role }
import ./rules/plant { Plant }

pub fn open_with(plant: Plant) -> BrowserTab { with_plant(open_tab("/"), plant) }

pub fn with_plant(tab: BrowserTab, plant: Plant) -> BrowserTab {
  tab.store(:unsent, "power-down", "\{\"plant\":{json.encode(plant)}}")
  tab.reload()
  tab
}

pub fn click_all(tab: BrowserTab, buttons: [Str]) {
  for button in buttons { tab.click(button) }
}

pub fn open_file(tab: BrowserTab, text: Str) {
  tab.add_file("plant.json", "application/json", text.bytes)
  tab.type(css("input[type=file]"), "plant.json")
}

pub fn begin_with(plant: Plant) -> BrowserTab {
  tab = open_with(plant)
  tab.click("Begin the shutdown")
  tab
}

pub fn shut_down(tab: BrowserTab, names: [Str]) {
  for name in names {
    tab.click("Shut down {name}")
    tab.click("{name} is off")
  }
}

// Takes the guide's first offer, until every machine is dark.
pub fn shut_all_down(tab: BrowserTab) {
  while offered(tab).first() is some(name) { shut_down(tab, [name]) }
}

pub fn restart_with(plant: Plant) -> BrowserTab {
  tab = begin_with(plant)
  shut_all_down(tab)
  tab.click("The power is back")
  tab
}

pub fn restart_early(tab: BrowserTab) { click_all(tab, ["Restart early", "Begin the restart"]) }

pub fn say_dead(tab: BrowserTab, battery: Str) {
  click_all(tab, ["{battery}: It's dead", "Yes, it's dead"])
}

pub fn start_up(tab: BrowserTab, names: [Str]) {
  for name in names {
    tab.click("Start {name}")
    tab.click("{name} is up")
  }
}

pub fn correct_cut(tab: BrowserTab, minutes_ago: Str) {
  if not tab.is_visible("Minutes ago") { tab.click("Correct the time of the cut") }
  tab.type("Minutes ago", minutes_ago)
  tab.click("Recalculate")
}

pub fn correct_limit(tab: BrowserTab, circuit: Str, watts: Int) {
  if not tab.is_visible("Its real limit (W)") { tab.click("Correct {circuit}") }
  tab.type("Its real limit (W)", "{watts}")
  tab.click("Recalculate")
}

pub fn set_at_once(tab: BrowserTab, typed: Str) {
  if not tab.is_visible("Recalculate") { tab.click("Change machines at once") }
  tab.type(role(:field, "Machines at once"), typed)
  tab.click("Recalculate")
}

// The headings of what the guide says to do now.
pub fn current(tab: BrowserTab) -> List<Text> { tab.texts(css(".now h2")) }

// The machines that the guide says to shut down now.
pub fn offered(tab: BrowserTab) -> List<Text> { tab.texts(css(".offers .steps b, .offer h2")) }

pub fn enter_reading(tab: BrowserTab, battery: Str, percent: Int) {
  tab.click("Correct {battery}")
  tab.type("Charge on its display (%)", "{percent}")
  tab.click("Recalculate")
}

// Each battery's charge and minutes, as in "75%, 15 min at 600 W".
pub fn batteries(tab: BrowserTab) -> List<Text> {
  (charges, runtimes) = (tab.texts(css(".charge")), tab.texts(css(".battery p")))
  List.filled_by(charges.size, at => "{charges[at].cut(' ').0}, {runtimes[at]}")
}

pub fn timer(tab: BrowserTab) -> Text { tab.texts(css("[role=timer] b")).join("") }

fn clock_times(text: Str) -> Text { text.words().list().filter(it => it.has(':')).join("-") }

// When each machine went dark and came back, as in "9:00-9:10". The report has to say the same.
pub fn times(tab: BrowserTab) -> List<Text> {
  shown = tab.texts(css("tbody tr")).map(it => clock_times(it))
  tab.click("Download the report")
  report = tab.downloads().last() else panic("it was downloaded")
  expect report.text().lines()[1..].map(it => clock_times(it)) == shown
  shown
}

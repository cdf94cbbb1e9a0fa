// Steps that the page tests share.
import json
import test_tabs { BrowserTab, open_tab }
import ./rules/plant { Plant }

pub fn open_with(plant: Plant) -> BrowserTab {
  tab = open_tab("/")
  tab.store(:unsent, "power-down", "\{\"plant\":{json.encode(plant)}}")
  tab.reload()
  tab
}

pub fn begin_with(plant: Plant) -> BrowserTab {
  tab = open_with(plant)
  tab.click("Begin the shutdown")
  tab
}

pub fn shut_down(tab: BrowserTab, names: [Str]) {
  for name in names {
    tab.click("Shut down {name}")
    tab.click("{name} is off")
  }
}

// Takes the workshop, or a variation on it, through its shutdown.
pub fn restart_with(plant: Plant) -> BrowserTab {
  tab = begin_with(plant)
  shut_down(tab, ["Camera", "App", "Database", "Switch"])
  tab.click("The power is back")
  tab
}

pub fn start_up(tab: BrowserTab, names: [Str]) {
  for name in names {
    tab.click("Start {name}")
    tab.click("{name} is up")
  }
}

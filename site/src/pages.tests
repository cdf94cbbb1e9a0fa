// Steps that the page tests share.
import json
import test_tabs { BrowserTab, open_tab }
import ./rules/plant { Plant }

pub fn open_with(plant: Plant) -> BrowserTab {
  tab = open_tab("/")
  tab.store(:unsent, "power-down", "\{\"plant\":{json.encode(plant)}}")
  tab.reload()
  tab
}

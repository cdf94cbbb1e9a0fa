import test_tabs { BrowserTab, css, role, wait }
import ./app
import ./pages { batteries, begin_with, correct_cut, current, enter_reading, shut_down, timer }
import ./rules/fixtures { closet, workshop }

with test_tabs

fn cut_five_minutes_ago() -> BrowserTab {
  tab = begin_with(closet())
  tab.click("The power is cut")
  correct_cut(tab, "5")
  tab
}

test "a late cut is corrected, even to before the shutdown, and a reading still counts" {
  tab = cut_five_minutes_ago()
  expect timer(tab) == "5:00" and batteries(tab) == ["75%, 15 min at 600 W"]
  enter_reading(tab, "UPS", 50)
  correct_cut(tab, "8")
  expect timer(tab) == "8:00" and batteries(tab) == ["50%, 10 min at 600 W"]

  wait(2m)
  correct_cut(tab, "1")
  expect tab.texts(role(:alert))
    == ["That's after you entered a reading for UPS, when the power was already off."]
  expect timer(tab) == "10:00"
  correct_cut(tab, "2")
  expect timer(tab) == "2:00" and batteries(tab) == ["40%, 8 min at 600 W"]
}

test "only whole minutes from 0 to 1,440 are taken" {
  tab = cut_five_minutes_ago()
  for refused in ["-1", "1.5", "1,441", "1441", ""] {
    correct_cut(tab, refused)
    expect timer(tab) == "5:00" and tab.is_visible("Minutes ago")
  }

  correct_cut(tab, "1,440")
  expect timer(tab) == "24:00:00" and batteries(tab) == ["0%, Empty at 600 W"]
  correct_cut(tab, "0")
  expect timer(tab) == "0:00" and batteries(tab) == ["100%, 20 min at 600 W"]
}

test "a machine that was off before the press drew from the corrected time until then" {
  tab = begin_with(closet())
  tab.click("Shut down Server")
  wait(2m)
  tab.click("Server is off")
  wait(3m)
  tab.click("The power is cut")
  correct_cut(tab, "4")
  expect batteries(tab) == ["92%, 111 min at 100 W"]
}

test "a correction can be undone, and survives a reload" {
  tab = cut_five_minutes_ago()
  correct_cut(tab, "8")
  tab.click("Undo")
  expect timer(tab) == "5:00"
  tab.reload()
  expect timer(tab) == "5:00" and batteries(tab) == ["75%, 15 min at 600 W"]
}

test "the order follows a correction, and one that was a mistake leaves no mark on it" {
  var plant = workshop()
  plant.batteries[1].health = 100
  tab = begin_with(plant)
  tab.click("The power is cut")
  expect current(tab) == ["App"]
  correct_cut(tab, "5")
  expect current(tab) == ["Camera"]
  shut_down(tab, ["App"])
  correct_cut(tab, "0")
  expect current(tab) == ["Database"]
}

// Takes a step of the shutdown each minute, for five minutes.
fn pressed_at(press_minute: Int) -> BrowserTab {
  tab = begin_with(workshop())
  steps = ["Shut down App", "App is off", "Shut down Camera", "Camera is off", "Shut down Database"]
  for minute, button in steps {
    if minute == press_minute { tab.click("The power is cut") }
    tab.click(button)
    wait(1m)
  }

  tab
}

fn figures(tab: BrowserTab) -> List<Text> {
  tab.texts(css("[role=timer], .battery p, .charge, .finding, .steps li"))
}

test "whenever the cut and the press were, the page can be brought to what a prompt press shows" {
  set_time_limit(180s)
  var prompt = List<List<Text>>()
  for cut_minute in 0..5 {
    tab = pressed_at(cut_minute)
    prompt.push(figures(tab))
    tab.close()
  }

  for press_minute in [0, 2, 4] {
    tab = pressed_at(press_minute)
    for cut_minute, expected in prompt {
      correct_cut(tab, "{5 - cut_minute}")
      expect figures(tab) == expected
    }

    tab.close()
  }
}

import test_tabs { css }
import ./app
import ./pages { begin_with, open_with }
import ./rules/fixtures { closet }

with test_tabs

fn warning(watts: Int, rated_watts: Int) -> Text {
  "UPS carries {watts} W, but its minutes were entered for {rated_watts} W. It may last much less than shown."
}

test "a battery above its rated load gets a warning and no all-clear, and nothing is blocked" {
  tab = open_with(closet(rated_minutes: 300, rated_watts: 60))
  expect tab.texts(css(".finding")) == [warning(600, 60)]
  expect tab.texts(css(".battery p")) == ["30 min at 600 W"]
  tab.click("Begin the shutdown")
  expect tab.texts(css(".finding")) == [warning(600, 60)] and tab.is_visible("Shut down Server")
}

test "one watt over is warned of, and an equal load gets the all-clear" {
  expect open_with(closet(rated_watts: 599)).texts(css(".finding")) == [warning(600, 599)]
  expect open_with(closet(rated_watts: 600)).texts(css(".finding"))
    == ["Every battery should last, and every machine has room to restart."]
}

test "the warning stays while the roll call contradicts itself" {
  tab = open_with(closet(rated_watts: 499))
  tab.click("Switch is running")
  expect tab.texts(css(".finding")) == [warning(500, 499)]
}

test "the shutdown warns until the machine that overloads the battery is off" {
  tab = begin_with(closet(rated_minutes: 24, rated_watts: 500))
  for button in ["The power is cut", "Shut down Server", "Server is off"] {
    expect tab.texts(css(".finding")) == [warning(600, 500)]
    tab.click(button)
  }

  expect tab.count(css(".finding")) == 0
}

import test_tabs { BrowserTab, css, open_tab, role }
import ./app
import ./pages { open_file, open_with, set_at_once }
import ./rules/fixtures { line }

with test_tabs

const refusal = "Machines at once has to be a whole number from 1 to 200."

fn number(tab: BrowserTab) -> Text { tab.texts(css(".setting b"))[0] }

fn shutdown_length(tab: BrowserTab) -> Text { tab.texts(css(".figures dd"))[1] }

test "Prepare's length and findings follow the number" {
  tab = open_with(line(1))
  rescued = "Small is weak. With its machines brought forward, it finishes with 42%."
  all_clear = "Every battery should last, and every machine has room to restart."
  for (typed, length, finding) in [
    ("2", "10 min", rescued),
    ("4", "6 min", all_clear),
    ("200", "6 min", all_clear),
    ("1", "14 min", rescued),
  ] {
    set_at_once(tab, typed)
    expect number(tab) == typed and shutdown_length(tab) == length
    expect tab.texts(css(".finding")) == [finding]
  }
}

test "any other number is refused, with the reason" {
  tab = open_with(line(2))
  for typed in ["0", "1.5", "201", "-1", "two"] {
    set_at_once(tab, typed)
    expect tab.texts(role(:alert)) == [refusal] and number(tab) == "2"
  }

  set_at_once(tab, " ８")
  expect tab.count(role(:alert)) == 0 and number(tab) == "8"
}

test "the number starts at 1, can be undone, and survives a reload" {
  tab = open_tab("/")
  expect number(tab) == "1"
  set_at_once(tab, "4")
  set_at_once(tab, "8")
  tab.click("Undo")
  tab.reload()
  expect number(tab) == "4"
}

test "the number goes in the plant's file, and a file with a wrong one is refused" {
  desk = open_with(line(2))
  desk.click("More")
  desk.click("Save the plant to a file")
  (text, tablet) = (desk.downloads()[0].text(), open_tab("/", browser: "tablet"))
  open_file(tablet, text.replace(`"at_once":2`, `"at_once":` + each("0", "1.5", "201")))
  expect tablet.is_visible("That plant can't be used. {refusal}") and number(tablet) == "1"
  open_file(tablet, text)
  expect number(tablet) == "2"
}

test "a number that another tab has changed isn't overwritten unseen" {
  first = open_with(line(1))
  first.click("Change machines at once")
  set_at_once(open_tab("/"), "4")
  set_at_once(first, "2")
  expect first.has_text(role(:alert), "another tab") and number(first) == "4"
}

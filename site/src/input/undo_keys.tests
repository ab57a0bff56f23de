// Left to itself, a browser's Ctrl+Z takes back the last text that was typed, wherever that was.
import test_tabs { BrowserTab, css, role }
import ../helpers {
  cell, edit_cell, enter, in_chromium, open_example, open_small_shop, stored_book,
}
import ../rules/example

with test_tabs

const capital = "Working capital, in KSh"

fn capital_and_rates(tab: BrowserTab) -> List<Int> {
  book = stored_book(tab) else panic("the book is saved")
  [book.capital, book.tariff.bands[0].withdrawal, book.tariff.bands[0].deposit]
}

test "Ctrl+Z takes back a rate, and never the capital that was typed before it" {
  tab = in_chromium(open_example(at: "Shop"))
  enter(tab, capital, "80000")
  tab.double_click(cell(0, 2))
  enter(tab, css("td :focus"), "77")
  tab.press("ctrl+z")
  expect capital_and_rates(tab) == [80_000, 5, 4]
  tab.press("ctrl+shift+z")
  expect capital_and_rates(tab) == [80_000, 77, 4]

  tab.double_click(cell(0, 3))
  for key in ["ctrl+z", "escape"] { tab.press(key) }
  tab.click("Morning card")
  expect tab.screen().contains("Working capital KSh 80,000")
  expect capital_and_rates(tab) == [80_000, 77, 4]
}

test "Ctrl+Z brings back a removed customer, and keeps the day's new name" {
  tab = in_chromium(open_example(at: "Days"))
  enter(tab, "Name of this day", "Busy")
  tab.click("Select 07:04")
  tab.click("Remove ticked")
  tab.press("ctrl+z")
  tab.click("Plan")

  var expected = example.shop()
  expected.kinds[0].days[0].name = "Busy"
  expect stored_book(tab) == expected and expected.kinds[0].days[0].entries.size == 76
}

const undo_keys: List<Text> = ["ctrl+z", "meta+z"]
const redo_keys: List<Text> = ["ctrl+shift+z", "ctrl+y", "meta+shift+z", "meta+y"]

// There's a step to undo and one to redo, and the browser has typing of its own to take back.
fn open_with_history() -> BrowserTab {
  tab = in_chromium(open_small_shop(at: "Days"))
  enter(tab, "Kind of day", "Fair")
  enter(tab, "Name of this day", "Busy")
  for was in ["KSh 6,000", "KSh 2,000"] { edit_cell(tab, was, "700") }
  tab.click("Undo")
  tab
}

test "outside any text, the keys do just what the Undo and Redo buttons do" {
  set_time_limit(120s)
  tab = open_with_history()
  before = stored_book(tab)
  places = [css("[role=grid]"), role(:tab, "Days"), "Add a crowd", "Wants a"]
  for (keys, button, back) in [(undo_keys, "Undo", "Redo"), (redo_keys, "Redo", "Undo")] {
    tab.click(button)
    expected = stored_book(tab)
    expect expected != before
    for at, key in keys {
      tab.click(back)
      tab.press_in(places[at], key)
      expect stored_book(tab) == expected
    }

    tab.click(back)
  }
}

test "the keys work on Plan too, with the focus on a slider or on nothing" {
  tab = open_with_history()
  before = stored_book(tab)
  tab.click("Plan")
  tab.press_in(css("#opening input"), "ctrl+z")
  expect stored_book(tab) != before
  tab.click(css("h1"))
  tab.press("ctrl+y")
  expect stored_book(tab) == before
}

type Place = field | open_amount | open_errand | dialog_field | dialog_button

test "in a field, an open cell or a dialog, the keys change nothing anywhere else" {
  set_time_limit(120s)
  place = each(Place.all)
  tab = open_with_history()
  before = stored_book(tab)
  match place {
    :field => tab.click("Arrives at")
    :open_amount => tab.double_click(cell(2, 3))
    :open_errand => tab.double_click(cell(2, 2))
    :dialog_field | :dialog_button => tab.click("Add a crowd")
  }

  if place is :dialog_button { tab.focus("Cancel") }
  for key in undo_keys + redo_keys {
    tab.press(key)
    expect stored_book(tab) == before
    expect [tab.value("Kind of day"), tab.value("Name of this day")] == ["Fair", "Busy"]
  }
}

test "in a field, the keys still undo and redo its own typing" {
  tab = open_with_history()
  tab.click("Arrives at")
  for key in ["9", "ctrl+z"] { tab.press(key) }
  expect tab.value("Arrives at") == ""
  tab.press("ctrl+shift+z")
  expect tab.value("Arrives at") == "9"
}

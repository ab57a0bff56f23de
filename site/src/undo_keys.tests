// Left to itself, a browser's Ctrl+Z takes back the last text that was typed, wherever that was.
import test_tabs { BrowserTab, css }
import ./helpers { cell, enter, open_example, stored_book }
import ./rules/example

with test_tabs

const capital = "Working capital, in KSh"

fn capital_and_rates(tab: BrowserTab) -> List<Int> {
  book = stored_book(tab) else panic("the book is saved")
  [book.capital, book.tariff.bands[0].withdrawal, book.tariff.bands[0].deposit]
}

test "Ctrl+Z takes back a rate, and never the capital that was typed before it" {
  tab = open_example("Shop")
  enter(tab, capital, "80000")
  tab.double_click(cell(0, 2))
  enter(tab, css("td :focus"), "77")
  tab.press("ctrl+z")
  expect capital_and_rates(tab) == [80_000, 5, 4]
  tab.press("ctrl+shift+z")
  expect capital_and_rates(tab) == [80_000, 77, 4]

  tab.double_click(cell(0, 3))
  for key in ["ctrl+z", "escape"] { tab.press(key) }
  tab.click("Morning card")
  expect tab.screen().contains("Working capital KSh 80,000")
  expect capital_and_rates(tab) == [80_000, 77, 4]
}

test "Ctrl+Z brings back a removed customer, and keeps the day's new name" {
  tab = open_example("Days")
  enter(tab, "Name of this day", "Busy")
  tab.click("Select 07:04")
  tab.click("Remove ticked")
  tab.press("ctrl+z")
  tab.click("Plan")

  var expected = example.shop()
  expected.kinds[0].days[0].name = "Busy"
  expect stored_book(tab) == expected and expected.kinds[0].days[0].entries.size == 76
}

// The example's customers are never counted without a word.
import test_tabs { BrowserTab, css, open_tab }
import ./helpers { choose_file, enter }

with test_tabs

const own_logbook = """
  08:30 deposit 20,000
  09:10 deposit 25,000
  10:05 deposit 15,000
  11:20 deposit 20,000
  14:00 deposit 10,000
  16:00 withdrawal 5,000
  """

fn paste_own(tab: BrowserTab) {
  tab.click("Paste a logbook")
  tab.type(css("#logbook"), own_logbook)
  tab.click("Add 6 customers")
}

fn expect_mixed_card(tab: BrowserTab) {
  tab.click("Morning card")
  expect tab.texts(css(".paper dd"))[..2] == ["75,000", "25,000"]
  expect tab.texts(css(".paper .expected"))[0] == "About KSh 874 a day"
  expect tab.texts(css(".paper .made-up")) == [
    "Includes 304 made-up customers from the example",
    "Includes 432 made-up customers from the example",
    "Includes 330 made-up customers from the example",
  ]
}

test "a target that mixes her customers with the example's says so, after a reload and in a file" {
  set_time_limit(120s)
  tab = open_tab("/")
  tab.click("Days")
  tab.click("Add a blank day")
  paste_own(tab)
  expect_mixed_card(tab)

  tab.click("Shop")
  enter(tab, "Shop name", "Duka")
  tab.reload()
  expect_mixed_card(tab)

  tab.click("Shop")
  tab.click("Save to a file")
  other = open_tab("/", browser: "other")
  other.click("Shop")
  choose_file(other, tab.downloads()[0].text())
  expect_mixed_card(other)
  other.set_printing(true)
  expect other.is_visible("Includes 304 made-up customers from the example")
}

// Whatever isn't kept is told of in a toast, which outlasts the screen and is always in the window.
import test_tabs { BrowserTab, css }
import ./helpers { cell, open_example, stored_book }

with test_tabs

fn messages(tab: BrowserTab) -> List<Text> {
  tab.texts(css(".toast")).map(text => text.cut_text(" OK").0)
}

fn type_at(tab: BrowserTab, target: Str, text: Str, is_finger: Bool = false) {
  if is_finger { tab.tap(target) } else { tab.double_click(target) }
  tab.type(css("td :focus"), text)
}

test "the card says that a rate of 12.50 wasn't kept" {
  is_finger = each(false, true)
  tab = open_example("Shop")
  type_at(tab, cell(0, 2), "12.50", is_finger: is_finger)
  if is_finger { tab.tap("Morning card") } else { tab.click("Morning card") }
  expect tab.is_visible("Morning targets") and tab.is_disabled("Undo")
  expect messages(tab)
    == ["The withdrawal rate “12.50” wasn't kept. Enter whole shillings, up to 10,000,000."]
}

test "a rate of 12 is kept by a click on the card, with no message" {
  tab = open_example("Shop")
  type_at(tab, cell(0, 2), "12")
  tab.click("Morning card")
  expect stored_book(tab)?.tariff.bands[0].withdrawal == 12 and messages(tab) == []
}

test "another screen or day says that an amount of 9000/= wasn't kept" {
  tab = open_example("Days")
  type_at(tab, cell(0, 3), "9000/=")
  tab.click(each("Plan", css("b", text: "Week 2"), "Add a similar day"))
  expect messages(tab)
    == ["The amount “9000/=” wasn't kept. Enter whole shillings, from 1 to 10,000,000."]
  tab.click("Days")
  tab.click(css("b", text: "Week 1"))
  expect tab.texts(cell(0, 3)) == ["KSh 1,400"]
}

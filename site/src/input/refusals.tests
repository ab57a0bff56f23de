// Whatever isn't kept is told of in a toast, which outlasts the screen and is always in the window.
import json
import test_tabs { BrowserTab, css, wait }
import ../helpers {
  cell, in_chromium, open_example, open_small_shop, small_shop, stored_book, type_in_cell,
}

with test_tabs

fn messages(tab: BrowserTab) -> List<Text> {
  tab.texts(css(".toast")).map(text => text.cut_text(" OK").0)
}

test "the card says that a rate of 12.50 wasn't kept" {
  is_finger = each(false, true)
  tab = in_chromium(open_example(at: "Shop"))
  type_in_cell(tab, cell(0, 2), "12.50", is_finger: is_finger)
  if is_finger { tab.tap("Morning card") } else { tab.click("Morning card") }
  expect tab.is_visible("Morning targets") and tab.is_disabled("Undo")
  expect messages(tab)
    == ["The withdrawal rate “12.50” wasn't kept. Enter whole shillings, up to 10,000,000."]
}

test "a rate of 12 is kept by a click on the card, with no message" {
  tab = in_chromium(open_example(at: "Shop"))
  type_in_cell(tab, cell(0, 2), "12")
  tab.click("Morning card")
  expect stored_book(tab)?.tariff.bands[0].withdrawal == 12 and messages(tab) == []
}

test "another screen or day says that an amount of 9000/= wasn't kept" {
  tab = in_chromium(open_example(at: "Days"))
  type_in_cell(tab, cell(0, 3), "9000/=")
  tab.click(each("Plan", css("b", text: "Week 2"), "Add a similar day"))
  expect messages(tab)
    == ["The amount “9000/=” wasn't kept. Enter whole shillings, from 1 to 10,000,000."]
  tab.click("Days")
  tab.click(css("b", text: "Week 1"))
  expect tab.texts(cell(0, 3)) == ["KSh 1,400"]
}

type Exit = key(Text) | click(Text) | double_click(Text) | tap(Text)

test "however a refused cell is left, one message says that it wasn't kept, and what's allowed" {
  set_time_limit(120s)
  (screen, column, name, allowed) = each(
    ("Days", 1, "time", "a time such as 09:30 or 2:30 pm"),
    ("Days", 3, "amount", "whole shillings, from 1 to 10,000,000"),
    ("Shop", 1, "band's start", "whole shillings, from 1 to 10,000,000"),
    ("Shop", 3, "deposit rate", "whole shillings, up to 10,000,000"),
  )
  tab = open_small_shop(at: screen)
  exits: List<Exit> = [
    :key("enter"),
    :key("tab"),
    :key("shift+tab"),
    :key("escape"),
    :click(cell(0, 2)),
    :double_click(cell(1, column)),
    :tap(cell(1, column)),
    :tap(cell(0, 2)),
    :click(css("tbody tr[aria-rowindex='3'] input")),
    :click(css("h1")),
    :tap("Week"),
  ]
  for at, exit in exits {
    type_in_cell(tab, cell(0, column), "{at}/=")
    match exit {
      :key(key) => tab.press(key)
      :click(target) => tab.click(target)
      :double_click(target) => tab.double_click(target)
      :tap(target) => tab.tap(target)
    }

    expect messages(tab) == ["The {name} “{at}/=” wasn't kept. Enter {allowed}."]
    expect stored_book(tab) == small_shop()
    tab.click("Plan")
    expect messages(tab).size == 1
    tab.click("OK")
    tab.click(screen)
  }
}

test "a refused cell that was left open is told of again when its screen goes" {
  tab = open_small_shop(at: "Days")
  type_in_cell(tab, cell(0, 3), "")
  tab.click(css("h1"))
  wait(11s)
  expect messages(tab) == []
  tab.click("Plan")
  expect messages(tab)
    == ["A blank amount wasn't kept. Enter whole shillings, from 1 to 10,000,000."]
}

test "there's no message after Escape drops an allowed text, or a refused one is put right" {
  tab = open_small_shop(at: "Shop")
  type_in_cell(tab, cell(0, 2), "77")
  tab.press("escape")
  type_in_cell(tab, cell(0, 3), "12.50")
  tab.press("enter")
  tab.type(css("td :focus"), "12")
  tab.click("Plan")
  band = stored_book(tab)?.tariff.bands[0] else panic("the book is saved")
  expect (band.withdrawal, band.deposit) == (20, 12) and messages(tab) == []
}

test "an edit is said not to be kept if another tab takes away its row or its day" {
  var theirs = small_shop()
  if each(false, true) {
    theirs.remove_day(1, 1)
  } else {
    _ = theirs.kinds[0].days[0].entries.remove(0)
  }

  tab = open_small_shop(at: "Days")
  type_in_cell(tab, cell(0, 3), "700")
  tab.store(:local, "book", json.encode(theirs))
  expect messages(tab) == ["The amount “700” wasn't kept."] and stored_book(tab) == theirs
}

test "a paste of bands that's refused isn't reported as made" {
  tab = in_chromium(open_example(at: "Shop"))
  tab.click(cell(0, 1))
  tab.paste(css("[role=grid]"), "10\t1\t1\n102\t2\t2")
  expect tab.screen().contains("Changed 6 cells")
  before = stored_book(tab)
  tab.paste(css("[role=grid]"), "20\t3\t3\n501\t4\t4")
  expect stored_book(tab) == before and not tab.screen().contains("Changed")
}

// These are the entries that no cell's type refuses.
test "any other entry that's refused is said not to be kept, on the next screen too" {
  (screen, field, text, allowed) = each(
    ("Shop", cell(0, 1), "5000", "Two bands can't start at the same amount."),
    ("Shop", "Shop name", " ", "Enter a name."),
    ("Days", "Kind of day", "", "Enter a name."),
    ("Days", "Name of this day", " ", "Enter a name."),
  )
  tab = open_small_shop(at: screen)
  if field == cell(0, 1) { type_in_cell(tab, field, text) } else { tab.type(field, text) }
  tab.click("Morning card")
  [message] = messages(tab) else panic("there should be one message")
  expect message.contains("wasn't kept") and message.ends_with(allowed)
  expect stored_book(tab) == small_shop()
}

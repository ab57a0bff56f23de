// The two lists of times for a trip's hours. A closed list makes a choice at each key.
import json
import random
import test_tabs { BrowserTab }
import ../helpers {
  day, flat_tariff, in_chromium, open_book, open_example, small_shop, stored_book,
}
import ../rules/book { Book, Kind }
import ../rules/customer { Minute }
import ../rules/terms { Terms }
import ../words { clock }

with test_tabs

const earliest = "Earliest time to leave"
const latest = "Latest time to leave"

fn open_hours(from: Minute, until: Minute) -> BrowserTab {
  var book = small_shop()
  book.terms = Terms { ..book.terms, earliest: from, latest: until }
  in_chromium(open_book(book, at: "Shop"))
}

fn type_time(tab: BrowserTab, time: Str) {
  for key in time.chars { tab.press("{key}") }
}

fn saved_hours(tab: BrowserTab) -> Text {
  terms = stored_book(tab)?.terms else panic("the book is saved")
  "{clock(terms.earliest)} to {clock(terms.latest)}"
}

test "typing the latest time to leave keeps the earliest" {
  tab = in_chromium(open_example(at: "Shop"))
  tab.press_in(earliest, "tab")
  type_time(tab, "09:30")
  tab.press("tab")
  expect saved_hours(tab) == "08:00 to 09:30"
  tab.reload()
  tab.click("Shop")
  expect (tab.value(earliest), tab.value(latest)) == ("480", "570")
}

test "a time that's still being typed is saved, and is one step for the keys of Undo and Redo" {
  tab = in_chromium(open_example(at: "Shop"))
  tab.focus(latest)
  type_time(tab, "09:30")
  if each(false, true) {
    tab.reload()
    tab.click("Shop")
  } else {
    tab.press("ctrl+z")
    expect saved_hours(tab) == "08:00 to 17:00" and tab.is_disabled("Undo")
    tab.press("ctrl+y")
  }

  expect saved_hours(tab) == "08:00 to 09:30"
  expect (tab.value(earliest), tab.value(latest)) == ("480", "570")
}

test "the other end follows only the time that the keys end on" {
  (from, until, list, keys, hours) = each(
    (780, 1185, latest, "1 6 : 0 0", "13:00 to 16:00"),
    (480, 1020, latest, "0 7 : 0 0", "07:00 to 07:00"),
    (480, 495, latest, "up up up down down down", "08:00 to 08:15"),
    (480, 480, earliest, "0 7 : 0 0", "07:00 to 08:00"),
  )
  tab = open_hours(from, until)
  tab.focus(list)
  for key in keys.words() { tab.press(key) }
  expect saved_hours(tab) == hours
}

test "after the latest time is typed, the card doesn't send her out before the earliest" {
  days = [day(1, "Monday", [(420, :withdrawal, 8000), (600, :withdrawal, 7000)])]
  book = Book {
    ..small_shop(),
    tariff: flat_tariff(100, 0),
    terms: Terms { minutes: 45, fare: 30, earliest: 480, latest: 1020 },
    kinds: [Kind { id: 1, name: "Market", days }],
  }

  tab = in_chromium(open_book(book, at: "Shop"))
  tab.focus(latest)
  type_time(tab, "09:30")
  tab.click("Morning card")
  expect tab.screen().contains("Leave at 08:00 and be back by 08:45")
}

test "whatever times the keys pass through, they're one change, to the time that they end on" {
  set_time_limit(120s)
  list = each(earliest, latest)
  keys = ["up", "down", "home", "end", "pageup", "pagedown", "0", "1", "2", "7"]
  var rng = random.new(26)
  tab = open_hours(480, 510)
  for _ in 0..6 {
    tab.focus(list)
    for _ in 0..4 { tab.press(keys[rng.below(keys.size)]) }
    last = tab.value(list).to_int() else panic("it's a minute")
    tab.press("tab")
    (from, until) = if list == earliest { (last, max(last, 510)) } else { (min(480, last), last) }
    expect saved_hours(tab) == "{clock(from)} to {clock(until)}"
    if (from, until) != (480, 510) { tab.click("Undo") }
    expect saved_hours(tab) == "08:00 to 08:30" and tab.is_disabled("Undo")
  }
}

test "a time is ended on by picking it, by Enter or by leaving its list" {
  tab = open_hours(480, 495)
  for time in ["07:00", "17:00"] { tab.type(latest, time) }
  expect saved_hours(tab) == "07:00 to 17:00"

  for key in ["end", "tab", "home"] { tab.press_in(earliest, key) }
  expect saved_hours(tab) == "00:00 to 23:45"

  for key in ["home", "enter", "escape", "end"] { tab.press_in(latest, key) }
  tab.click("Undo")
  expect saved_hours(tab) == "00:00 to 00:00"
}

test "keys in a list don't take back what another tab has done meanwhile" {
  tab = open_hours(480, 495)
  for _ in 0..2 { tab.press_in(latest, "up") }
  var theirs = small_shop()
  theirs.terms = Terms { minutes: 90, fare: 5, earliest: 300, latest: 465 }
  tab.store(:local, "book", json.encode(theirs))
  tab.press("down")
  theirs.terms.set_latest(480)
  expect stored_book(tab) == theirs
}

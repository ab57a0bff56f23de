// The two lists of times for a trip's hours. A closed list makes a choice at each key.
import test_tabs { BrowserTab }
import ../helpers { day, in_chromium, open_book, open_example, small_shop, stored_book }
import ../rules/book { Book, Kind, Terms }
import ../rules/customer { Minute }
import ../rules/tariff { Band, Tariff }
import ../words { clock }

with test_tabs

const earliest = "Earliest time to leave"
const latest = "Latest time to leave"

fn open_hours(from: Minute, until: Minute) -> BrowserTab {
  var book = small_shop()
  book.terms = Terms { ..book.terms, earliest: from, latest: until }
  in_chromium(open_book(book), "Shop")
}

fn type_time(tab: BrowserTab, time: Str) {
  for key in time.chars { tab.press("{key}") }
}

fn saved_hours(tab: BrowserTab) -> Text {
  terms = stored_book(tab)?.terms else panic("the book is saved")
  "{clock(terms.earliest)} to {clock(terms.latest)}"
}

test "typing the latest time to leave keeps the earliest" {
  tab = open_example("Shop")
  tab.press_in(earliest, "tab")
  type_time(tab, "09:30")
  tab.press("tab")
  expect saved_hours(tab) == "08:00 to 09:30"
  tab.reload()
  tab.click("Shop")
  expect (tab.value(earliest), tab.value(latest)) == ("480", "570")
}

test "the other end follows only the time that the keys end on" {
  (from, until, list, keys, hours) = each(
    (780, 1185, latest, "1 6 : 0 0", "13:00 to 16:00"),
    (480, 1020, latest, "0 7 : 0 0", "07:00 to 07:00"),
    (480, 495, latest, "up up up down down down", "08:00 to 08:15"),
    (480, 480, earliest, "0 7 : 0 0", "07:00 to 08:00"),
  )
  tab = open_hours(from, until)
  tab.focus(list)
  for key in keys.words() { tab.press(key) }
  expect saved_hours(tab) == hours
}

test "after the latest time is typed, the card doesn't send her out before the earliest" {
  days = [day(1, "Monday", [(420, :withdrawal, 8000), (600, :withdrawal, 7000)])]
  book = Book {
    ..small_shop(),
    tariff: Tariff.of([Band { from: 1, withdrawal: 100, deposit: 0 }]) else panic("one band"),
    terms: Terms { minutes: 45, fare: 30, earliest: 480, latest: 1020 },
    kinds: [Kind { id: 1, name: "Market", days }],
  }

  tab = in_chromium(open_book(book), "Shop")
  tab.focus(latest)
  type_time(tab, "09:30")
  tab.click("Morning card")
  expect tab.screen().contains("Leave at 08:00 and be back by 08:45")
}

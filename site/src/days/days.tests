import json
import test_tabs { BrowserTab, css, role, wait }
import ../helpers { edit_cell, enter, open_small_shop, small_shop, stored_book }
import ../rules/book { Book }

with test_tabs

fn days(tab: BrowserTab) -> List<Text> { tab.texts(css(".day-list :is(b, small)")) }

test "a blank day is added and named, and doesn't lower the average" {
  tab = open_small_shop(at: "Days")
  tab.click("Add a blank day")
  expect tab.is_disabled("Add a similar day")
  enter(tab, "Name of this day", "Saturday")
  expect days(tab) == ["Tuesday", "3 customers", "Friday", "3 customers", "Saturday", "0 customers"]
  tab.click("Plan")
  expect tab.texts(css("#opening dd"))[2] == "KSh 60"
  expect tab.texts(css(".summary b")) == ["Tuesday", "Friday"]
}

test "a name that's left half typed goes to the day that it was typed for" {
  tab = open_small_shop(at: "Days")
  tab.type("Name of this day", "Monday")
  tab.click(css("b", text: "Friday"))
  expect days(tab) == ["Monday", "3 customers", "Friday", "3 customers"]
  expect tab.value("Name of this day") == "Friday"
}

test "a similar day has as many customers, and the last day can't be removed" {
  tab = open_small_shop(at: "Days")
  tab.click("Add a similar day")
  expect days(tab)[4..] == ["Day 3", "3 customers"]
  tab.click("Remove this day")
  tab.click("Remove this day")
  expect days(tab) == ["Friday", "3 customers"] and tab.is_disabled("Remove this day")
  tab.click("Undo")
  expect days(tab) == ["Tuesday", "3 customers", "Friday", "3 customers"]
}

test "a new kind of day asks for customers, and the last kind can't be removed" {
  tab = open_small_shop(at: "Days")
  tab.click("Add a kind of day")
  enter(tab, "Kind of day", "Harvest")
  expect tab.texts(css(".pills [role=tab]")) == ["Market", "Payday", "Harvest"]
  tab.click("Plan")
  expect tab.is_visible("No customers have been entered for Harvest yet.")
  tab.click("Enter a day")
  tab.click("Remove this kind of day")
  tab.click("Remove this kind of day")
  expect tab.texts(css(".pills [role=tab]")) == ["Payday"]
    and tab.is_disabled("Remove this kind of day")
}

test "the keyboard can find out each hour's sums" {
  tab = open_small_shop(at: "Days")
  tab.press_in("Remove this day", "tab")
  wait(1s)
  expect tab.texts(role(:tooltip)) == ["From 09:00: KSh 6,000 to withdraw, KSh 0 to deposit"]
}

type Way = typed | pasted | crowd | corrected

fn enter_arrival(tab: BrowserTab, way: Way, time: Str) {
  match way {
    :typed => {
      tab.type("Arrives at", time)
      enter(tab, "Amount, in KSh", "500")
    }
    :pasted => {
      tab.click("Paste a logbook")
      tab.type(css("#logbook"), "{time} d 500")
      tab.click("Add 1 customer")
    }
    :crowd => {
      tab.click("Add a crowd")
      for field in ["Arriving from", "Until"] { tab.type(field, time) }
      tab.click("Add them")
    }
    :corrected => edit_cell(tab, "11:00", time)
  }
}

test "however a time is entered, a day that starts before dawn has a warning, and no other does" {
  set_time_limit(120s)
  way = each(Way.all)
  tab = open_small_shop(at: "Days")
  for (time, warnings) in [("1:00", 1), ("5:59", 1), ("6:00", 0), ("1:00 pm", 0)] {
    enter_arrival(tab, way, time)
    expect tab.count(css(".day .alert")) == warnings
    tab.click("Undo")
    expect tab.count(css(".day .alert")) == 0
  }
}

// What another tab might save while Payday's June is chosen here, and where customers then go.
fn outside_changes() -> List<(Book, Size, Size)> {
  var renamed = small_shop(), without_day = small_shop(), without_kind = small_shop()
  renamed.shop = "Otieno"
  renamed.kinds[1].name = "Harvest"
  renamed.kinds[1].days[1].name = "July"
  without_day.kinds[1].days.truncate(1)
  without_kind.kinds.truncate(1)
  [(renamed, 1, 1), (without_day, 1, 0), (without_kind.blanked(), 0, 0)]
}

test "however customers are added, they go to the shop, kind and day that their form names" {
  set_time_limit(120s)
  (way, (book, kind_at, day_at)) = (each(Way.typed, Way.pasted, Way.crowd), each(outside_changes()))
  tab = open_small_shop(at: "Days")
  tab.click("Payday")
  tab.click(css("b", text: "June"))
  if way is :pasted { tab.click("Paste a logbook") }
  if way is :crowd { tab.click("Add a crowd") }
  named = css(if way is :typed { ".day .destination" } else { "dialog .destination" })
  expect tab.texts(named) == ["Adding to Test shop · Payday · June"]

  tab.store(:local, "book", json.encode(book))
  kind = book.kinds[kind_at]
  expect tab.texts(named) == ["Adding to {book.shop} · {kind.name} · {kind.days[day_at].name}"]
  if way is :typed {
    enter_arrival(tab, way, "9:00")
  } else {
    if way is :pasted { tab.type(css("#logbook"), "9:00 d 500") }
    tab.click(css("dialog .primary"))
  }

  var now = stored_book(tab) else panic("the book is saved")
  edit entries = now.kinds[kind_at].days[day_at].entries
  before = kind.days[day_at].entries.size
  expect entries.size == before + if way is :crowd { 20 } else { 1 }
  entries.truncate(before)
  expect now == book
}

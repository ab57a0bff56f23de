import json
import test_tabs { BrowserTab, css, open_tab, wait }
import ../helpers {
  choose_file, day, enter, example_rows, first_morning, flat_tariff, habits, in_chromium, open_book,
  open_example, open_example_on, row_figures, small_shop, stored_book,
}

with test_tabs

fn names(tab: BrowserTab) -> List<Text> { tab.texts(css(".choose b")) }

fn add_day(tab: BrowserTab, label: Str) {
  tab.type("Day to add", label)
  tab.click("Add to the week")
}

test "with the bank shut there's no swap, trip or fare, and the next day starts from there" {
  tab = open_example(at: "Week")
  tab.click("Bank shut on 6. March")
  expect row_figures(tab)
    == example_rows[..5] + [
      "6. March | 41,550 cash | 58,450 phone | 650 cash | 99,350 phone | 655 | 0 | 58 | The bank is shut.",
      "7. Week 1 | 75,000 cash | 25,000 phone | 91,100 cash | 8,900 phone | 1,100 | 100 | 0 | Swap: Turn 74,350 phone balance into cash",
    ]
  expect habits(tab) == ["KSh 6,165", "KSh 5,815", "KSh 5,752"]
    and not tab.is_visible(css("#unserved"))
  tab.click("Bank shut on 6. March")
  expect row_figures(tab) == example_rows
}

test "a removed day takes its row, in a file too, and one Undo brings both back" {
  set_time_limit(120s)
  tab = open_example(at: "Days")
  tab.click("School fee week")
  tab.click(css(".day-list b", text: "Tuesday"))
  tab.click("Remove this day")
  tab.click("Shop")
  tab.click("Save to a file")
  other = open_tab("/", browser: "other")
  other.click("Shop")
  choose_file(other, tab.downloads()[0].text())
  for it in [tab, other] {
    it.click("Week")
    expect names(it)
      == ["1. Monday", "2. Wednesday", "3. Thursday", "4. Friday", "5. March", "6. Week 1"]
    expect habits(it)[0] == "KSh 6,031"
  }

  tab.click("Undo")
  expect row_figures(tab) == example_rows
}

test "a renamed day keeps its row, and a removed kind takes its rows and its notice" {
  tab = open_example(at: "Days")
  enter(tab, "Name of this day", "Gikomba")
  tab.click("School fee week")
  tab.click("Remove this kind of day")
  tab.click("Week")
  expect names(tab) == ["1. March", "2. Gikomba"] and tab.count(css(".made-up")) == 2
  tab.click("Undo")
  expect names(tab).size == 7 and habits(tab)[0] == "KSh 6,840"
}

test "seven more rows can be added to the example, and no more until one is removed" {
  tab = open_example(at: "Week")
  for _ in 0..7 { add_day(tab, "Payday · May") }
  expect names(tab).size == 14 and tab.is_disabled("Add to the week")
  expect tab.is_visible("The week is full, at 14 days.")

  // The repeats are separate rows.
  tab.click("Bank shut on 9. May")
  tab.click("Remove 8. May")
  add_day(tab, "Market day · Week 3")
  tab.reload()
  tab.click("Week")
  expect names(tab)[12..] == ["13. May", "14. Week 3"]
  expect tab.is_checked("Bank shut on 8. May") and tab.count(css(".days input:checked")) == 1
}

test "a week that's built from nothing swaps just when the card says to" {
  var book = small_shop()
  book.tariff = flat_tariff(100, 60)
  (book.terms.fare, book.swap_fare) = (500, 50)
  book.kinds.truncate(1)
  book.kinds[0].days = [day(1, "Only", [(540, :withdrawal, 6000), (720, :deposit, 1250)])]
  tab = open_book(book)
  expect tab.has_text(css("#advice"), "If you closed with 6,000 to 10,000 in cash")
  tab.click("Week")
  expect tab.is_visible("The week has no days yet.") and habits(tab) == ["KSh 0", "KSh 0", "KSh 0"]

  for _ in 0..3 { tab.click("Add to the week") }
  enter(tab, first_morning, "6000")
  expect row_figures(tab)[0]
    == "1. Only | 6,000 cash | 4,000 phone | 1,250 cash | 8,750 phone | 160 | 0 | 0"
  expect tab.texts(css(".notes span"))
    == ["Turn 6,750 phone balance into cash", "Turn 4,750 phone balance into cash"]
  expect habits(tab) == ["KSh 380", "KSh 330", "KSh 280"]

  enter(tab, first_morning, "5999")
  expect tab.texts(css(".notes span"))[0] == "Turn 2,001 phone balance into cash"
  expect habits(tab)[0] == "KSh 330"

  tab.click("Undo")
  for (fare, advice, earned, closing) in [
    ("99", "If you closed with 6,000 to 10,000 in cash", "KSh 282", "3,250 cash"),
    ("100", "A swap doesn't pay.", "KSh 280", "3,750 cash"),
  ] {
    tab.click("Shop")
    enter(tab, "Fare for a morning swap", fare)
    tab.click("Morning card")
    expect tab.has_text(css(".swap"), advice)
    tab.click("Week")
    expect habits(tab)[0] == earned and tab.texts(css(".till .cash"))[5] == closing
  }
}

test "a row is moved by the keys, with its tick, and Undo puts it back" {
  tab = open_example(at: "Week")
  tab.click("Bank shut on 2. Tuesday")
  tab.focus("Move 2. Tuesday")
  for key in ["space", "up", "space"] { tab.press(key) }
  expect names(tab)[..3] == ["1. Tuesday", "2. Monday", "3. Wednesday"]
  expect tab.is_checked("Bank shut on 1. Tuesday")
    and tab.texts(css(".till .cash"))[0] == "50,000 cash"
  tab.click("Undo")
  expect names(tab)[..2] == ["1. Monday", "2. Tuesday"]
}

test "a mouse drags a row by its handle, and the habits follow" {
  tab = in_chromium(open_example(at: "Week"))
  tab.hover("Move 2. Tuesday")
  tab.pointer_down()
  for y in [80.0, 40.0, 5.0] { tab.point_at(css(".days"), 20.0, y) }
  tab.pointer_up()
  expect names(tab)[..3] == ["1. Tuesday", "2. Monday", "3. Wednesday"]
  expect habits(tab) == ["KSh 6,847", "KSh 6,664", "KSh 6,255"]
}

test "on a phone, taps alone move, tick, remove and add rows" {
  tab = open_example_on(:narrow_phone, at: "Week")
  expect tab.is_disabled("Move 1. Monday up") and tab.is_disabled("Move 7. Week 1 down")
  for target in ["Move 1. Monday down", "Move 3. Wednesday up"] { tab.tap(target) }
  expect names(tab)[..4] == ["1. Tuesday", "2. Wednesday", "3. Monday", "4. Thursday"]

  for target in ["Bank shut on 3. Monday", "Remove 1. Tuesday", "Add to the week"] {
    tab.tap(target)
  }

  expect names(tab) == [
    "1. Wednesday", "2. Monday", "3. Thursday", "4. Friday", "5. March", "6. Week 1", "7. Week 1",
  ]
  expect tab.is_checked("Bank shut on 2. Monday") and not tab.is_visible(css("#unserved"))
}

test "a long name and a long list of those who weren't served fit a phone" {
  tab = open_example_on(:narrow_phone, at: "Week")
  tab.tap("Days")
  tab.tap("Payday")
  enter(tab, "Name of this day", "March".repeat(10))
  tab.tap("Week")
  tab.tap(css(".days > li:nth-child(6) input"))
  tab.tap(css(".days > li:nth-child(6) .choose"))
  expect tab.has_text(css("#unserved header"), "58 of 108 customers")
  expect not tab.overflows_horizontally(css("html"))
}

test "on a phone, a finger drags a row by its handle" {
  tab = open_example_on(:narrow_phone, at: "Week")
  tab.focus("Move 2. Tuesday")
  tab.finger_down("Move 2. Tuesday", 10.0, 10.0)
  wait(1s)
  for y in [80.0, 40.0, 5.0] { tab.finger_move(css(".days"), 20.0, y) }
  tab.finger_up()
  expect names(tab)[..3] == ["1. Tuesday", "2. Monday", "3. Wednesday"]
}

test "another tab's changes show at once" {
  (first, second) = (open_example(at: "Week"), open_example(at: "Week"))
  first.click("Remove 1. Monday")
  second.click("Bank shut on 5. March")
  expect first.is_checked("Bank shut on 5. March") and row_figures(first) == row_figures(second)
}

// Before this tab hears of it, the other removes Tuesday, fills the week and lowers the capital.
test "a change that crosses another tab's goes to the row that was meant, or to none" {
  var theirs = copy saved.example_shop
  theirs.remove_day(3, 2)
  for _ in 0..8 { theirs.add_row(2, 2) }
  theirs.set_capital(60_000)
  tab = open_example(at: "Week")
  tab.store(:local, "book", json.encode(theirs), is_heard: false)
  match each(0..5) {
    0 => tab.click("Add to the week")
    1 => enter(tab, first_morning, "60001")
    2 => tab.click("Remove 2. Tuesday")
    3 => {
      tab.click("Remove 3. Wednesday")
      _ = theirs.week.rows.remove(1)
    }
    else => {
      tab.click("Bank shut on 6. March")
      theirs.week.rows[4].is_bank_shut = true
    }
  }

  expect stored_book(tab) == theirs
}

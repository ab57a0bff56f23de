import test_tabs { css }
import ../helpers { day, enter, open_book, open_example, open_small_shop, small_shop }
import ../rules/customer { Errand }

with test_tabs

// Market days earn most, 110 and 90, with exactly 6,000 in cash. Paydays earn 180 and 90 with a
// trip at 10:15, or 110 and 120 without one, from any opening of 9,000 to 10,000. A swap
// gains only 20 from a market day's 7,000, but 30 from 6,100, which breaks the run.
test "the card has a target for each kind of day" {
  tab = open_small_shop(at: "Morning card")
  expect tab.texts(css(".paper header p")) == ["Test shop · Working capital KSh 10,000"]
  expect tab.texts(css(".paper h3, .paper section p")) == [
    "Market", "About KSh 100 a day", "Serves 5 of 6 customers over 2 days",
    "Payday", "About KSh 135 a day", "Serves 5 of 5 customers over 2 days",
  ]
  expect tab.texts(css(".paper dd")) == ["6,000", "4,000", "9,500", "500"]
  expect tab.attribute(css(".paper section:first-of-type .share i"), "style") == "width: 60%;"
  expect tab.texts(css(".paper li")) == [
    "If you closed with exactly 6,000 in cash, open with that. Otherwise swap to the target first.",
    "Stay open all day. A refill trip doesn't pay.",
    "If you closed with 9,000 to 10,000 in cash, open with that. Otherwise swap to the target first.",
    "Leave at 10:15 and be back by 10:45 with 9,000 cash and 1,000 phone.",
    "If you can't leave, open with 9,500 cash and 500 phone. That gives up KSh 20.",
    "With the trip, opening cash from 9,000 to 10,000, in steps of 100, earns within 2% of the target.",
  ]
}

test "a kind with no customers has no target" {
  var book = small_shop()
  for edit day in book.kinds[1].days { day.entries.clear() }
  tab = open_book(book, at: "Morning card")
  expect tab.is_visible("There's no target until some customers are entered.")
  expect tab.count(css(".paper dd")) == 2
}

// The first deposit needs 2,000 or less in cash. With no trip only one of the two can be served,
// and up to 3,000 will do for that.
test "the fallback is the best split for staying open, and not the trip's" {
  var book = small_shop()
  book.kinds.truncate(1)
  book.kinds[0].days = [day(1, "Fees", [(540, :deposit, 8000), (690, :deposit, 7000)])]
  tab = open_book(book, at: "Morning card")
  expect tab.texts(css(".paper dd")) == ["1,000", "9,000"]
  expect tab.is_visible(
    "If you can't leave, open with 1,500 cash and 8,500 phone. That gives up KSh 30."
  )
}

test "both of the card's counts have their commas" {
  var book = small_shop().blanked()
  errands = [Errand.deposit, :withdrawal]
  book.kinds[0].days = [day(1, "Busy", List.filled_by(1200, at => (540, errands[at % 2], 100)))]
  tab = open_book(book, at: "Morning card")
  expect tab.is_visible("Serves 1,200 of 1,200 customers over 1 day")
}

fn keep(range: Str) -> Text {
  "If you closed with {range} in cash, open with that. Otherwise swap to the target first."
}

test "the swap's fare moves the range on the card and on Plan, and no other figure" {
  set_time_limit(120s)
  tab = open_example(at: "Morning card")
  expect tab.texts(css(".paper .swap"))
    == ["54,000 to 100,000", "67,000 to 100,000", "0 to 67,000"].map(keep)
  expect tab.texts(css(".paper .cash dd")) == ["75,000", "93,000", "16,000"]
  expect tab.has_text(css(".paper footer"), "The figures on this card are before any swap's fare.")

  others = css(".paper :is(p, dd, li:not(.swap))")
  (figures, no_gain) = (tab.texts(others), "Open with what you have. A swap doesn't pay.")
  for (fare, lines) in [
    ("0", [keep("74,000 to 76,000"), keep("88,000 to 98,000"), keep("4,000 to 28,000")]),
    ("500", [no_gain, keep("11,000 to 100,000"), no_gain]),
  ] {
    tab.click("Shop")
    enter(tab, "Fare for a morning swap", fare)
    tab.click("Plan")
    expect tab.texts(css("#advice .swap")) == [lines[0]]
    tab.click("Morning card")
    expect tab.texts(css(".paper .swap")) == lines and tab.texts(others) == figures
  }
}

test "the printed card has the targets, and none of the controls" {
  tab = open_small_shop(at: "Morning card")
  expect tab.is_visible("Print") and tab.is_visible("Plan")
  tab.set_printing(true)
  expect tab.is_visible("Morning targets")
  expect not tab.is_visible("Print") and not tab.is_visible("Plan")
}

// The example's bands pay 30, 11, 20 and 20 for these, and all four are served with 7,000 or more
// in cash. With 6,900 the second withdrawal isn't, which costs more than the swap.
const readme_logbook = """
  08:30 withdrawal 6,000
  09:15 deposit 2,000
  11:40 withdrawal 3,000
  15:00 deposit 7,000
  """

test "README.md's example goes from a logbook to the card that it shows" {
  tab = open_example(at: "Shop")
  tab.click("Start a blank shop")
  enter(tab, "Working capital, in KSh", "10,000")
  enter(tab, "Fare for a morning swap", "10")
  for target in ["Days", "Paste a logbook"] { tab.click(target) }
  tab.type(css("#logbook"), readme_logbook)
  for target in ["Add 4 customers", "Plan"] { tab.click(target) }
  expect tab.texts(css("#opening dd")) == ["KSh 5,000", "KSh 5,000", "KSh 31"]
  expect tab.texts(css("#unserved tbody td:first-child")) == ["08:30", "15:00"]
  tab.click("Try the target")
  expect tab.texts(css("#opening dd")) == ["KSh 8,500", "KSh 1,500", "KSh 81"]

  tab.click("Morning card")
  tab.set_printing(true)
  expect tab.texts(css(".paper section:first-of-type :is(h3, p, dd, li)")) == [
    "Market day",
    "About KSh 81 a day",
    "Serves 4 of 4 customers over 1 day",
    "8,500",
    "1,500",
    "If you closed with 7,000 to 10,000 in cash, open with that. Otherwise swap to the target first.",
    "Stay open all day. A refill trip doesn't pay.",
    "Opening cash from 7,000 to 10,000, in steps of 100, earns within 2% of the target.",
  ]
}

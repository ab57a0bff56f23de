import test_tabs { BrowserTab, css, open_tab }
import ../helpers {
  choose_file, day, enter, example_rows, first_morning, flat_tariff, habits, open_book,
  open_example, row_figures, small_shop,
}
import ../rules/book { Day, Kind }
import ../rules/customer { Shillings }
import ../rules/terms { Terms }

with test_tabs

const rounding = "Round swaps and trips to"

test "a first visit says nothing of rounding, and a wrong sum is refused with what's allowed" {
  tab = open_example(at: "Week")
  enter(tab, rounding, each("0", "10,001", "2.5", ""))
  expect tab.is_visible("{rounding}: Enter whole shillings, from 1 to 10,000.")
  expect tab.value(rounding) == "1" and tab.is_disabled("Undo")
  expect not tab.screen().contains("rounded")
  expect habits(tab) == ["KSh 6,840", "KSh 6,664", "KSh 6,261"]
}

test "rounded to 500, the example's rows follow the sums that she turns, and it says so on paper" {
  tab = open_example(at: "Week")
  enter(tab, rounding, "500")
  rows = row_figures(tab)
  expect [rows[1], rows[5], rows[6]] == [
    "2. Tuesday | 15,750 cash | 84,250 phone | 39,000 cash | 61,000 phone | 889 | 100 | 0 | Swap: Turn 52,500 cash into phone balance",
    "6. March | 92,800 cash | 7,200 phone | 700 cash | 99,300 phone | 1,530 | 200 | 7 | Swap: Turn 51,500 phone balance into cash | Trip at 13:15: Turn 77,000 phone balance into cash",
    "7. Week 1 | 75,200 cash | 24,800 phone | 91,300 cash | 8,700 phone | 1,100 | 100 | 0 | Swap: Turn 74,500 phone balance into cash",
  ]
  expect habits(tab) == ["KSh 6,840", "KSh 6,664", "KSh 6,261"]
  expect tab.is_visible("Swaps and trips are rounded to KSh 500.")
  tab.set_printing(true)
  expect tab.is_visible("Swaps and trips are rounded to KSh 500.") and not tab.is_visible(rounding)
}

fn plan_and_card(tab: BrowserTab) -> List<Text> {
  tab.click("Plan")
  plan = tab.texts(css("main"))
  tab.click("Morning card")
  plan + tab.texts(css("main"))
}

test "Plan and the morning card don't depend on the rounding" {
  tab = open_example()
  tab.click("Payday")
  tab.click("Make the trip")
  before = plan_and_card(tab)
  tab.click("Week")
  enter(tab, rounding, each("500", "10,000"))
  expect tab.screen().contains("are rounded to") and plan_and_card(tab) == before
  expect tab.texts(css(".paper dd")) == ["75,000", "25,000", "93,000", "7,000", "16,000", "84,000"]
}

test "a rounded week with a shut bank is the same in another tab, after a reload and from a file" {
  set_time_limit(120s)
  (tab, second) = (open_example(at: "Week"), open_example(at: "Week"))
  enter(tab, rounding, "500")
  tab.click("Bank shut on 6. March")
  tab.reload()
  tab.click("Shop")
  tab.click("Save to a file")
  other = open_tab("/", browser: "other")
  other.click("Shop")
  choose_file(other, tab.downloads()[0].text())
  for it in [tab, second, other] {
    it.click("Week")
    expect it.value(rounding) == "500" and habits(it) == ["KSh 6,181", "KSh 5,807", "KSh 5,752"]
    expect row_figures(it)[5..] == [
      "6. March | 41,300 cash | 58,700 phone | 50 cash | 99,950 phone | 671 | 0 | 56 | The bank is shut.",
      "7. Week 1 | 75,050 cash | 24,950 phone | 91,150 cash | 8,850 phone | 1,100 | 100 | 0 | Swap: Turn 75,000 phone balance into cash",
    ]
  }
}

test "a blank shop keeps the rounding, and the example has none" {
  tab = open_example(at: "Week")
  enter(tab, rounding, "1,000")
  for target in ["Shop", "Start a blank shop", "Replace", "Week"] { tab.click(target) }
  expect tab.is_visible("Swaps and trips are rounded to KSh 1,000.") and row_figures(tab) == []
  for target in ["Shop", "Load the example", "Replace", "Week"] { tab.click(target) }
  expect tab.value(rounding) == "1" and row_figures(tab) == example_rows
}

// The capital is 10,000, a withdrawal earns 100 and a deposit 60, and a swap costs 50.
fn open_repeated(only: Day, times: Int, terms: Terms, first_cash: Shillings) -> BrowserTab {
  var book = small_shop()
  book.tariff = flat_tariff(100, 60)
  (book.terms, book.swap_fare) = (terms, 50)
  book.kinds = [Kind { id: 1, name: "Market", days: [only] }]
  book.set_first_cash(first_cash)
  for _ in 0..times { book.add_row(1, only.id) }
  open_book(book, at: "Week")
}

// The target is 8,000, with no trip.
fn open_swapping_week() -> BrowserTab {
  only = day(1, "Only", [(540, :withdrawal, 6000), (720, :deposit, 1250)])
  open_repeated(only, 3, Terms { ..small_shop().terms, fare: 500 }, 6000)
}

// The target is 9,000, with a refill of 8,500.
fn open_trip_week() -> BrowserTab {
  only = day(1, "Only", [(540, :withdrawal, 8000), (660, :withdrawal, 7000)])
  open_repeated(only, 1, Terms { minutes: 30, fare: 30, earliest: 600, latest: 600 }, 8300)
}

test "a swap is rounded to the nearest, and a half goes up" {
  tab = open_swapping_week()
  enter(tab, rounding, "1000")
  expect row_figures(tab)[1..] == [
    "2. Only | 8,250 cash | 1,750 phone | 3,500 cash | 6,500 phone | 160 | 50 | 0 | Swap: Turn 7,000 phone balance into cash",
    "3. Only | 8,500 cash | 1,500 phone | 3,750 cash | 6,250 phone | 160 | 50 | 0 | Swap: Turn 5,000 phone balance into cash",
  ]
  expect habits(tab) == ["KSh 380", "KSh 330", "KSh 280"]
  expect tab.attribute(css(".span:nth-child(3) .swap"), "style") == "top: 15%; bottom: 35%;"
}

test "a small swap is turned as it is, and one that's rounded down can cost a customer" {
  tab = open_swapping_week()
  enter(tab, rounding, "5000")
  enter(tab, first_morning, "5999")
  expect row_figures(tab)[0]
    == "1. Only | 8,000 cash | 2,000 phone | 3,250 cash | 6,750 phone | 160 | 50 | 0 | Swap: Turn 2,001 phone balance into cash"
  enter(tab, first_morning, "600")
  expect row_figures(tab)[0]
    == "1. Only | 5,600 cash | 4,400 phone | 6,850 cash | 3,150 phone | 60 | 50 | 1 | Swap: Turn 5,000 phone balance into cash"
  expect habits(tab) == ["KSh 280", "KSh 230", "KSh 180"]
  tab.click(css(".choose b", text: "1. Only"))
  expect tab.texts(css("#unserved td"))
    == ["09:00", "Withdrawal", "KSh 6,000", "Only KSh 5,600 in cash", "KSh 100"]
}

test "a trip's sum is rounded in the row, the chart and the list of the unserved, and can be undone" {
  tab = open_trip_week()
  enter(tab, rounding, "1000")
  at_1000 = row_figures(tab)
  expect at_1000 == [
    "1. Only | 8,300 cash | 1,700 phone | 1,300 cash | 8,700 phone | 200 | 30 | 0 | Trip at 10:00: Turn 8,000 phone balance into cash",
  ]

  enter(tab, rounding, "6000")
  expect row_figures(tab) == [
    "1. Only | 8,300 cash | 1,700 phone | 6,300 cash | 3,700 phone | 100 | 30 | 1 | Trip at 10:00: Turn 6,000 phone balance into cash",
  ]
  expect habits(tab) == ["KSh 70", "KSh 120", "KSh 70"]

  // The hours are 09:00 to 12:00, and she's back at 10:30.
  expect tab.attribute(css(".span .border"), "d") == "M0 17H0V97H50V37H100"
  tab.click(css(".choose b", text: "1. Only"))
  expect tab.texts(css("#unserved td"))
    == ["11:00", "Withdrawal", "KSh 7,000", "Only KSh 6,300 in cash", "KSh 100"]

  tab.click("Undo")
  expect row_figures(tab) == at_1000 and tab.value(rounding) == "1000"
}

// The first trip wants 8,200 of the 9,700 on her phone, and the swap 8,500 of 9,500. Both are
// nearest to 10,400.
test "she never turns more than she has, on a swap or on a trip" {
  tab = open_trip_week()
  enter(tab, rounding, "5200")
  expect tab.texts(css(".notes p")) == ["Trip at 10:00: Turn 5,200 phone balance into cash"]

  // Now the trip wants 2,800, which is nearest to 5,200, but she has only 4,300.
  enter(tab, first_morning, "500")
  expect row_figures(tab) == [
    "1. Only | 5,700 cash | 4,300 phone | 1,500 cash | 8,500 phone | 100 | 80 | 1 | Swap: Turn 5,200 phone balance into cash | Trip at 10:00: Turn 2,800 phone balance into cash",
  ]
}

// The target's sum is nearest to 10,000, and she has 9,900 on the phone.
test "she turns the next multiple down, even if all that she has would have served the customer" {
  only = day(1, "Only", [(540, :withdrawal, 9500)])
  tab = open_repeated(only, 1, Terms { ..small_shop().terms, fare: 500 }, 100)
  enter(tab, rounding, "1000")
  expect row_figures(tab) == [
    "1. Only | 9,100 cash | 900 phone | 9,100 cash | 900 phone | 0 | 50 | 1 | Swap: Turn 9,000 phone balance into cash",
  ]
  expect habits(tab) == ["−KSh 50", "−KSh 50", "KSh 0"]
}

const unrounded_shop = `
  {"stet_version":2,"shop":"Old","capital":10000,
  "tariff":{"bands":[{"from":1,"withdrawal":100,"deposit":60}]},
  "terms":{"minutes":30,"fare":500,"earliest":600,"latest":660},"swap_fare":50,
  "kinds":[{"id":1,"name":"Market","days":[{"id":1,"name":"Only","entries":[
    {"id":1,"customer":{"minute":540,"errand":"withdrawal","amount":6000}},
    {"id":2,"customer":{"minute":720,"errand":"deposit","amount":1250}}]}]}],
  "week":{"first_cash":6000,"rows":[
    {"id":1,"kind_id":1,"day_id":1,"is_bank_shut":false},
    {"id":2,"kind_id":1,"day_id":1,"is_bank_shut":false},
    {"id":3,"kind_id":1,"day_id":1,"is_bank_shut":false}]}}
  `

test "a shop from before there was rounding opens at 1, with the figures that it had" {
  tab = open_trip_week()
  enter(tab, rounding, "1000")
  tab.click("Shop")
  if each(true, false) {
    choose_file(tab, unrounded_shop)
    tab.click("Replace")
  } else {
    tab.store(:local, "book", unrounded_shop)
  }

  tab.click("Week")
  expect tab.value(rounding) == "1" and habits(tab) == ["KSh 380", "KSh 330", "KSh 280"]
  expect tab.texts(css(".notes span"))
    == ["Turn 6,750 phone balance into cash", "Turn 4,750 phone balance into cash"]
}

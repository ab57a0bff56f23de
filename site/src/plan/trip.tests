import test_tabs { BrowserTab, css }
import ../helpers { day, flat_tariff, open_book, open_small_shop, small_shop }
import ../rules/customer { Shillings }

with test_tabs

// Staying open with 9,000 in cash, May earns 100 + 10 and June 100 + 20.
fn open_payday() -> BrowserTab {
  tab = open_small_shop()
  tab.click("Payday")
  tab.type("Opening cash", "90")
  tab
}

fn verdict(tab: BrowserTab) -> Text { tab.texts(css(".verdict"))[0] }

test "the best trip is named before it's tried, and each departure has a bar" {
  tab = open_payday()
  expect verdict(tab)
    == "Yes. With this opening split, the best time to leave is 10:15, which adds KSh 20 a day."

  // Over both days, the five departures gain 30, 40, 20, 20 and 40, and the earlier of a tie is
  // taken.
  bars =
    [2, 3, 4].map(at => tab.attribute(css(".bars span:nth-child({at}) .gains"), "style") else "")
  expect bars == ["top: 25%; height: 75%;", "top: 0%; height: 100%;", "top: 50%; height: 50%;"]
}

test "a customer who comes during the trip is lost, and the sums say what that costs" {
  tab = open_payday()
  tab.type("Time to leave", "0")
  expect tab.is_checked("Make the trip")
  expect verdict(tab)
    == "Yes. With this opening split, closing from 10:00 to 10:30 adds KSh 15 a day."
  expect tab.texts(css("#trip dd")) == ["+KSh 50", "−KSh 5", "−KSh 30", "+KSh 15"]
  expect tab.is_visible("It pays on 1 of 2 days. On average it's worth a fare of up to KSh 44.")
  expect tab.texts(css("#opening dd"))[2] == "KSh 130"
  expect tab.texts(css(".summary small")) == ["KSh 170", "1 not served", "KSh 90", "All served"]
  expect tab.texts(css("#unserved tbody td"))
    == ["10:10", "Deposit", "KSh 500", "Closed for the trip", "KSh 10"]

  // Any refill from 8,000 up would do, so she comes back with 9,000.
  expect tab.texts(css(".refill > p")) == ["Back with 9,000 cash and 1,000 phone"]
  expect tab.attribute(css(".plot .border"), "d") == "M0 10H0V100H50V10H83.33V90H100"
  expect tab.attribute(css(".closed"), "style") == "left: 33.33%; right: 50%;"
}

test "with a trip, both sliders are colored by what the trip would earn" {
  tab = open_payday()
  tab.type("Time to leave", "0")
  expect tab.texts(css(".legend")) == ["KSh 30 130 a day", "KSh 70 130 a day"]
}

test "too small a refill wastes the trip, until another time is chosen" {
  tab = open_payday()
  tab.type("Time to leave", "0")
  tab.type("Cash after the trip", "79")
  expect verdict(tab)
    == "No. With this opening split, closing from 10:00 to 10:30 loses KSh 35 a day."
  expect tab.is_visible("It pays on 0 of 2 days. On average it wouldn't pay even if it were free.")
  tab.type("Time to leave", "1")
  expect tab.texts(css("#trip dd"))[3] == "+KSh 20"
}

test "the switch makes the best trip, and another kind of day starts without one" {
  tab = open_payday()
  tab.click("Make the trip")
  expect tab.texts(css("#opening dd"))[2] == "KSh 135"
  tab.click("Make the trip")
  expect tab.texts(css("#opening dd"))[2] == "KSh 115"

  tab.click("Make the trip")
  tab.click("Payday")
  expect tab.is_checked("Make the trip")
  tab.click("Market")
  expect not tab.is_checked("Make the trip")
}

// Staying open with 6,000 earns 200 over both days. Leaving at 10:00 loses Tuesday's deposit of 10,
// but a refill of 4,000 serves everyone else, which wins back 20. The fares come to 60.
test "a trip that loses money hangs below the line" {
  tab = open_small_shop()
  tab.type("Opening cash", "60")
  tab.click("Make the trip")
  expect tab.texts(css("#trip dd")) == ["+KSh 10", "−KSh 5", "−KSh 30", "−KSh 25"]
  expect tab.count(css(".bars .gains")) == 0

  // No departure does worse than losing both fares, as 10:15 does.
  bars =
    [1, 2].map(at => tab.attribute(css(".bars span:nth-of-type({at}) .loses"), "style") else "")
  expect bars[0].starts_with("top: 0%; height: 83.3") and bars[1] == "top: 0%; height: 100%;"
}

test "a trip that only pays its fare breaks even" {
  var book = small_shop()
  book.terms.fare = 50
  tab = open_book(book)
  tab.click("Payday")
  tab.type("Opening cash", "90")
  expect verdict(tab)
    == "No. With this opening split, the best time to leave is 10:15, which only breaks even."
}

// A refill serves one more customer in three days, and that earns this commission.
fn open_close_call(commission: Shillings, fare: Shillings) -> BrowserTab {
  var book = small_shop()
  book.terms.fare = fare
  book.tariff = flat_tariff(commission, 0)
  book.kinds[0].days = [
    day(1, "Busy", [(690, :withdrawal, 9000)]),
    day(2, "Quiet", [(540, :deposit, 10)]),
    day(3, "Wet", [(540, :deposit, 10)]),
  ]
  open_book(book)
}

test "a gain that the average rounds away is still called a gain" {
  tab = open_close_call(1, 0)
  expect verdict(tab)
    == "Yes. With this opening split, the best time to leave is 10:00, which adds less than KSh 1 a day."
  expect tab.is_visible("That earns less than KSh 1 a day more than this plan.")
}

test "a loss that the average rounds away is still called a loss" {
  expect verdict(open_close_call(2, 1))
    == "No. With this opening split, the best time to leave is 10:00, which loses less than KSh 1 a day."
}

test "the verdict's words go by what a trip earns exactly, however the average rounds" {
  (commission, is_made) = (each(0..=6), each(false, true))
  tab = open_close_call(commission, 1)
  if is_made { tab.click("Make the trip") }
  after_fares = commission - 3
  expect ["adds", "breaks even", "loses"].map(words => verdict(tab).contains(words))
    == [after_fares > 0, after_fares == 0, after_fares < 0]
}

// Nobody comes between 09:00 and 11:30, so all five departures earn the same.
test "where departures tie, the trip that's suggested is the target's" {
  var book = small_shop()
  book.kinds[0].days = [day(1, "Fees", [(540, :deposit, 8000), (690, :deposit, 7000)])]
  tab = open_book(book)
  tab.type("Opening cash", "10")
  expect tab.texts(css("#advice .plan"))
    == ["Open with 1,000 cash and 9,000 phone, and leave at 10:00 to refill."]
  expect verdict(tab)
    == "Yes. With this opening split, the best time to leave is 10:00, which adds KSh 30 a day."
  tab.click("Make the trip")
  expect tab.is_visible("This plan is the target.")
}

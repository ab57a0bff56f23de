import test_tabs { css }
import ../helpers { open_book, small_shop }
import ../rules/book { Day }
import ../rules/week { Row }

with test_tabs

// The hours are 09:00 to 12:00. Tuesday closes with 4,000, a blank day passes that on, and May
// swaps to 9,500. Its trip is from 10:15 to 10:45, and brings back 9,000.
test "the chart joins each day to the last, and marks the swap and the trip" {
  var book = small_shop()
  book.kinds[1].days.push(Day { id: 3, name: "Blank" })
  book.week.rows = [
    Row { id: 1, kind_id: 1, day_id: 1, is_bank_shut: true },
    Row { id: 2, kind_id: 2, day_id: 3 },
    Row { id: 3, kind_id: 2, day_id: 1 },
  ]
  tab = open_book(book, at: "Week")
  expect tab.texts(css(".strip .label")) == ["1. Tuesday", "2. Blank", "3. May"]
  expect [1, 2, 3].map(at => tab.attribute(css(".span:nth-child({at}) .border"), "d") else "")
    == ["M0 50H33.33V30H66.67V60H100", "M0 60H100", "M0 5H0V95H38.89V90H58.33V10H83.33V90H100"]
  expect tab.count(css(".strip .swap")) == 1 and tab.count(css(".strip .trip")) == 1
  expect tab.attribute(css(".span:nth-child(3) .swap"), "style") == "top: 5%; bottom: 40%;"
  expect tab.attribute(css(".span:nth-child(3) .trip"), "style") == "left: 41.67%; right: 41.67%;"

  tab.click("Bank shut on 3. May")
  expect tab.count(css(".strip :is(.swap, .swap-sign, .trip)")) == 0
}

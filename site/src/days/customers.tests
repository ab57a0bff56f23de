import test_tabs { BrowserTab, css, open_tab }
import ../helpers {
  cell, cell_showing, edit_cell, enter, in_chromium, open_example, open_small_shop, small_shop,
  stored_book, type_in_cell,
}
import ../rules/example

with test_tabs

fn cells(tab: BrowserTab) -> Text {
  tab.texts(css("#customers tbody td")).filter(text => text != "").join(" ")
}

test "a customer is added once, in their place by the clock" {
  tab = open_small_shop(at: "Days")
  tab.type("Arrives at", "9.30")
  tab.type("Wants a", "Deposit")
  enter(tab, "Amount, in KSh", "1,250")
  expect tab.is_visible("Added a deposit of KSh 1,250 at 09:30.") and tab.is_focused("Arrives at")

  tab.click("Add customer")
  expect tab.is_visible("Enter a time, such as 09:30 or 2:30 pm, and an amount.")
  expect cells(tab)
    == "09:00 Withdrawal KSh 6,000 09:30 Deposit KSh 1,250 10:00 Deposit KSh 2,000 11:00 Withdrawal KSh 3,000"
}

test "a corrected time changes who can be served" {
  tab = open_small_shop(at: "Days")
  edit_cell(tab, "10:00", "8:15 am")
  edit_cell(tab, "11:00", "25:00")
  tab.press("escape")
  expect cells(tab)
    == "08:15 Deposit KSh 2,000 09:00 Withdrawal KSh 6,000 11:00 Withdrawal KSh 3,000"
  tab.click("Plan")
  expect tab.texts(css(".summary small"))[0] == "KSh 110"
}

test "only the ticked customers of the chosen day are removed" {
  tab = open_small_shop(at: "Days")
  tab.click(css("#customers thead input"))
  tab.click(css("b", text: "Friday"))
  expect tab.is_disabled("Remove ticked")
  tab.click(css("#customers tbody input[aria-label*='10:30']"))
  tab.click("Remove ticked")
  expect cells(tab) == "09:15 Deposit KSh 1,000 11:40 Deposit KSh 7,000"
  expect tab.texts(css(".day-list small")) == ["3 customers", "2 customers"]
}

// Other days, and the other kind's, have customers with the same ids.
test "a correction changes one cell of one customer, and nothing else that's saved" {
  tab = open_small_shop(at: "Days")
  var expected = small_shop()
  edit_cell(tab, "KSh 3,000", "3500")
  expected.kinds[0].days[0].entries[2].customer.amount = 3500
  expect stored_book(tab) == expected

  tab.click("Payday")
  tab.click(css("b", text: "June"))
  edit_cell(tab, "09:10", "2:05 pm")
  expected.kinds[1].days[1].entries[0].customer.minute = 845
  expect stored_book(tab) == expected
}

test "two tabs that add customers in turn keep each other's" {
  (first, second) = (open_small_shop(at: "Days"), open_tab("/"))
  second.click("Days")
  for tab in [first, second] { tab.type("Arrives at", "12:00") }
  enter(first, "Amount, in KSh", "111")
  enter(second, "Amount, in KSh", "222")
  entries = stored_book(first)?.kinds[0].days[0].entries else panic("the book is saved")
  expect entries.map(entry => (entry.id, Int(entry.customer.amount)))
    == [(1, 6000), (2, 2000), (3, 3000), (4, 111), (5, 222)]
  expect cells(first) == cells(second)
}

test "a cell that was left open doesn't undo another tab's correction" {
  (first, second) = (open_small_shop(at: "Days"), open_tab("/"))
  type_in_cell(first, cell_showing("KSh 3,000"), "3500")
  second.click("Days")
  edit_cell(second, "11:00", "11:40")
  first.press("enter")
  expect cells(second)
    == "09:00 Withdrawal KSh 6,000 10:00 Deposit KSh 2,000 11:40 Withdrawal KSh 3,500"
}

test "a double click opens the cell that's under it, when the grid runs off the screen" {
  tab = open_example(at: "Days")
  tab.double_click(cell_showing("07:04"))
  expect tab.value(css("td input:focus")) == "07:04"
}

test "an amount can be typed with its comma, but not with one in the wrong place" {
  tab = open_small_shop(at: "Days")
  edit_cell(tab, "KSh 2,000", "6,000")
  edit_cell(tab, "KSh 3,000", "25,00")
  tab.press("escape")
  expect cells(tab)
    == "09:00 Withdrawal KSh 6,000 10:00 Deposit KSh 6,000 11:00 Withdrawal KSh 3,000"
}

test "amounts are sorted by their size, and not by their first digits" {
  tab = open_small_shop(at: "Days")
  edit_cell(tab, "KSh 2,000", "10,000")
  edit_cell(tab, "KSh 3,000", "900")
  tab.click("Amount")
  expect cells(tab)
    == "11:00 Withdrawal KSh 900 09:00 Withdrawal KSh 6,000 10:00 Deposit KSh 10,000"
}

test "a double click opens its customer's amount, though it ends an edit that moves them" {
  tab = in_chromium(open_example(at: "Days"))
  type_in_cell(tab, cell_showing("07:04"), "07:40")
  type_in_cell(tab, cell(0, 3), "9000")
  tab.press("enter")

  var expected = example.shop()
  edit customer = expected.kinds[0].days[0].entries[0].customer
  (customer.minute, customer.amount) = (460, 9000)
  expect stored_book(tab) == expected
}

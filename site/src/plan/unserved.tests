import test_tabs { css }
import ../helpers { open_small_shop }

with test_tabs

test "the table lists who was turned away on the chosen day, and why" {
  tab = open_small_shop()
  tab.type("Opening cash", "25")
  tab.click(css("[role=tab] b", text: "Friday"))
  expect tab.texts(css("#unserved header > *"))
    == ["Who wasn't served: Friday", "2 of 3 customers, worth KSh 80 in commission"]
  expect tab.texts(css("#unserved tbody td")) == [
    "10:30", "Withdrawal", "KSh 4,000", "Only KSh 3,500 in cash", "KSh 20",
    "11:40", "Deposit", "KSh 7,000", "Only KSh 6,500 on the phone", "KSh 60",
  ]

  tab.type("Opening cash", "50")
  expect tab.is_visible("Everyone was served in full.")
}

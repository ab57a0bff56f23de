import test_tabs { css }
import ../helpers { open_small_shop }

with test_tabs

test "a crowd is refused until it makes sense, and then shows in its hour" {
  tab = open_small_shop(at: "Days")
  tab.click("Add a crowd")
  tab.type("How many", "")
  tab.click("Add them")
  expect tab.is_visible("Say how many customers come.")

  tab.type("How many", "4")
  tab.type("Each wants a", "Deposit")
  tab.type("Arriving from", "11:10")
  tab.click("Add them")
  expect tab.is_visible("The last arrival can't be before the first.")

  tab.type("Until", "11:50")
  tab.type("Largest, in KSh", "499")
  tab.click("Add them")
  expect tab.is_visible("The largest amount can't be below the smallest.")

  tab.type("Largest, in KSh", "500")
  tab.click("Add them")
  expect tab.texts(css(".day-list small")) == ["7 customers", "3 customers"]
  expect tab.texts(css(".demand span"))
    == ["Withdrawals need KSh 9,000 in cash", "Deposits need KSh 4,000 on the phone"]
  expect tab.texts(css(".hours small")) == ["09", "10", "11"]
  expect tab.attribute(css(".hours div:last-child .withdrawals"), "style") == "height: 50%;"
  expect tab.attribute(css(".hours div:last-child .deposits"), "style") == "height: 33%;"
}

import test_tabs { css }
import ../helpers { open_small_shop }

with test_tabs

test "trying the target moves the slider there" {
  tab = open_small_shop()
  expect tab.texts(css("#advice p")) == [
    "Open with 6,000 cash and 4,000 phone, and stay open all day.",
    "If you closed with exactly 6,000 in cash, open with that. Otherwise swap to the target first.",
    "That earns KSh 40 a day more than this plan.",
  ]
  tab.click("Make the trip")
  tab.click("Try the target")
  expect tab.texts(css("#opening dd")) == ["KSh 6,000", "KSh 4,000", "KSh 100"]
  expect tab.is_visible("This plan is the target.") and not tab.is_checked("Make the trip")
}

test "a target that has a trip makes that trip" {
  tab = open_small_shop()
  tab.click("Payday")
  expect tab.texts(css("#advice .plan"))
    == ["Open with 9,500 cash and 500 phone, and leave at 10:15 to refill."]
  tab.click("Try the target")
  expect tab.texts(css("#opening dd")) == ["KSh 9,500", "KSh 500", "KSh 135"]
  tab.type("Opening cash", "100")
  expect tab.is_visible("This plan earns just as much.")
}

test "trying the target also puts back a refill that was moved" {
  tab = open_small_shop()
  tab.click("Payday")
  tab.click("Try the target")
  tab.type("Cash after the trip", "10")
  expect not tab.is_visible("This plan is the target.")
  tab.click("Try the target")
  expect tab.texts(css(".refill > p")) == ["Back with 9,000 cash and 1,000 phone"]
  expect tab.is_visible("This plan is the target.")
}

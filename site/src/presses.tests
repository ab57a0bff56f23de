// A press leaves the field that was being typed in, and what was typed may then move the page.
import test_tabs
import ./helpers { habits, open_example }

with test_tabs

const first_morning = "Cash on the first morning, in KSh"

test "a click ticks “Bank shut” straight after the first morning's cash is typed" {
  tab = open_example("Week")
  tab.type(first_morning, "90000")
  tab.click("Bank shut on 6. March")
  expect habits(tab) == ["KSh 6,203", "KSh 5,815", "KSh 5,604"]
}

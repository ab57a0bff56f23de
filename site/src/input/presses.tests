// A press leaves the field that was being typed in, and what was typed may then move the page.
import test_tabs { BrowserTab, css }
import ../helpers { cell_showing, first_morning, habits, in_chromium, open_example, type_in_cell }

with test_tabs

test "a click ticks “Bank shut” straight after the first morning's cash is typed" {
  tab = in_chromium(open_example(at: "Week"))
  tab.type(first_morning, "90000")
  tab.click("Bank shut on 6. March")
  expect habits(tab) == ["KSh 6,203", "KSh 5,815", "KSh 5,604"]
}

// Each is a press on a control that moves when the entry before it is kept.
table Press     | screen: Str | control: Str {
  shut_bank     | "Week"      | "Bank shut on 2. Tuesday"
  remove_row    | "Week"      | "Remove 3. Wednesday"
  add_row       | "Week"      | "Add to the week"
  tick_customer | "Days"      | "Select 07:15"
  paste_logbook | "Days"      | "Paste a logbook"
  tick_band     | "Shop"      | "Select 501"
}

fn Press.type_entry(self, tab: BrowserTab) {
  match self {
    :shut_bank | :remove_row | :add_row => tab.type(first_morning, "0")
    :tick_customer => type_in_cell(tab, cell_showing("07:04"), "07:40")
    :paste_logbook => type_in_cell(tab, cell_showing("07:04"), "05:00")
    :tick_band => type_in_cell(tab, cell_showing("101"), "2000")
  }
}

fn outcome(tab: BrowserTab) -> (Text?, List<Text>) {
  (tab.stored(:local, "book"), tab.texts(css("tbody tr:has(:checked), .details, dialog h2")))
}

test "a press on a control does the same whether or not Enter ended the entry before it" {
  set_time_limit(120s)
  (press, is_finger) = (each(Press.all), each(false, true))
  outcomes = [true, false].map(is_entered => {
    tab = in_chromium(open_example(at: press.screen))
    press.type_entry(tab)
    if is_entered { tab.press("enter") }
    if is_finger { tab.tap(press.control) } else { tab.click(press.control) }
    found = outcome(tab)
    tab.store(:local, "book", none)
    tab.close()
    found
  })

  expect outcomes[1] == outcomes[0]
}

test "a press that slides off its control does nothing" {
  tab = in_chromium(open_example(at: "Week"))
  tab.hover("Remove 1. Monday")
  tab.pointer_down()
  tab.point_at("Remove 1. Monday", -300.0, 0.0)
  tab.pointer_up()
  expect tab.is_disabled("Undo")
}

test "a press that slides off its control doesn't give it the focus" {
  tab = in_chromium(open_example(at: "Days"))
  tab.type("Arrives at", "12:00")
  tab.type("Amount, in KSh", "500")
  tab.hover("Add a crowd")
  tab.pointer_down()
  tab.point_at("Add a crowd", 10.0, -60.0)
  tab.pointer_up()
  expect tab.is_focused("Amount, in KSh") and not tab.is_visible("Add them")
}

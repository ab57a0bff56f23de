import test_tabs { BrowserTab, css, open_tab, wait }
import ../helpers { enter, in_chromium, open_example, open_small_shop, stored_book }
import ../rules/customer { Customer }

with test_tabs

fn figures(tab: BrowserTab) -> List<Text> {
  tab.click("Plan")
  tab.texts(css("#opening dd"))
}

test "a new capital is divided to the shilling, and is still there after a reload" {
  tab = open_small_shop(at: "Shop")
  enter(tab, "Working capital, in KSh", "20,001")
  tab.reload()
  expect figures(tab) == ["KSh 10,000", "KSh 10,001", "KSh 110"]
}

test "a split and a trip that were being tried are fitted to a smaller capital" {
  tab = open_small_shop()
  tab.type("Opening cash", "90")
  tab.click("Make the trip")
  tab.type("Cash after the trip", "100")
  tab.click("Shop")
  enter(tab, "Working capital, in KSh", "4000")
  expect figures(tab)[..2] == ["KSh 4,000", "KSh 0"]
  expect tab.texts(css(".refill > p")) == ["Back with 4,000 cash and 0 phone"]
}

test "a trip that was being tried moves to the nearer end of the new hours" {
  tab = open_small_shop()
  tab.type("Time to leave", "1")
  tab.click("Shop")
  tab.type("Earliest time to leave", "10:30")
  tab.click("Plan")
  expect tab.has_text(css(".verdict"), "closing from 10:30 to 11:00")

  tab.type("Time to leave", "2")
  tab.click("Shop")
  tab.type("Latest time to leave", "10:45")
  tab.click("Plan")
  expect tab.has_text(css(".verdict"), "closing from 10:45 to 11:15")
}

test "a capital that makes no sense isn't kept" {
  tab = open_small_shop(at: "Shop")
  for typed in ["", "0", "-5", "12.5", "lots", "10000001"] {
    enter(tab, "Working capital, in KSh", typed)
    expect tab.is_disabled("Undo")
  }

  expect figures(tab)[..2] == ["KSh 5,000", "KSh 5,000"]
}

test "the capital takes a sum as the page writes it, and a logbook takes its other forms too" {
  capital = "Working capital, in KSh"
  tab = in_chromium(open_example(at: "Shop"))
  for typed in ["80000/=", "80000.00", "KES 80,000"] {
    enter(tab, capital, typed)
    expect tab.is_visible("{capital}: Enter whole shillings, from 1 to 10,000,000.")
    expect tab.is_disabled("Undo")
    tab.click("Dismiss")
  }

  enter(tab, capital, "KSh 80,000")
  expect stored_book(tab)?.capital == 80_000

  for target in ["Days", "Add a blank day", "Paste a logbook"] { tab.click(target) }
  tab.type(css("#logbook"), "9:00 weka 80000/=\n9:05 weka 80000.00\n9:10 weka KES 80,000")
  tab.click("Add 3 customers")
  expect stored_book(tab)?.kinds[0].days[4].customers()
    == [540, 545, 550].map(minute => Customer { minute, errand: :deposit, amount: 80_000 })
}

test "a number that's refused says what's allowed, and both ends of that are taken" {
  (field, allowed, refused, ends) = each(
    (
      "Working capital, in KSh",
      "shillings, from 1 to 10,000,000",
      ["0", "10000001"],
      ["1", "10000000"],
    ),
    ("Minutes closed", "minutes, from 5 to 480", ["4", "481"], ["5", "480"]),
    (
      "Return fare, in KSh",
      "shillings, from 0 to 10,000,000",
      ["-1", "10000001"],
      ["0", "10000000"],
    ),
    (
      "Fare for a morning swap",
      "shillings, from 0 to 10,000,000",
      ["-1", "10000001"],
      ["0", "10000000"],
    ),
  )
  tab = open_small_shop(at: "Shop")
  for typed in [refused[0], refused[1], "", "lots", "12.5"] {
    enter(tab, field, typed)
    expect tab.is_visible("{field}: Enter whole {allowed}.") and tab.is_disabled("Undo")
    expect not tab.has_text(css("body"), "isn't valid")
    wait(11s)
    expect tab.count(css(".toast")) == 0
  }

  for typed in ends {
    enter(tab, field, typed)
    expect tab.value(field) == typed and tab.count(css(".toast")) == 0
  }
}

test "the trip's terms change the advice" {
  tab = open_small_shop(at: "Shop")
  enter(tab, "Minutes closed", "20")
  enter(tab, "Return fare, in KSh", "45")

  // The earliest time is pulled back by a latest that passes it.
  tab.type("Earliest time to leave", "11:00")
  tab.type("Latest time to leave", "10:30")
  expect tab.value("Earliest time to leave") == tab.value("Latest time to leave")
  tab.click("Morning card")
  expect tab.is_visible("Leave at 10:30 and be back by 10:50 with 9,000 cash and 1,000 phone.")
  expect tab.is_visible("About KSh 120 a day")
}

test "a change can be undone and redone" {
  tab = open_small_shop(at: "Shop")
  expect tab.is_disabled("Undo")
  enter(tab, "Shop name", " Duka la Amina ")
  enter(tab, "Shop name", "  ")
  expect tab.value("Shop name") == "Duka la Amina"
  tab.click("Undo")
  expect tab.value("Shop name") == "Test shop" and tab.is_disabled("Undo")
  tab.click("Redo")
  expect tab.value("Shop name") == "Duka la Amina"
}

test "Undo doesn't erase what another tab has done since" {
  first = open_small_shop(at: "Shop")
  enter(first, "Shop name", "Duka")
  second = open_tab("/")
  second.click("Shop")
  enter(second, "Minutes closed", "60")
  expect first.value("Minutes closed") == "60" and first.is_disabled("Undo")
}

import test_tabs { BrowserTab, css }
import ../helpers {
  enter, example_rows, first_morning, habits, open_book, open_example, row_figures, small_shop,
}
import ../rules/week { Row }

with test_tabs

test "the example's week has each day's figures, what to carry, and what each habit earns" {
  tab = open_example(at: "Week")
  expect row_figures(tab) == example_rows
  expect tab.texts(css(".choose small"))
    == List.filled(5, Text("School fee week")) + ["Payday", "Market day"]
  expect tab.texts(css("#habits dt"))
    == ["Following the card", "Swapping whenever she isn't at the target", "Never swapping"]
  expect tab.texts(css("#habits dd"))
    == ["KSh 6,840", "15 not served", "KSh 6,664", "7 not served", "KSh 6,261", "62 not served"]
  expect tab.texts(css(".made-up")) == [
    "School fee week · Includes 330 made-up customers from the example",
    "Payday · Includes 432 made-up customers from the example",
    "Market day · Includes 304 made-up customers from the example",
  ]
}

test "with the made-up customers gone, each day says so, costs nothing and passes the till on" {
  tab = open_example()
  tab.click("enter your own days")
  tab.click("Week")
  expect row_figures(tab).map(row => Text(row.cut('|').1 else "")) == List.filled(
    7,
    Text(
      " 50,000 cash | 50,000 phone | 50,000 cash | 50,000 phone | 0 | 0 | 0 | This day has no customers."
    ),
  )
  expect habits(tab) == ["KSh 0", "KSh 0", "KSh 0"] and not tab.is_visible(css(".made-up"))
}

test "the first morning can't have more than the capital, and falls with it" {
  tab = open_example(at: "Week")
  enter(tab, first_morning, "100,001")
  expect tab.is_visible("{first_morning}: Enter whole shillings, from 0 to 100,000.")
  expect tab.value(first_morning) == "50000" and tab.is_disabled("Undo")

  tab.click("Shop")
  enter(tab, "Working capital, in KSh", "40,000")
  tab.click("Week")
  expect tab.is_visible("She starts with 40,000 in cash and 0 on the phone.")
  expect habits(tab)[0] == "KSh 5,393"
  enter(tab, first_morning, "0")
  expect tab.is_visible("She starts with 0 in cash and 40,000 on the phone.")
}

// Tuesday can't swap, so its first withdrawal is turned away, and it closes with 4,000. May swaps
// to 9,500, and has 1,000 left for its trip.
fn open_two_days() -> BrowserTab {
  var book = small_shop()
  book.week.rows = [
    Row { id: 1, kind_id: 1, day_id: 1, is_bank_shut: true },
    Row { id: 2, kind_id: 2, day_id: 1 },
  ]
  open_book(book, at: "Week")
}

test "choosing a row lists who wasn't served on that day, and why" {
  tab = open_two_days()
  expect row_figures(tab) == [
    "1. Tuesday | 5,000 cash | 5,000 phone | 4,000 cash | 6,000 phone | 30 | 0 | 1 | The bank is shut.",
    "2. May | 9,500 cash | 500 phone | 1,000 cash | 9,000 phone | 210 | 55 | 0 | Swap: Turn 5,500 phone balance into cash | Trip at 10:15: Turn 8,000 phone balance into cash",
  ]
  expect not tab.is_visible(css("#unserved"))
  tab.click(css(".choose b", text: "1. Tuesday"))
  expect tab.texts(css("#unserved td"))
    == ["09:00", "Withdrawal", "KSh 6,000", "Only KSh 5,000 in cash", "KSh 100"]
  tab.click(css(".choose b", text: "2. May"))
  expect tab.is_visible("Who wasn't served: May") and tab.is_visible("Everyone was served in full.")
  tab.click(css(".choose b", text: "2. May"))
  expect not tab.is_visible(css("#unserved"))
}

test "the printed week has its figures, chart, notices and shut banks, and none of the controls" {
  tab = open_example(at: "Week")
  tab.click("Bank shut on 3. Wednesday")
  tab.click(css(".choose b", text: "1. Monday"))
  controls = [
    "Print",
    "Plan",
    first_morning,
    "Add to the week",
    "Move 2. Tuesday",
    "Remove 2. Tuesday",
    "Bank shut on 2. Tuesday",
    "Who wasn't served: Monday",
  ]
  figures = row_figures(tab)
  expect controls.all(it => tab.is_visible(it))

  tab.set_printing(true)
  expect controls.filter(it => tab.is_visible(it)) == []
  expect row_figures(tab) == figures and tab.is_visible("The bank is shut.")
  expect habits(tab)[0] == "KSh 6,840" and tab.is_visible(css(".strip"))
  for count in [330, 432, 304] {
    expect tab.is_visible("Includes {count} made-up customers from the example")
  }
}

test "nothing that's pressed at random on the week makes the page panic" {
  set_time_limit(120s)
  open_two_days().run_random_steps(60)
}

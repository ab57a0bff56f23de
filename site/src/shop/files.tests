import test_tabs { css, open_tab }
import ../helpers { choose_file, open_shop, small_shop }

with test_tabs

test "a file that's opened over the example takes its place" {
  tab = open_tab("/")
  tab.click("Shop")
  choose_file(tab, json.encode(small_shop()))
  expect tab.value("Shop name") == "Test shop"
  tab.click("Save to a file")
  expect tab.downloads().map(file => json.try_decode<Book>(file.text())) == [some(small_shop())]
}

test "a file that breaks a rule is refused" {
  tab = open_shop()
  tab.click("Shop")
  choose_file(tab, json.encode(small_shop()).replace(`"amount":6000`, `"amount":-6000`))
  expect tab.is_visible("That file isn't a shop that was saved from this page.")
  expect tab.is_disabled("Undo")
}

test "a blank shop is started only after a yes, and keeps the kinds of day" {
  tab = open_shop()
  tab.click("Shop")
  tab.click("Start a blank shop")
  tab.click("Cancel")
  expect tab.value("Shop name") == "Test shop"
  tab.click("Start a blank shop")
  tab.click("Replace")
  tab.click("Plan")
  expect tab.is_visible("No customers have been entered for Market yet.")
}

test "another shop starts with none of the plan that was being tried" {
  tab = open_tab("/")
  tab.type("Opening cash", "9")
  tab.click("Make the trip")
  tab.click("Shop")
  choose_file(tab, json.encode(small_shop()))
  tab.click("Plan")
  expect tab.texts(css("#opening dd")) == ["KSh 5,000", "KSh 5,000", "KSh 60"]
  expect not tab.is_checked("Make the trip")
}

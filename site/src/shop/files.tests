import test_tabs { css }
import ../helpers { choose_file, enter, open_example, open_small_shop, small_shop }

with test_tabs

test "a file that's opened over the example takes its place" {
  tab = open_example(at: "Shop")
  choose_file(tab, json.encode(small_shop()))
  expect tab.value("Shop name") == "Test shop"
  tab.click("Save to a file")
  expect tab.downloads().map(file => json.try_decode<Book>(file.text())) == [some(small_shop())]
}

test "a file that breaks a rule is refused" {
  tab = open_small_shop(at: "Shop")
  choose_file(tab, json.encode(small_shop()).replace(`"amount":6000`, `"amount":-6000`))
  expect tab.is_visible("That file isn't a shop that was saved from this page.")
  expect tab.is_disabled("Undo")
}

test "a blank shop is started only after a yes, and keeps the kinds of day" {
  tab = open_small_shop(at: "Shop")
  tab.click("Start a blank shop")
  tab.click("Cancel")
  expect tab.value("Shop name") == "Test shop"
  tab.click("Start a blank shop")
  tab.click("Replace")
  tab.click("Plan")
  expect tab.is_visible("No customers have been entered for Market yet.")
}

test "another shop starts with none of the plan that was being tried" {
  tab = open_example()
  tab.type("Opening cash", "9")
  tab.click("Make the trip")
  tab.click("Shop")
  choose_file(tab, json.encode(small_shop()))
  tab.click("Plan")
  expect tab.texts(css("#opening dd")) == ["KSh 5,000", "KSh 5,000", "KSh 60"]
  expect not tab.is_checked("Make the trip")
}

// Both are served with 6,000 to 11,345 in cash, and the slider moves in steps of 200.
const older_shop = `
  {"shop":"Old","capital":12345,"tariff":{"bands":[{"from":1,"withdrawal":100,"deposit":60}]},
  "terms":{"minutes":45,"fare":30,"earliest":480,"latest":1020},
  "kinds":[{"id":1,"name":"Market day","days":[{"id":1,"name":"Week 1","entries":[
    {"id":1,"customer":{"minute":540,"errand":"withdrawal","amount":6000}},
    {"id":2,"customer":{"minute":541,"errand":"deposit","amount":7000}}]}]}]}
  `

test "a shop from before there were swaps keeps its target, and has the trip's fare and no week" {
  tab = open_example(at: "Shop")
  if each(true, false) {
    choose_file(tab, older_shop)
  } else {
    tab.store(:local, "book", older_shop)
  }

  expect tab.value("Fare for a morning swap") == "30"
  tab.click("Morning card")
  expect tab.texts(css(".paper dd")) == ["8,600", "3,745"]
  tab.click("Week")
  expect tab.is_visible("The week has no days yet.")
    and tab.value("Round swaps and trips to") == "1"
  expect tab.is_visible("She starts with 6,172 in cash and 6,173 on the phone.")

  // From then on the two fares are separate.
  tab.click("Shop")
  enter(tab, "Return fare, in KSh", "70")
  tab.reload()
  tab.click("Shop")
  expect tab.value("Fare for a morning swap") == "30" and tab.value("Return fare, in KSh") == "70"
}

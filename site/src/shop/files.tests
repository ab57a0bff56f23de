import test_tabs { css }
import ../helpers {
  choose_file, enter, first_morning, habits, in_chromium, open_example, open_small_shop, small_shop,
  stored_book,
}

with test_tabs

test "a file that's opened over the example takes its place" {
  tab = open_example(at: "Shop")
  choose_file(tab, json.encode(small_shop()))
  expect tab.value("Shop name") == "Test shop"
  tab.click("Save to a file")
  expect tab.downloads().map(file => json.try_decode<Book>(file.text())) == [some(small_shop())]
}

test "a file that breaks a rule is refused" {
  tab = open_small_shop(at: "Shop")
  choose_file(tab, json.encode(small_shop()).replace(`"amount":6000`, `"amount":-6000`))
  expect tab.is_visible("That file isn't a shop that was saved from this page.")
  expect tab.is_disabled("Undo")
}

test "a blank shop is started only after a yes, and keeps the kinds of day" {
  tab = open_small_shop(at: "Shop")
  tab.click("Start a blank shop")
  tab.click("Cancel")
  expect tab.value("Shop name") == "Test shop"
  tab.click("Start a blank shop")
  tab.click("Replace")
  tab.click("Plan")
  expect tab.is_visible("No customers have been entered for Market yet.")
}

test "another shop starts with none of the plan that was being tried" {
  tab = open_example()
  tab.type("Opening cash", "9")
  tab.click("Make the trip")
  tab.click("Shop")
  choose_file(tab, json.encode(small_shop()))
  tab.click("Plan")
  expect tab.texts(css("#opening dd")) == ["KSh 5,000", "KSh 5,000", "KSh 60"]
  expect not tab.is_checked("Make the trip")
}

// Both are served with 6,000 to 11,345 in cash, and the slider moves in steps of 200.
const older_shop = `
  {"shop":"Old","capital":12345,"tariff":{"bands":[{"from":1,"withdrawal":100,"deposit":60}]},
  "terms":{"minutes":45,"fare":30,"earliest":480,"latest":1020},
  "kinds":[{"id":1,"name":"Market day","days":[{"id":1,"name":"Week 1","entries":[
    {"id":1,"customer":{"minute":540,"errand":"withdrawal","amount":6000}},
    {"id":2,"customer":{"minute":541,"errand":"deposit","amount":7000}}]}]}]}
  `

test "a shop from before there were swaps keeps its target, and has the trip's fare and no week" {
  tab = open_example(at: "Shop")
  if each(true, false) {
    choose_file(tab, older_shop)
  } else {
    tab.store(:local, "book", older_shop)
  }

  expect tab.value("Fare for a morning swap") == "30"
  tab.click("Morning card")
  expect tab.texts(css(".paper dd")) == ["8,600", "3,745"]
  tab.click("Week")
  expect tab.is_visible("The week has no days yet.")
    and tab.value("Round swaps and trips to") == "1"
  expect tab.is_visible("She starts with 6,172 in cash and 6,173 on the phone.")

  // From then on the two fares are separate.
  tab.click("Shop")
  enter(tab, "Return fare, in KSh", "70")
  tab.reload()
  tab.click("Shop")
  expect tab.value("Fare for a morning swap") == "30" and tab.value("Return fare, in KSh") == "70"
}

test "a file has its version, the swap's fare, and the rounding under the name of bundle" {
  tab = in_chromium(open_example(at: "Week"))
  enter(tab, "Round swaps and trips to", "10000")
  expect habits(tab) == ["KSh 6,764", "KSh 6,597", "KSh 6,231"]
  tab.click("Shop")
  tab.click("Save to a file")
  for member in [`"stet_version":2,`, `"swap_fare":100,`, `"bundle":10000,`] {
    expect tab.downloads()[0].text().contains(member)
  }
}

// This has every part that a shop can have.
const whole_shop = `
  {"stet_version":2,"shop":"Duka","capital":10000,
  "tariff":{"bands":[{"from":1,"withdrawal":100,"deposit":60}]},
  "terms":{"minutes":30,"fare":500,"earliest":600,"latest":660},"swap_fare":50,"bundle":500,
  "kinds":[{"id":1,"name":"Market","days":[{"id":1,"name":"Only","entries":[
  {"id":1,"customer":{"minute":540,"errand":"withdrawal","amount":6000},"is_made_up":true},
  {"id":2,"customer":{"minute":720,"errand":"deposit","amount":1250}}]}]}],
  "week":{"first_cash":6000,"rows":[{"id":1,"kind_id":1,"day_id":1,"is_bank_shut":true}]}}
  `

test "a shop is stored and saved in just the form that it was opened in" {
  tab = open_example(at: "Shop")
  choose_file(tab, whole_shop)
  tab.click("Save to a file")
  written = whole_shop.replace("\n", "")
  expect tab.downloads()[0].text() == written and tab.stored(:local, "book") == written
}

type Change = nothing | rounding | first_cash

test "any change to the example is worth a question, but Plan takes no notice of the rounding" {
  change = each(Change.all)
  tab = in_chromium(open_example(at: "Week"))
  if change is :rounding { enter(tab, "Round swaps and trips to", "10000") }
  if change is :first_cash { enter(tab, first_morning, "90000") }
  tab.click("Plan")
  expect tab.screen().contains("It's a made-up shop") == (change is not :first_cash)

  is_untouched = change is :nothing
  tab.click("Shop")
  expect tab.is_disabled("Load the example") == is_untouched
  tab.click("Start a blank shop")
  expect tab.is_visible("Start a blank shop?") == not is_untouched
  expect (stored_book(tab)?.shop == "New shop") == is_untouched
}

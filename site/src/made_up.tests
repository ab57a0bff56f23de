// The example's customers are never counted without a word.
import json
import random
import test_tabs { BrowserTab, css, open_tab }
import ./helpers { choose_file, enter, open_example, stored_book }
import ./rules/book { Book }
import ./rules/customer { Customer }
import ./rules/example

with test_tabs

const own_logbook = """
  08:30 deposit 20,000
  09:10 deposit 25,000
  10:05 deposit 15,000
  11:20 deposit 20,000
  14:00 deposit 10,000
  16:00 withdrawal 5,000
  """

fn paste_own(tab: BrowserTab) {
  tab.click("Paste a logbook")
  tab.type(css("#logbook"), own_logbook)
  tab.click("Add 6 customers")
}

fn expect_mixed_card(tab: BrowserTab) {
  tab.click("Morning card")
  expect tab.texts(css(".paper dd"))[..2] == ["75,000", "25,000"]
  expect tab.texts(css(".paper .expected"))[0] == "About KSh 874 a day"
  expect tab.texts(css(".paper .made-up")) == [
    "Includes 304 made-up customers from the example",
    "Includes 432 made-up customers from the example",
    "Includes 330 made-up customers from the example",
  ]
}

test "a target that mixes her customers with the example's says so, after a reload and in a file" {
  set_time_limit(120s)
  tab = open_example(at: "Days")
  tab.click("Add a blank day")
  paste_own(tab)
  expect_mixed_card(tab)

  tab.click("Shop")
  enter(tab, "Shop name", "Duka")
  tab.reload()
  expect_mixed_card(tab)

  tab.click("Shop")
  tab.click("Save to a file")
  other = open_tab("/", browser: "other")
  other.click("Shop")
  choose_file(other, tab.downloads()[0].text())
  expect_mixed_card(other)
  other.set_printing(true)
  expect other.is_visible("Includes 304 made-up customers from the example")
}

fn day_sizes(tab: BrowserTab) -> List<Text> { tab.texts(css(".day-list small")) }

fn emptied_example() -> Book {
  var book = example.shop()
  for edit kind in book.kinds {
    for edit day in kind.days { day.entries.clear() }
  }

  book
}

test "removing the made-up customers leaves just her own, and one Undo brings them all back" {
  set_time_limit(120s)
  tab = open_example(at: "Days")
  paste_own(tab)
  expect day_sizes(tab)[0] == "82 customers"
  tab.press_in(css("[role=grid]"), "ctrl+home")
  for key in ["end", "1", "5", "0", "0", "enter"] { tab.press(key) }
  mixed = stored_book(tab) else panic("the book is saved")
  expect mixed.kinds[0].days[0].entries[0].customer.amount == 1500

  tab.click("Remove the made-up customers")
  var expected = emptied_example()
  expected.kinds[0].days[0].entries = mixed.kinds[0].days[0].entries[76..]
  expect stored_book(tab) == expected and not tab.is_visible("Remove the made-up customers")
  tab.click("Morning card")
  expect tab.texts(css(".paper dd")) == ["5,000", "95,000"]
  expect tab.texts(css(".paper section:first-of-type p"))
    == ["About KSh 283 a day", "Serves 6 of 6 customers over 1 day"]
  expect not tab.has_text(css(".paper"), "made-up")

  tab.click("Undo")
  tab.click("Days")
  expect stored_book(tab) == mixed and day_sizes(tab)[0] == "82 customers"
  expect tab.is_visible("Includes 304 made-up customers from the example")
}

test "entering her own days removes the example's customers, and says so" {
  set_time_limit(120s)
  tab = open_example()
  tab.click("enter your own days")
  expect tab.is_visible(
    "Removed the made-up customers from every kind of day. Undo brings them back."
  )
  expect day_sizes(tab) == List.filled(4, "0 customers") and stored_book(tab) == emptied_example()

  tab.click("Undo")
  expect stored_book(tab) == example.shop()
  tab.click("Add a similar day")
  expect tab.texts(css(".made-up")) == ["Includes 380 made-up customers from the example"]
}

test "a kind that's all her own has no notice, but can still remove the other kinds' made-up" {
  tab = open_example(at: "Days")
  tab.click("Add a kind of day")
  paste_own(tab)
  expect not tab.is_visible(css(".made-up"))
  tab.click("Remove the made-up customers")
  expect stored_book(tab)?.kinds[..3] == emptied_example().kinds[..]
  expect day_sizes(tab) == ["6 customers"]
}

test "the removal keeps a customer that another tab has added, even before this one hears of it" {
  tab = open_example(at: "Days")
  var theirs = example.shop()
  theirs.kinds[1].days[2].add([Customer { minute: 600, errand: :deposit, amount: 777 }])
  tab.store(:local, "book", json.encode(theirs), is_heard: false)
  tab.click("Remove the made-up customers")

  var expected = emptied_example()
  expected.kinds[1].days[2].entries = theirs.kinds[1].days[2].entries[108..]
  expect stored_book(tab) == expected and expected.kinds[1].days[2].entries.size == 1
}

type Change = typed | pasted | crowd | corrected | removed | similar_day | blank_day | reloaded

// The model of one day. Her own customers come after 08:00, and the example's first come earlier.
data Count { made_up: Int = 0, own: Int = 0 }

// Makes a change to the last of Market day's days, on the page and in the model.
fn make(tab: BrowserTab, change: Change, edit days: List<Count>) {
  tab.click(css(".day-list [role=tab]:last-child"))
  last = days.size - 1
  was = copy days[last]
  if was == Count {} and change is :corrected | :removed | :similar_day { return }
  match change {
    :typed => {
      tab.type("Arrives at", "12:00")
      enter(tab, "Amount, in KSh", "500")
      days[last].own += 1
    }
    :pasted => {
      paste_own(tab)
      days[last].own += 6
    }
    :crowd => {
      tab.click("Add a crowd")
      tab.type("Arriving from", "10:00")
      tab.click("Add them")
      days[last].own += 20
    }
    :corrected => {
      tab.press_in(css("[role=grid]"), "ctrl+home")
      for key in ["end", "7", "enter"] { tab.press(key) }
    }
    :removed => {
      tab.press_in(css("[role=grid]"), "ctrl+home")
      tab.press("space")
      tab.click("Remove ticked")
      if was.made_up > 0 { days[last].made_up -= 1 } else { days[last].own -= 1 }
    }
    :similar_day => {
      tab.click("Add a similar day")
      days.push(was)
    }
    :blank_day => {
      tab.click("Add a blank day")
      days.push(Count {})
    }
    :reloaded => tab.reload()
  }
}

test "whatever is done to the example, each screen says how many made-up customers it counts" {
  set_time_limit(180s)
  var rng = random.new(each(0..3)), changes = Change.all.list()
  var days = List.filled(4, Count { made_up: 76 })
  rng.shuffle(edit changes)
  tab = open_example(at: "Days")
  for change in changes {
    make(tab, change, edit days)
    made_up = days.sum(day => day.made_up)
    notice: List<Text> = if made_up == 0 {
      []
    } else {
      ["Includes {made_up} made-up customers from the example"]
    }

    tab.click("Plan")
    expect tab.texts(css(".made-up")) == notice
    tab.click("Morning card")
    expect tab.texts(css(".paper section:first-of-type .made-up")) == notice
    tab.click("Days")
    expect tab.texts(css(".made-up")) == notice
    expect day_sizes(tab) == days.map(day => (day.made_up + day.own).with_noun("customer"))
  }

  tab.click("Remove the made-up customers")
  expect day_sizes(tab) == days.map(day => day.own.with_noun("customer"))
  expect not tab.is_visible(css(".made-up"))
}

test "in a shop that was saved before customers were marked, they're all her own" {
  saved = `
    {"shop":"Old","capital":1000,"tariff":{"bands":[]},
    "terms":{"minutes":45,"fare":100,"earliest":480,"latest":1020},
    "kinds":[{"id":1,"name":"Market day","days":[{"id":1,"name":"Week 1","entries":[
      {"id":1,"customer":{"minute":424,"errand":"withdrawal","amount":400}}]}]}]}
    `
  tab = open_example()
  tab.store(:local, "book", saved)
  tab.reload()
  tab.click("Morning card")
  expect tab.is_visible("Serves 1 of 1 customer over 1 day") and not tab.is_visible(css(".made-up"))
}

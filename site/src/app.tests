// Rules that hold for the page as a whole, or for every screen.
import test_tabs { BrowserTab, css }
import ./helpers { day, flat_tariff, open_book, open_example, open_small_shop, small_shop }
import ./rules/customer { Amount, Errand, Minute }

with test_tabs

test "a first visit shows the example, and says that it's made up" {
  tab = open_example()
  expect tab.texts(css(".pills [role=tab]")) == ["Market day", "Payday", "School fee week"]
  expect tab.texts(css("#opening dd"))[..2] == ["KSh 50,000", "KSh 50,000"]
  tab.click("enter your own days")
  expect tab.is_visible("Add a crowd")
  expect not open_small_shop().is_visible("enter your own days")
}

test "a saved shop that can't be read is reported" {
  tab = open_example()
  expect not tab.is_visible(css(".alert"))
  tab.store(:local, "book", `{"capital": -1}`)
  tab.reload()
  expect tab.is_visible(
    "The shop that this browser had saved couldn't be read, so this is the example."
  )
}

// The replay's marks are too many to tab through, so plan/player.tests covers those.
test "the keyboard can reach whatever has a tooltip" {
  tab = open_small_shop()
  for item in Screen.all {
    tab.click(item.label)
    expect tab.count(css("[data-tip]:not(.mark)"))
      == tab.count(css("button[data-tip], [data-tip][tabindex='0']"))
  }
}

fn numbers_without_commas(tab: BrowserTab) -> List<Text> {
  text = tab.texts(css("main :is(p, small, td, dd, li, button)")).join(" ")
  words = text.replace(". ", " ").replace(", ", " ").words().list()
  words.filter(word => word.size > 3 and word.parse_digits(10) is not none).map(word => "{word}")
}

// A thousand customers are served, and a thousand want more than the capital.
test "every count and sum in the thousands has its commas, on every screen" {
  set_time_limit(120s)
  var book = small_shop()
  book.tariff = flat_tariff(1000, 2000)
  rows: List<(Minute, Errand, Amount)> = [
    (540, :deposit, 1000), (540, :withdrawal, 1000), (550, :deposit, 20_000),
    (550, :deposit, 30_000),
  ]
  book.kinds[0].days = [day(1, "Busy", List.filled_by(2000, at => rows[at % 4]))]
  book.add_row(1, 1)
  tab = open_book(book)
  var found = List<Text>()
  for item in Screen.all {
    tab.click(item.label)
    found += numbers_without_commas(tab)
  }

  tab.click("Days")
  tab.click("Paste a logbook")
  tab.paste(css("#logbook"), "1\n9:00 d 5\n".repeat(1001))
  expect tab.is_visible("Add 1,001 customers")
  expect found + numbers_without_commas(tab) == []
}

test "every screen fits a phone" {
  tab = open_example()
  tab.resize(360, 740)
  tab.click("Make the trip")
  for item in Screen.all {
    tab.click(item.label)
    expect not tab.overflows_horizontally(css("html"))
  }
}

test "nothing that's pressed at random makes the page panic" {
  set_time_limit(120s)
  open_small_shop().run_random_steps(80)
}

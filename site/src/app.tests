import test_tabs { BrowserTab, css }
import ./helpers { day, flat_tariff, open_book, open_example, open_small_shop, small_shop }
import ./rules/customer { Amount, Errand, Minute }

with test_tabs

test "a first visit shows the example, and says that it's made up" {
  tab = open_example()
  expect tab.texts(css(".pills [role=tab]")) == ["Market day", "Payday", "School fee week"]
  expect tab.texts(css("#opening dd"))[..2] == ["KSh 50,000", "KSh 50,000"]
  tab.click("enter your own days")
  expect tab.is_visible("Add a crowd")
  expect not open_small_shop().is_visible("enter your own days")
}

test "a saved shop that can't be read is reported" {
  tab = open_example()
  expect not tab.is_visible(css(".alert"))
  tab.store(:local, "book", `{"capital": -1}`)
  tab.reload()
  expect tab.is_visible(
    "The shop that this browser had saved couldn't be read, so this is the example."
  )
}

// Presses the unseen slider at the place where one of its bars is drawn.
fn press_over(tab: BrowserTab, slider: Str, bar: Str) {
  (whole, part) = (tab.bounding_box(slider), tab.bounding_box(css(bar)))
  tab.point_at(slider, part.x + part.width / 2.0 - whole.x, whole.height / 2.0)
  tab.pointer_down()
  tab.pointer_up()
}

test "a press on a bar chooses that bar, even if it's the trip that was already suggested" {
  tab = open_small_shop()
  tab.click("Payday")
  press_over(tab, css("#opening input"), "#opening .stops i:nth-child(91)")
  expect tab.texts(css("#opening dd"))[0] == "KSh 9,000"
  for (bar, time) in [(2, "10:15"), (1, "10:00"), (4, "10:45"), (5, "11:00")] {
    press_over(tab, "Time to leave", ".bars span:nth-of-type({bar})")
    expect tab.has_text(css(".verdict"), "closing from {time}")
  }
}

// The replay's marks are too many to tab through, so the next test covers those.
test "the keyboard can reach whatever has a tooltip" {
  tab = open_small_shop()
  for item in Screen.all {
    tab.click(item.label)
    expect tab.count(css("[data-tip]:not(.mark)"))
      == tab.count(css("button[data-tip], [data-tip][tabindex='0']"))
  }
}

test "the replay's clock tells all that the marks' tooltips do, even of those who come together" {
  var book = small_shop()
  rows: List<(Minute, Errand, Amount)> = [
    (540, :withdrawal, 6000), (540, :deposit, 200), (540, :withdrawal, 300), (541, :deposit, 400),
  ]
  book.kinds[0].days = [day(1, "Rush", rows)]
  tab = open_book(book)
  tips = [1, 2, 3, 4].map(at => {
    tab.attribute(css(".plot > :nth-child({at} of .mark)"), "data-tip") else panic("it has a tip")
  })

  var told = List<Text>()
  for minute in [540, 541] {
    tab.type("Time of day", "{minute}")
    told += tab.texts(css(".story"))
  }

  expect told == [tips[..3].join(" "), tips[3]]
}

fn numbers_without_commas(tab: BrowserTab) -> List<Text> {
  text = tab.texts(css("main :is(p, small, td, dd, li, button)")).join(" ")
  words = text.replace(". ", " ").replace(", ", " ").words().list()
  words.filter(word => word.size > 3 and word.parse_digits(10) is not none).map(word => "{word}")
}

// A thousand customers are served, and a thousand want more than the capital.
test "every count and sum in the thousands has its commas, on every screen" {
  set_time_limit(120s)
  var book = small_shop()
  book.tariff = flat_tariff(1000, 2000)
  rows: List<(Minute, Errand, Amount)> = [
    (540, :deposit, 1000), (540, :withdrawal, 1000), (550, :deposit, 20_000),
    (550, :deposit, 30_000),
  ]
  book.kinds[0].days = [day(1, "Busy", List.filled_by(2000, at => rows[at % 4]))]
  book.add_row(1, 1)
  tab = open_book(book)
  var found = List<Text>()
  for item in Screen.all {
    tab.click(item.label)
    found += numbers_without_commas(tab)
  }

  tab.click("Days")
  tab.click("Paste a logbook")
  tab.paste(css("#logbook"), "1\n9:00 d 5\n".repeat(1001))
  expect tab.is_visible("Add 1,001 customers")
  expect found + numbers_without_commas(tab) == []
}

test "every screen fits a phone" {
  tab = open_example()
  tab.resize(360, 740)
  tab.click("Make the trip")
  for item in Screen.all {
    tab.click(item.label)
    expect not tab.overflows_horizontally(css("html"))
  }
}

test "the printed card has the targets, and none of the controls" {
  tab = open_small_shop(at: "Morning card")
  expect tab.is_visible("Print") and tab.is_visible("Plan")
  tab.set_printing(true)
  expect tab.is_visible("Morning targets")
  expect not tab.is_visible("Print") and not tab.is_visible("Plan")
}

test "nothing that's pressed at random makes the page panic" {
  set_time_limit(120s)
  open_small_shop().run_random_steps(80)
}

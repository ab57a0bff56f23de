import test_tabs { BrowserTab, css }
import ../helpers { open_small_shop }

with test_tabs

fn border(tab: BrowserTab) -> Text? { tab.attribute(css(".plot .border"), "d") }

test "each day has its own commission and count, which follow the slider" {
  tab = open_small_shop()
  expect tab.texts(css(".summary > *"))
    == ["Tuesday", "KSh 30", "1 not served", "Friday", "KSh 90", "All served"]
  tab.type("Opening cash", "70")
  expect tab.texts(css(".summary > *"))
    == ["Tuesday", "KSh 130", "All served", "Friday", "KSh 30", "1 not served"]
}

test "the chart's line follows the phone's share of the capital, from 09:00 to 12:00" {
  tab = open_small_shop()
  expect tab.texts(css(".ticks span")) == ["09:00", "10:00", "11:00", "12:00"]
  expect border(tab) == "M0 50H33.33V30H66.67V60H100"
  tab.click(css("[role=tab] b", text: "Friday"))
  expect border(tab) == "M0 50H8.33V40H50V80H88.89V10H100"
}

test "a customer who is turned away is marked, with the reason" {
  tab = open_small_shop()
  expect tab.count(css(".mark.served")) == 2
  expect tab.attribute(css(".mark.turned_away.withdrawal"), "data-tip")
    == "At 09:00 a withdrawal of KSh 6,000 was turned away, with only KSh 5,000 in cash."

  tab.type("Opening cash", "70")
  tab.click(css("[role=tab] b", text: "Friday"))
  expect tab.attribute(css(".mark.turned_away.deposit"), "data-tip")
    == "At 11:40 a deposit of KSh 7,000 was turned away, with only KSh 6,000 on the phone."
}

test "each day's thumbnail is its own, and a served customer's dot is where they left the till" {
  tab = open_small_shop()
  expect tab.attribute(css("[role=tab]:last-child .border"), "d")
    == "M0 50H8.33V40H50V80H88.89V10H100"
  expect (tab.attribute(css(".mark.served.deposit"), "style") else "").starts_with(
    "left: 33.33%; --y: 30%;"
  )
}

// The line can reach the plot's edge, and a served customer's dot sticks out by half its 5 pixels.
test "the chart's labels are out of the line's reach, on a desk and on a phone" {
  tab = open_small_shop()
  tab.resize(each(1280, 360), 800)
  tab.click("Make the trip")
  plot = tab.bounding_box(css(".plot"))
  for label in [".name.phone", ".name.cash", ".closed span"] {
    box = tab.bounding_box(css(".chart {label}"))
    expect box.height > 0.0 and box.y + box.height <= plot.y - 2.5
  }

  expect tab.bounding_box(css(".ticks")).y >= plot.y + plot.height + 2.5
}

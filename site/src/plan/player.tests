import test_tabs { BrowserTab, css, wait }
import ../helpers { day, open_book, open_small_shop, small_shop }
import ../rules/customer { Amount, Errand, Minute }

with test_tabs

fn reading(tab: BrowserTab) -> List<Text> { tab.texts(css(".reading > *")) }

test "the clock reads out the till, and shows only those who have come" {
  tab = open_small_shop()
  expect reading(tab) == ["12:00", "4,000 cash + 6,000 phone = 10,000", "30 earned"]

  tab.type("Time of day", "599")
  expect reading(tab) == ["09:59", "5,000 cash + 5,000 phone = 10,000", "0 earned"]
  expect tab.count(css(".mark")) == 1

  tab.type("Time of day", "600")
  expect reading(tab) == ["10:00", "7,000 cash + 3,000 phone = 10,000", "10 earned"]
  expect tab.is_visible("At 10:00 a deposit of KSh 2,000 was served, and earned KSh 10.")
}

test "a replay can be paused, and stops by itself at closing time" {
  tab = open_small_shop()
  tab.click("Replay")
  wait(2s)
  tab.click("Pause")
  paused = reading(tab)
  expect "10:15" <= paused[0] <= "10:20"
  wait(2s)
  expect reading(tab) == paused

  tab.click("Replay")
  wait(3s)
  expect reading(tab)[0] == "12:00" and tab.is_visible("Replay")
}

test "choosing another day stops the replay, and shows that day whole" {
  tab = open_small_shop()
  tab.click("Replay")
  wait(1s)
  tab.click(css("[role=tab] b", text: "Friday"))
  wait(1s)
  expect reading(tab) == ["12:00", "9,000 cash + 1,000 phone = 10,000", "90 earned"]
}

// May's first withdrawal takes all 9,000, its deposit is lost, and she brings back 9,000.
test "the reading stands still during a trip, and has the refill once she's back" {
  tab = open_small_shop()
  tab.click("Payday")
  tab.type("Opening cash", "90")
  tab.type("Time to leave", "0")
  tab.type("Time of day", "629")
  expect reading(tab) == ["10:29", "0 cash + 10,000 phone = 10,000", "100 earned"]
  expect tab.is_visible("At 10:10 a deposit of KSh 500 was lost, as the shop was closed.")
  tab.type("Time of day", "630")
  expect reading(tab) == ["10:30", "9,000 cash + 1,000 phone = 10,000", "100 earned"]
  tab.type("Time of day", "690")
  expect reading(tab) == ["11:30", "1,000 cash + 9,000 phone = 10,000", "200 earned"]
}

test "the replay's clock tells all that the marks' tooltips do, even of those who come together" {
  var book = small_shop()
  rows: List<(Minute, Errand, Amount)> = [
    (540, :withdrawal, 6000), (540, :deposit, 200), (540, :withdrawal, 300), (541, :deposit, 400),
  ]
  book.kinds[0].days = [day(1, "Rush", rows)]
  tab = open_book(book)
  tips = [1, 2, 3, 4].map(at => {
    tab.attribute(css(".plot > :nth-child({at} of .mark)"), "data-tip") else panic("it has a tip")
  })

  var told = List<Text>()
  for minute in [540, 541] {
    tab.type("Time of day", "{minute}")
    told += tab.texts(css(".story"))
  }

  expect told == [tips[..3].join(" "), tips[3]]
}

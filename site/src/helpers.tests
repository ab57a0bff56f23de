// What the page's tests share: a shop that's small enough to work out by hand, the ways to open the
// page, and the steps and readings that several of them take.
import json
import test_tabs { BrowserTab, css, open_blank_tab, open_tab }
import ./rules/book { Book, Day, Kind }
import ./rules/customer { Amount, Customer, Errand, Minute, Shillings }
import ./rules/tariff { Band, Tariff }
import ./rules/terms { Terms }
import ./rules/week { Week }

pub fn day(id: Int, name: Str, rows: [(Minute, Errand, Amount)]) -> Day {
  var made = Day { id, name }
  made.add(rows.map(((minute, errand, amount)) => Customer { minute, errand, amount }))
  made
}

// A tariff of one band, which pays the same for any amount.
pub fn flat_tariff(withdrawal: Shillings, deposit: Shillings) -> Tariff {
  Tariff.of([Band { from: 1, withdrawal, deposit }]) else panic("one band can't clash")
}

// The capital is 10,000, so the slider moves in hundreds. Below 5,000 a withdrawal earns 20 and a
// deposit 10, and from there up they earn 100 and 60. A trip takes 30 minutes and costs 30, and a
// swap costs 25.
pub fn small_shop() -> Book {
  bands = [
    Band { from: 1, withdrawal: 20, deposit: 10 },
    Band { from: 5000, withdrawal: 100, deposit: 60 },
  ]
  market = [
    day(1, "Tuesday", [(540, :withdrawal, 6000), (600, :deposit, 2000), (660, :withdrawal, 3000)]),
    day(2, "Friday", [(555, :deposit, 1000), (630, :withdrawal, 4000), (700, :deposit, 7000)]),
  ]
  payday = [
    day(1, "May", [(540, :withdrawal, 9000), (610, :deposit, 500), (690, :withdrawal, 8000)]),
    day(2, "June", [(550, :withdrawal, 7000), (650, :withdrawal, 2000)]),
  ]
  Book {
    shop: "Test shop",
    capital: 10_000,
    tariff: Tariff.of(bands) else panic("the bands differ"),
    terms: Terms { minutes: 30, fare: 30, earliest: 600, latest: 660 },
    swap_fare: 25,
    kinds: [
      Kind { id: 1, name: "Market", days: market },
      Kind { id: 2, name: "Payday", days: payday },
    ],
    week: Week { first_cash: 5000 },
  }
}

// The page opens at Plan, so that takes no click.
fn show_screen(tab: BrowserTab, screen: Str) -> BrowserTab {
  if screen != "Plan" { tab.click(screen) }
  tab
}

// Nothing is stored, so this is a first visit, unless another tab of the test has saved a shop.
pub fn open_example(at: Str = "Plan") -> BrowserTab { show_screen(open_tab("/"), at) }

pub fn open_book(book: Book, at: Str = "Plan") -> BrowserTab {
  tab = open_tab("/")
  tab.store(:local, "book", json.encode(book))
  tab.reload()
  show_screen(tab, at)
}

pub fn open_small_shop(at: Str = "Plan") -> BrowserTab { open_book(small_shop(), at: at) }

// In pixels.
pub table Phone | width: Int | height: Int {
  usual_phone   | 390        | 800
  narrow_phone  | 360        | 740
}

pub fn open_example_on(phone: Phone, at: Str = "Plan") -> BrowserTab {
  tab = open_blank_tab()
  tab.add_touch_screen()
  tab.resize(phone.width, phone.height)
  tab.visit("/")
  if at != "Plan" { tab.tap(at) }
  tab
}

// Measuring the page moves the test to Chromium, where a press lands on whatever is under it by
// then, and keys do what a browser makes them do.
pub fn in_chromium(tab: BrowserTab) -> BrowserTab {
  tab.resize(1300, 800)
  _ = tab.bounding_box(css("main"))
  tab
}

pub fn stored_book(tab: BrowserTab) -> Book? {
  json.try_decode<Book>(try tab.stored(:local, "book"))
}

pub fn enter(tab: BrowserTab, field: Str, text: Str) {
  tab.type(field, text)
  tab.press("enter")
}

// Rows count from 0, and column 0 has the ticks.
pub fn cell(row: Int, column: Int) -> Text {
  css("tbody tr[aria-rowindex='{row + 2}'] td:nth-child({column + 1})")
}

pub fn cell_showing(text: Str) -> Text { css("td", text: text) }

// Opens a grid's cell, types in it, and leaves it open. What's opened has to have the focus, since
// a phone shows its keys only then.
pub fn type_in_cell(tab: BrowserTab, target: Str, text: Str, is_finger: Bool = false) {
  if is_finger { tab.tap(target) } else { tab.double_click(target) }
  tab.type(css("td :focus"), text)
}

pub fn edit_cell(tab: BrowserTab, was: Str, now: Str) {
  type_in_cell(tab, cell_showing(was), now)
  tab.press("enter")
}

pub fn choose_file(tab: BrowserTab, text: Str) {
  tab.add_file("shop.json", "application/json", text.bytes)
  tab.type(css("input[type=file]"), "shop.json")
}

pub const first_morning = "Cash on the first morning, in KSh"

// Each row of the week: its name, opening, close, commission, fares, unserved and notes.
pub fn row_figures(tab: BrowserTab) -> List<Text> {
  List.filled_by(tab.count(css(".day-row")), at => {
    tab.texts(css(".days > li:nth-child({at + 1}) .face :is(.choose b, dd, .notes p)")).join(" | ")
  })
}

pub const example_rows: List<Text> = [
  "1. Monday | 50,000 cash | 50,000 phone | 68,250 cash | 31,750 phone | 921 | 0 | 2",
  "2. Tuesday | 16,000 cash | 84,000 phone | 39,250 cash | 60,750 phone | 889 | 100 | 0 | Swap: Turn 52,250 cash into phone balance",
  "3. Wednesday | 39,250 cash | 60,750 phone | 64,050 cash | 35,950 phone | 948 | 0 | 1",
  "4. Thursday | 64,050 cash | 35,950 phone | 45,200 cash | 54,800 phone | 910 | 0 | 5",
  "5. Friday | 45,200 cash | 54,800 phone | 41,550 cash | 58,450 phone | 942 | 0 | 0",
  "6. March | 93,000 cash | 7,000 phone | 700 cash | 99,300 phone | 1,530 | 200 | 7 | Swap: Turn 51,450 phone balance into cash | Trip at 13:15: Turn 76,800 phone balance into cash",
  "7. Week 1 | 75,000 cash | 25,000 phone | 91,100 cash | 8,900 phone | 1,100 | 100 | 0 | Swap: Turn 74,300 phone balance into cash",
]

// What following the card, always swapping and never swapping earn.
pub fn habits(tab: BrowserTab) -> List<Text> { tab.texts(css("#habits .earned")) }

// Rules that hold for each of the page's grids: the customers, and the commission bands.
import json
import test_tabs { BrowserTab, css }
import ../helpers { cell, open_book, open_example_on, small_shop, stored_book, type_in_cell }
import ../rules/book { Book }
import ../rules/example
import ../rules/tariff { Band, Tariff }
import ../words { clock, shillings }

with test_tabs

// Each grid has three rows of three cells, and is sorted by its first column.
table Sheet | screen: Str {
  customers | "Days"
  bands     | "Shop"
}

fn shop() -> Book {
  bands = [540, 600, 660].map(from => Band { from, withdrawal: 20, deposit: 10 })
  Book { ..small_shop(), tariff: Tariff.of(bands) else panic("the bands differ") }
}

fn open_sheet(sheet: Sheet) -> BrowserTab { open_book(shop(), at: sheet.screen) }

fn go_to(tab: BrowserTab, row: Int, column: Int) {
  tab.press_in(css("[role=grid]"), "ctrl+home")
  for _ in 0..row { tab.press("down") }
  for _ in 0..column { tab.press("right") }
}

fn begin_edit(tab: BrowserTab, text: Str) {
  tab.press("f2")
  tab.type(css("td :focus"), text)
}

// What to type for this number. In the customers' first column it's a time of day.
fn Sheet.text(self, column: Int, number: Int) -> Text {
  if self is :customers and column == 0 { clock(number) } else { "{number}" }
}

// The shop with new numbers in some columns of one row.
fn Sheet.changed(self, row: Int, cells: [(Int, Int)]) -> Book {
  @with_cells(cells.map(((column, number)) => (row, column, number)))
}

// Each cell has its row, its column and its number. For an errand, any number is a deposit.
fn Sheet.with_cells(self, cells: [(Int, Int, Int)]) -> Book {
  var book = shop(), bands = copy book.tariff.bands
  for (row, column, number) in cells {
    edit customer = book.kinds[0].days[0].entries[row].customer
    match (self, column) {
      (:customers, 0) => customer.minute = number
      (:customers, 1) => customer.errand = :deposit
      (:customers, _) => customer.amount = number
      (:bands, 0) => bands[row].from = number
      (:bands, 1) => bands[row].withdrawal = number
      (:bands, _) => bands[row].deposit = number
    }
  }

  Book { ..book, tariff: Tariff.of(bands) else panic("the bands differ") }
}

test "wherever an edit moves a row, what's typed next goes to that row and no other" {
  set_time_limit(120s)
  (sheet, is_pasted) = (each(Sheet.all), each(false, true))
  tab = open_sheet(sheet)
  for row in 0..3 {
    for first in [500, 630, 700] {
      go_to(tab, row, 0)
      if is_pasted {
        tab.paste(css("[role=grid]"), sheet.text(0, first))
      } else {
        begin_edit(tab, sheet.text(0, first))
        tab.press("tab")
      }

      for key in ["end", "7", "enter"] { tab.press(key) }
      expect stored_book(tab) == sheet.changed(row, [(0, first), (2, 7)])
      for _ in 0..2 { tab.click("Undo") }
    }
  }
}

test "an edit changes just its own cell, whatever another tab has done to the row meanwhile" {
  set_time_limit(120s)
  (sheet, mine, theirs) = (each(Sheet.all), each(0, 2), each(0..3))
  tab = open_sheet(sheet)
  go_to(tab, 2, mine)
  begin_edit(tab, sheet.text(mine, 700))
  tab.store(:local, "book", json.encode(sheet.changed(2, [(theirs, 680)])))
  tab.press("enter")

  // Saved bands have no ids, so to this tab a band that was given a new start has gone.
  if sheet is :bands and theirs == 0 {
    expect stored_book(tab) == sheet.changed(2, [(theirs, 680)])
  } else {
    expect stored_book(tab) == sheet.changed(2, [(theirs, 680), (mine, 700)])
  }
}

fn put(tab: BrowserTab, text: Str, is_pasted: Bool) {
  if is_pasted { return tab.paste(css("[role=grid]"), text) }
  begin_edit(tab, text)
  for key in ["enter", "escape"] { tab.press(key) }
}

test "every cell for a sum takes it as the page writes it, and guesses at no other" {
  set_time_limit(120s)
  (sheet, column) = each((Sheet.customers, 2), (Sheet.bands, 0), (Sheet.bands, 1), (Sheet.bands, 2))
  is_pasted = each(false, true)
  tab = open_sheet(sheet)
  go_to(tab, 2, column)
  for text in ["25,00", "12.50", "2500,300", "1,0000", ",700", "700,", "-1,000", "10,000,001"] {
    put(tab, text, is_pasted)
    expect stored_book(tab) == shop()
  }

  for (sum, text) in [700, 1001, 987_654, 10_000_000].map(sum => (sum, sum.with_commas()))
      + [(23_456, shillings(23_456)), (1234, "1234")] {
    put(tab, text, is_pasted)
    expect stored_book(tab) == sheet.changed(2, [(column, sum)])
  }
}

test "no press moves a grid that runs off the screen, whatever had the focus" {
  set_time_limit(120s)
  (sheet, is_finger) = (each(Sheet.all), each(false, true))
  tab = open_sheet(sheet)
  last_row = tab.bounding_box(cell(2, 1))
  tab.resize(1280, (last_row.y + last_row.height / 2.0).to_int() else panic("it's on the page"))
  place = tab.bounding_box(css("[role=grid]"))
  for (is_editing, column) in [(false, 0), (false, 1), (true, 0), (true, 1)] {
    if is_editing { tab.double_click(cell(0, 3)) } else { tab.focus(sheet.screen) }
    if is_finger { tab.tap(cell(1, column)) } else { tab.click(cell(1, column)) }
    expect tab.bounding_box(css("[role=grid]")) == place
  }
}

type Press = click | double_click | tap

// A time of 04:10 also brings a warning, which pushes the whole grid down.
test "a press that ends an edit acts on the cell that it was aimed at, wherever that goes" {
  set_time_limit(120s)
  (sheet, press) = (each(Sheet.all), each(Press.all))
  tab = open_sheet(sheet)
  for (moved, first, aimed) in [(0, 700, 0), (0, 700, 1), (2, 250, 2), (2, 250, 0)] {
    go_to(tab, moved, 0)
    begin_edit(tab, sheet.text(0, first))
    match press {
      :click => tab.click(cell(aimed, 3))
      :double_click => tab.double_click(cell(aimed, 3))
      :tap => tab.tap(cell(aimed, 3))
    }

    // A paste fills every cell that's selected.
    if press is :click {
      tab.paste(css("[role=grid]"), "7")
    } else {
      tab.type(css("td input:focus"), "7")
      tab.press("enter")
    }

    expect stored_book(tab) == sheet.with_cells([(moved, 0, first), (aimed, 2, 7)])
    for _ in 0..2 { tab.click("Undo") }
  }
}

test "a phone can change a rate and an amount by single taps" {
  tab = open_example_on(:usual_phone, at: "Shop")
  type_in_cell(tab, cell(1, 2), "9", is_finger: true)
  tab.press("enter")
  tab.tap("Days")
  type_in_cell(tab, cell(0, 3), "700", is_finger: true)
  tab.press("enter")

  var expected = example.shop(), bands = copy expected.tariff.bands
  bands[1] = Band { from: 101, withdrawal: 9, deposit: 8 }
  expected.tariff = Tariff.of(bands) else panic("the bands differ")
  expected.kinds[0].days[0].entries[0].customer.amount = 700
  expect stored_book(tab) == expected
}

// A phone's number pad may have no Enter, so each edit here ends with a tap somewhere else.
test "taps alone change any cell and tick any row, as each grid's hint says" {
  set_time_limit(120s)
  sheet = each(Sheet.all)
  tab = open_example_on(:usual_phone)
  tab.store(:local, "book", json.encode(shop()))
  tab.tap(sheet.screen)
  for column in 0..3 {
    text: Text = if sheet is :customers and column == 1 {
      "Deposit"
    } else {
      sheet.text(column, 700)
    }

    type_in_cell(tab, cell(2, column + 1), text, is_finger: true)
  }

  tab.tap(css("tbody tr[aria-rowindex='2'] input"))
  expect stored_book(tab) == sheet.changed(2, [(0, 700), (1, 700), (2, 700)])
  expect tab.is_enabled("Remove ticked")

  // Neither a tick nor a heading opens the cell that the cursor is on.
  expect tab.count(css("td :is(select, input:not([type=checkbox]))")) == 0
  tab.tap(css("thead th:nth-child(2)"))
  expect tab.count(css("td :is(select, input:not([type=checkbox]))")) == 0
  expect tab.texts(css(".hint")).any(hint => hint.contains("Tap or double-click a cell"))
}

test "a tap that leaves a refused sum either goes back to it, or says that it wasn't kept" {
  tab = open_example_on(:usual_phone, at: "Shop")
  type_in_cell(tab, cell(1, 2), "25,00", is_finger: true)
  tab.tap(cell(1, 1))
  expect tab.value(css("td :focus")) == "25,00"
  tab.tap(cell(0, 2))
  expect tab.has_text(css(".toast"), "“25,00” wasn't kept. Enter whole shillings")
    and tab.value(css("td :focus")) == "5"
}

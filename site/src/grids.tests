// Rules that hold for each of the page's grids: the customers, and the commission bands.
import test_tabs { BrowserTab, css }
import ./helpers { open_book, small_shop, stored_book }
import ./rules/book { Book }
import ./rules/tariff { Band, Tariff }
import ./words { clock }

with test_tabs

// Each grid has three rows of three cells, and is sorted by its first column.
table Sheet | screen: Str {
  customers | "Days"
  bands     | "Shop"
}

fn shop() -> Book {
  bands = [540, 600, 660].map(from => Band { from, withdrawal: 20, deposit: 10 })
  Book { ..small_shop(), tariff: Tariff.of(bands) else panic("the bands differ") }
}

fn open_sheet(sheet: Sheet) -> BrowserTab {
  tab = open_book(shop())
  tab.click(sheet.screen)
  tab
}

fn go_to(tab: BrowserTab, row: Int, column: Int) {
  tab.press_in(css("[role=grid]"), "ctrl+home")
  for _ in 0..row { tab.press("down") }
  for _ in 0..column { tab.press("right") }
}

fn begin_edit(tab: BrowserTab, text: Str) {
  tab.press("f2")
  tab.type(css("td :focus"), text)
}

// What to type in the first column: a time of day, or the sum that a band starts at.
fn Sheet.first_cell(self, number: Int) -> Text {
  if self is :customers { clock(number) } else { "{number}" }
}

// The shop with new numbers in the first and last cells of one row.
fn Sheet.changed(self, row: Size, first: Int, last: Int) -> Book {
  var book = shop()
  match self {
    :customers => {
      edit customer = book.kinds[0].days[0].entries[row].customer
      (customer.minute, customer.amount) = (first, last)
    }
    :bands => {
      var bands = copy book.tariff.bands
      (bands[row].from, bands[row].deposit) = (first, last)
      book.tariff = Tariff.of(bands) else panic("the bands differ")
    }
  }

  book
}

test "wherever an edit moves a row, what's typed next goes to that row and no other" {
  set_time_limit(120s)
  (sheet, is_pasted) = (each(Sheet.all), each(false, true))
  tab = open_sheet(sheet)
  for row in 0..3 {
    for first in [500, 630, 700] {
      go_to(tab, row, 0)
      if is_pasted {
        tab.paste(css("[role=grid]"), sheet.first_cell(first))
      } else {
        begin_edit(tab, sheet.first_cell(first))
        tab.press("tab")
      }

      for key in ["end", "7", "enter"] { tab.press(key) }
      expect stored_book(tab) == sheet.changed(row, first, 7)
      for _ in 0..2 { tab.click("Undo") }
    }
  }
}

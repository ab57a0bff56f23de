import ./example

fn row_names(book: Book) -> List<(Text, Text, Bool)> {
  book.week.rows.map(row => {
    (book.kind_of(row).name, book.day_of(row).name, row.is_bank_shut)
  })
}

test "the first morning's cash falls with the capital, and never rises with it or passes it" {
  var book = example.shop()
  for (capital, cash) in [(50_001, 50_000), (40_000, 40_000), (90_000, 40_000)] {
    book.set_capital(capital)
    book.set_first_cash(capital + 1)
    expect (book.capital, book.week.first_cash) == (capital, cash)
  }
}

test "a blank book keeps the capital, the tariff, the terms and the kinds, but no customer" (
  book: Book,
) {
  blank = book.blanked()
  expect (blank.capital, blank.tariff, blank.terms) == (book.capital, book.tariff, book.terms)
  expect blank.swap_fare == book.swap_fare and blank.week == Week { first_cash: book.capital / 2 }
  expect blank.rounding == book.rounding
  expect blank.kinds.map(kind => kind.name) == book.kinds.map(kind => kind.name)
  expect blank.kinds.all(kind => blank.target(kind) is none)
}

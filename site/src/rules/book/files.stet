// How a book is written to storage and to files, and read back.
part of book

pub Book is Json {
  is_saved = true
  version = 2

  // Shops that are already saved have it under this name.
  rounding as "bundle"

  fn upgrade(take old: BookV1) -> Book {
    Book {
      shop: old.shop,
      capital: old.capital,
      tariff: old.tariff,
      terms: old.terms,
      swap_fare: old.terms.fare,
      kinds: old.kinds,
      week: Week.empty(old.capital),
    }
  }
}

// A book as it was saved before there were swaps and weeks.
data BookV1 { shop: Text, capital: Amount, tariff: Tariff, terms: Terms, kinds: List<Kind> }
  where kinds.size > 0

pub BookV1 is Json

// Reads a saved file. It may have been edited by hand, so its ids are given out afresh.
pub fn read(text: Str) -> Book? {
  found = try json.try_decode<Book>(text)
  var kinds = copy found.kinds, renumbered = copy found.week
  for kind_at, edit kind in kinds {
    kind.id = kind_at + 1
    for day_at, edit day in kind.days {
      day.id = day_at + 1
      for entry_at, edit entry in day.entries { entry.id = entry_at + 1 }
    }
  }

  // Each row follows its day to the new ids.
  for at, edit row in renumbered.rows {
    (kind_at, day_at) = found.place_of(row)
    row = Row { ..row, id: at + 1, kind_id: kind_at + 1, day_id: day_at + 1 }
  }

  Book { ..found, kinds, week: renumbered }
}

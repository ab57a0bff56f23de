import ../example

type Pick = Int where 0 <= it <= 4

type Change =
  | add_row(Pick, Pick)
  | remove_row(Pick)
  | shut(Pick)
  | add_day(Pick)
  | remove_day(Pick, Pick)
  | add_kind
  | remove_kind(Pick)
  | reopen

// The model goes by names, which are never used twice, though ids are.
test "a row keeps its day, whatever is added, removed or read from a file" (changes: List<Change>) {
  var book = example.shop()
  book.remove_made_up()
  var expected = row_names(book)
  for at, change in changes {
    kinds = copy book.kinds
    match change {
      :add_row(one, other) => {
        kind = kinds[one % kinds.size]
        day = kind.days[other % kind.days.size]
        book.add_row(kind.id, day.id)
        if expected.size < 14 { expected.push((kind.name, day.name, false)) }
      }
      :remove_row(one) => if one < expected.size {
        book.remove_row(book.week.rows[one].id)
        _ = expected.remove(one)
      }
      :shut(one) => if one < expected.size {
        book.set_bank_shut(book.week.rows[one].id, true)
        expected[one].2 = true
      }
      :add_day(one) => {
        edit kind = book.kinds[one % kinds.size]
        kind.add_day([])
        kind.days[kind.days.size - 1].name = "Added {at}"
      }
      :remove_day(one, other) => {
        kind = kinds[one % kinds.size]
        day = kind.days[other % kind.days.size]
        book.remove_day(kind.id, day.id)
        if kind.days.size > 1 {
          expected.retain(row => row.0 != kind.name or row.1 != day.name)
        }
      }
      :add_kind => {
        book.add_kind()
        book.kinds[kinds.size].name = "Added {at}"
      }
      :remove_kind(one) => {
        kind = kinds[one % kinds.size]
        book.remove_kind(kind.id)
        if kinds.size > 1 { expected.retain(row => row.0 != kind.name) }
      }
      :reopen => book = read(json.encode(book)) else panic("a saved book can be read")
    }

    expect row_names(book) == expected
  }
}

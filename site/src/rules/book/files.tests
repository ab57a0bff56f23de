import ../example

test "a book reads back as it was saved" {
  expect json.try_decode<Book>(json.encode(example.shop())) == example.shop()
}

test "a file whose ids clash is given new ones" {
  var book = example.shop()
  book.week.rows.retain(row => row.kind_id != 2 and row.day_id != 2)
  for at, edit row in book.week.rows { row.id = at + 1 }
  expect read(json.encode(book).replace(`"id":2,`, `"id":1,`)) == book
}

test "a file is refused if its week has a missing day, too many rows or too much cash" {
  text = json.encode(example.shop())
  row = `{"id":9,"kind_id":1,"day_id":1},`
  expect read(text.replace(`"rows":[`, `"rows":[` + row.repeat(7)))?.week.rows.size == 14
  for (was, now) in [
    (`"rows":[`, `"rows":[` + row.repeat(8)),
    (`"kind_id":2`, `"kind_id":4`),
    (`"day_id":5`, `"day_id":6`),
    (`"first_cash":50000`, `"first_cash":100001`),
  ] {
    expect read(text.replace(was, now)) is none
  }
}

test "a file's rounding is from 1 to 10,000, and is 1 if it has none" {
  text = json.encode(Book { ..example.shop(), rounding: 10_000 })
  expect read(text)?.rounding == 10_000
  expect read(text.replace(`"bundle":10000,`, "")) == example.shop()
  for wrong in ["0", "10001", "2.5"] {
    expect read(text.replace(`"bundle":10000`, `"bundle":` + wrong)) is none
  }
}

fn marks(day: Day) -> List<Bool> { day.entries.map(entry => entry.is_made_up) }

// Clashing ids would make one correction or removal hit several customers, days or kinds.
test "any saved book opens with all that it held, and with ids that differ" (saved: Book) {
  opened = read(json.encode(saved)) else panic("a saved book can be read")
  expect Book { ..opened, kinds: saved.kinds, week: saved.week } == saved
  expect opened.week.first_cash == saved.week.first_cash and row_names(opened) == row_names(saved)
  expect opened.kinds.map(kind => kind.name) == saved.kinds.map(kind => kind.name)
  expect Set.of(opened.kinds.map(kind => kind.id)).size == saved.kinds.size
  for at, kind in opened.kinds {
    expect kind.days.map(day => (day.name, day.customers(), marks(day)))
      == saved.kinds[at].days.map(day => (day.name, day.customers(), marks(day)))
    expect Set.of(kind.days.map(day => day.id)).size == kind.days.size
    for day in kind.days {
      expect Set.of(day.entries.map(entry => entry.id)).size == day.entries.size
    }
  }
}

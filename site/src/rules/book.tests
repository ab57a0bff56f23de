import ./carry { Habit, add_up }
import ./example

test "customers who were entered out of order, or twice, are all queued at their own rates" {
  late = Customer { minute: 700, errand: :deposit, amount: 2501 }
  early = Customer { minute: 600, errand: :withdrawal, amount: 2501 }
  unpaid = Customer { minute: 700, errand: :deposit, amount: 49 }
  var day = Day { id: 1, name: "Monday" }
  day.add([late, early, unpaid, late])
  expect day.queue(example.shop().tariff).visits
      .map(visit => (visit.customer, Int(visit.commission)))
    == [(early, 20), (late, 12), (unpaid, 0), (late, 12)]
}

test "a day with no customers is left out" {
  book = example.shop()
  var kind = copy book.kinds[0]
  kind.days.push(Day { id: 9, name: "Blank" })
  expect book.outlook(kind) == book.outlook(book.kinds[0])
}

test "a book reads back as it was saved" {
  expect json.try_decode<Book>(json.encode(example.shop())) == example.shop()
}

test "a file whose ids clash is given new ones" {
  var book = example.shop()
  book.week.rows.retain(row => row.kind_id != 2 and row.day_id != 2)
  for at, edit row in book.week.rows { row.id = at + 1 }
  expect read(json.encode(book).replace(`"id":2,`, `"id":1,`)) == book
}

test "a file is refused if its week has a missing day, too many rows or too much cash" {
  text = json.encode(example.shop())
  row = `{"id":9,"kind_id":1,"day_id":1},`
  expect read(text.replace(`"rows":[`, `"rows":[` + row.repeat(7)))?.week.rows.size == 14
  for (was, now) in [
    (`"rows":[`, `"rows":[` + row.repeat(8)),
    (`"kind_id":2`, `"kind_id":4`),
    (`"day_id":5`, `"day_id":6`),
    (`"first_cash":50000`, `"first_cash":100001`),
  ] {
    expect read(text.replace(was, now)) is none
  }
}

test "a file's rounding is from 1 to 10,000, and is 1 if it has none" {
  text = json.encode(Book { ..example.shop(), bundle: 10_000 })
  expect read(text)?.bundle == 10_000
  expect read(text.replace(`"bundle":10000,`, "")) == example.shop()
  for wrong in ["0", "10001", "2.5"] {
    expect read(text.replace(`"bundle":10000`, `"bundle":` + wrong)) is none
  }
}

fn row_names(book: Book) -> List<(Text, Text, Bool)> {
  book.week.rows.map(row => {
    (book.kind_of(row).name, book.day_of(row).name, row.is_bank_shut)
  })
}

type Pick = Int where 0 <= it <= 4

type Change =
  | add_row(Pick, Pick)
  | remove_row(Pick)
  | shut(Pick)
  | add_day(Pick)
  | remove_day(Pick, Pick)
  | add_kind
  | remove_kind(Pick)
  | reopen

// The model goes by names, which are never used twice, though ids are.
test "a row keeps its day, whatever is added, removed or read from a file" (changes: List<Change>) {
  var book = example.shop()
  book.remove_made_up()
  var expected = row_names(book)
  for at, change in changes {
    kinds = copy book.kinds
    match change {
      :add_row(one, other) => {
        kind = kinds[one % kinds.size]
        day = kind.days[other % kind.days.size]
        book.add_row(kind.id, day.id)
        if expected.size < 14 { expected.push((kind.name, day.name, false)) }
      }
      :remove_row(one) => if one < expected.size {
        book.week.remove(book.week.rows[one].id)
        _ = expected.remove(one)
      }
      :shut(one) => if one < expected.size {
        book.week.set_bank_shut(book.week.rows[one].id, true)
        expected[one].2 = true
      }
      :add_day(one) => {
        edit kind = book.kinds[one % kinds.size]
        kind.add_day([])
        kind.days[kind.days.size - 1].name = "Added {at}"
      }
      :remove_day(one, other) => {
        kind = kinds[one % kinds.size]
        day = kind.days[other % kind.days.size]
        book.remove_day(kind.id, day.id)
        if kind.days.size > 1 {
          expected.retain(row => row.0 != kind.name or row.1 != day.name)
        }
      }
      :add_kind => {
        book.add_kind()
        book.kinds[kinds.size].name = "Added {at}"
      }
      :remove_kind(one) => {
        kind = kinds[one % kinds.size]
        book.remove_kind(kind.id)
        if kinds.size > 1 { expected.retain(row => row.0 != kind.name) }
      }
      :reopen => book = read(json.encode(book)) else panic("a saved book can be read")
    }

    expect row_names(book) == expected
  }
}

test "the first morning's cash falls with the capital, and never rises with it or passes it" {
  var book = example.shop()
  for (capital, cash) in [(50_001, 50_000), (40_000, 40_000), (90_000, 40_000)] {
    book.set_capital(capital)
    book.set_first_cash(capital + 1)
    expect (book.capital, book.week.first_cash) == (capital, cash)
  }
}

fn marks(day: Day) -> List<Bool> { day.entries.map(entry => entry.is_made_up) }

// Clashing ids would make one correction or removal hit several customers, days or kinds.
test "any saved book opens with all that it held, and with ids that differ" (saved: Book) {
  opened = read(json.encode(saved)) else panic("a saved book can be read")
  expect Book { ..opened, kinds: saved.kinds, week: saved.week } == saved
  expect opened.week.first_cash == saved.week.first_cash and row_names(opened) == row_names(saved)
  expect opened.kinds.map(kind => kind.name) == saved.kinds.map(kind => kind.name)
  expect Set.of(opened.kinds.map(kind => kind.id)).size == saved.kinds.size
  for at, kind in opened.kinds {
    expect kind.days.map(day => (day.name, day.customers(), marks(day)))
      == saved.kinds[at].days.map(day => (day.name, day.customers(), marks(day)))
    expect Set.of(kind.days.map(day => day.id)).size == kind.days.size
    for day in kind.days {
      expect Set.of(day.entries.map(entry => entry.id)).size == day.entries.size
    }
  }
}

test "only the day or kind that's named is removed, and never the last" {
  var book = example.shop()
  book.remove_kind(2)
  expect book.kinds == [example.shop().kinds[0], example.shop().kinds[2]]
  for id in [1, 3] { book.remove_kind(id) }
  expect book.kinds == [example.shop().kinds[2]]

  book.remove_day(3, 4)
  expect book.kinds[0].days.map(day => day.name) == ["Monday", "Tuesday", "Wednesday", "Friday"]
  for id in 1..=5 { book.remove_day(3, id) }
  expect book.kinds[0].days == [example.shop().kinds[2].days[4]]
}

test "a blank book keeps the capital, the tariff, the terms and the kinds, but no customer" (
  book: Book,
) {
  blank = book.blanked()
  expect (blank.capital, blank.tariff, blank.terms) == (book.capital, book.tariff, book.terms)
  expect blank.swap_fare == book.swap_fare and blank.week == Week { first_cash: book.capital / 2 }
  expect blank.bundle == book.bundle
  expect blank.kinds.map(kind => kind.name) == book.kinds.map(kind => kind.name)
  expect blank.kinds.all(kind => blank.target(kind) is none)
}

test "the example's week earns most by following the card, and serves most by always swapping" {
  lineup = example.shop().lineup()
  expect Habit.all.map(habit => add_up(lineup.run(habit))).map(it => (it.earned, it.unserved))
    == [(6840, 15), (6664, 7), (6261, 62)]
}

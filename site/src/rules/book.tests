import ./example

test "trips are tried every quarter of an hour, up to and including the latest" {
  terms = Terms { minutes: 45, fare: 100, earliest: 480, latest: 525 }
  expect terms.absences().map(absence => absence.leaves) == [480, 495, 510, 525]
}

test "there's always one departure, and none after the latest time" {
  for (earliest, latest, times) in [
    (0, 0, [0].list()),
    (487, 516, [487, 502].list()),
    (1424, 1439, [1424, 1439].list()),
  ] {
    terms = Terms { minutes: 480, fare: 7, earliest, latest }
    expect terms.absences() == times.map(leaves => Absence { leaves, minutes: 480, fare: 7 })
  }
}

test "customers who were entered out of order, or twice, are all queued at their own rates" {
  late = Customer { minute: 700, errand: :deposit, amount: 2501 }
  early = Customer { minute: 600, errand: :withdrawal, amount: 2501 }
  unpaid = Customer { minute: 700, errand: :deposit, amount: 49 }
  var day = Day { id: 1, name: "Monday" }
  day.add([late, early, unpaid, late])
  expect day.queue(example.shop().tariff).visits
      .map(visit => (visit.customer, Int(visit.commission)))
    == [(early, 20), (late, 12), (unpaid, 0), (late, 12)]
}

test "a day with no customers is left out" {
  book = example.shop()
  var kind = copy book.kinds[0]
  kind.days.push(Day { id: 9, name: "Blank" })
  expect book.outlook(kind) == book.outlook(book.kinds[0])
}

test "a book reads back as it was saved" {
  expect json.try_decode<Book>(json.encode(example.shop())) == example.shop()
}

test "a file whose ids clash is given new ones" {
  text = json.encode(example.shop()).replace(`"id":2,`, `"id":1,`)
  expect read(text) == example.shop()
}

fn marks(day: Day) -> List<Bool> { day.entries.map(entry => entry.is_made_up) }

// Clashing ids would make one correction or removal hit several customers, days or kinds.
test "any saved book opens with all that it held, and with ids that differ" (saved: Book) {
  opened = read(json.encode(saved)) else panic("a saved book can be read")
  expect Book { ..opened, kinds: saved.kinds } == saved
  expect opened.kinds.map(kind => kind.name) == saved.kinds.map(kind => kind.name)
  expect Set.of(opened.kinds.map(kind => kind.id)).size == saved.kinds.size
  for at, kind in opened.kinds {
    expect kind.days.map(day => (day.name, day.customers(), marks(day)))
      == saved.kinds[at].days.map(day => (day.name, day.customers(), marks(day)))
    expect Set.of(kind.days.map(day => day.id)).size == kind.days.size
    for day in kind.days {
      expect Set.of(day.entries.map(entry => entry.id)).size == day.entries.size
    }
  }
}

test "only the day or kind that's named is removed, and never the last" {
  var book = example.shop()
  book.remove_kind(2)
  expect book.kinds == [example.shop().kinds[0], example.shop().kinds[2]]
  for id in [1, 3] { book.remove_kind(id) }
  expect book.kinds == [example.shop().kinds[2]]

  edit kind = book.kinds[0]
  kind.remove_day(4)
  expect kind.days.map(day => day.name) == ["Monday", "Tuesday", "Wednesday", "Friday"]
  for id in 1..=5 { kind.remove_day(id) }
  expect kind.days == [example.shop().kinds[2].days[4]]
}

test "either end of the trip's hours pushes the other along, only if it passes it" {
  var terms = Terms { minutes: 45, fare: 100, earliest: 480, latest: 600 }
  terms.set_earliest(540)
  terms.set_latest(570)
  expect terms == Terms { minutes: 45, fare: 100, earliest: 540, latest: 570 }
  terms.set_earliest(660)
  expect (terms.earliest, terms.latest) == (660, 660)
  terms.set_latest(300)
  expect (terms.earliest, terms.latest) == (300, 300)
}

test "a blank book keeps the capital, the tariff, the terms and the kinds, but no customer" (
  book: Book,
) {
  blank = book.blanked()
  expect (blank.capital, blank.tariff, blank.terms) == (book.capital, book.tariff, book.terms)
  expect blank.swap_fare == book.swap_fare
  expect blank.kinds.map(kind => kind.name) == book.kinds.map(kind => kind.name)
  expect blank.kinds.all(kind => blank.target(kind) is none)
}

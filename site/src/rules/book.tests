import ./example

test "trips are tried every quarter of an hour, up to and including the latest" {
  terms = Terms { minutes: 45, fare: 100, earliest: 480, latest: 525 }
  expect terms.absences().map(absence => absence.leaves) == [480, 495, 510, 525]
}

test "there's always one departure, and none after the latest time" {
  for (earliest, latest, times) in [
    (0, 0, [0].list()),
    (487, 516, [487, 502].list()),
    (1424, 1439, [1424, 1439].list()),
  ] {
    terms = Terms { minutes: 480, fare: 7, earliest, latest }
    expect terms.absences() == times.map(leaves => Absence { leaves, minutes: 480, fare: 7 })
  }
}

test "customers who were entered out of order, or twice, are all queued at their own rates" {
  late = Customer { minute: 700, errand: :deposit, amount: 2501 }
  early = Customer { minute: 600, errand: :withdrawal, amount: 2501 }
  unpaid = Customer { minute: 700, errand: :deposit, amount: 49 }
  var day = Day { id: 1, name: "Monday" }
  day.add([late, early, unpaid, late])
  expect day.queue(example.shop().tariff).visits
      .map(visit => (visit.customer, Int(visit.commission)))
    == [(early, 20), (late, 12), (unpaid, 0), (late, 12)]
}

test "a day with no customers is left out" {
  book = example.shop()
  var kind = copy book.kinds[0]
  kind.days.push(Day { id: 9, name: "Blank" })
  expect book.outlook(kind) == book.outlook(book.kinds[0])
}

test "a book reads back as it was saved" {
  expect json.try_decode<Book>(json.encode(example.shop())) == example.shop()
}

test "a file whose ids clash is given new ones" {
  text = json.encode(example.shop()).replace(`"id":2,`, `"id":1,`)
  expect read(text) == example.shop()
}

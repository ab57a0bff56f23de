import ../example

test "customers who were entered out of order, or twice, are all queued at their own rates" {
  late = Customer { minute: 700, errand: :deposit, amount: 2501 }
  early = Customer { minute: 600, errand: :withdrawal, amount: 2501 }
  unpaid = Customer { minute: 700, errand: :deposit, amount: 49 }
  var day = Day { id: 1, name: "Monday" }
  day.add([late, early, unpaid, late])
  expect day.queue(example.shop().tariff).visits
      .map(visit => (visit.customer, Int(visit.commission)))
    == [(early, 20), (late, 12), (unpaid, 0), (late, 12)]
}

test "a day with no customers is left out" {
  book = example.shop()
  var kind = copy book.kinds[0]
  kind.days.push(Day { id: 9, name: "Blank" })
  expect book.outlook(kind) == book.outlook(book.kinds[0])
}

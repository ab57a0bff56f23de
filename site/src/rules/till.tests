fn withdrawal(amount: Amount) -> Customer { Customer { minute: 600, errand: :withdrawal, amount } }
fn deposit(amount: Amount) -> Customer { Customer { minute: 600, errand: :deposit, amount } }

test "a withdrawal turns cash into balance, and a deposit turns it back" {
  var till = Till(1000, 700)
  expect till.serve(withdrawal(500))
  expect (till.cash, till.phone) == (200, 800)
  expect till.serve(deposit(50))
  expect (till.cash, till.phone) == (250, 750)
}

test "the last shilling can be paid out, but one more turns the customer away" {
  var till = Till(1000, 700)
  expect not till.serve(withdrawal(701)) and not till.serve(deposit(301))
  expect till == Till(1000, 700)
  expect till.serve(withdrawal(700)) and till.serve(deposit(1000))
}

fn cash_after_turning(cash: Shillings, wanted: Shillings, rounding: Rounding) -> Int {
  Till(10_000, min(cash, 10_000)).turned_toward(Till(10_000, min(wanted, 10_000)), rounding).cash
}

test "she turns the nearest multiple, and a half goes to the larger, whichever way she's turning" {
  expect cash_after_turning(3501, 8000, 1000) == 7501
  expect cash_after_turning(3500, 8000, 1000) == 8500
  expect cash_after_turning(6499, 2000, 1000) == 2499
  expect cash_after_turning(6500, 2000, 1000) == 1500

  // An odd rounding has no half.
  expect cash_after_turning(0, 7, 5) == 5 and cash_after_turning(0, 8, 5) == 10
}

test "a sum that would round to nothing is turned as it is" {
  expect cash_after_turning(7501, 8000, 1000) == 8000
  expect cash_after_turning(8499, 8000, 1000) == 8000
  expect cash_after_turning(8000, 8000, 1000) == 8000
  expect cash_after_turning(7500, 8000, 1000) == 8500
}

test "she can turn all that she has, but rounds down if she's a shilling short" {
  expect cash_after_turning(2000, 9900, 1000) == 10_000
  expect cash_after_turning(2001, 9900, 1000) == 9001
  expect cash_after_turning(8000, 100, 1000) == 0
  expect cash_after_turning(7999, 100, 1000) == 999

  // With less than the rounding, that would be nothing.
  expect cash_after_turning(1, 8000, 10_000) == 8000
  expect cash_after_turning(9999, 2000, 10_000) == 2000
}

test "the stops are whole steps, and the last is all of an odd capital" {
  stops = splits(123_456).map(till => till.cash)
  expect stops[..3] == [0, 2000, 4000]
  expect stops[stops.size - 3..] == [120_000, 122_000, 123_456]
  expect splits(100_000).size == 101
  expect splits(1).map(till => till.cash) == [0, 1]
}

test "one shilling more than a hundred steps takes the next step size" {
  capitals: List<Amount> = [100, 101, 100_000, 100_001, 5_000_000, 5_000_001, 10_000_000]
  expect capitals.map(capital => Int(step_for(capital)))
    == [1, 5, 1000, 2000, 50_000, 100_000, 100_000]
}

test "the stops rise, and there are never too many" (capital: Amount) {
  stops = splits(capital)
  expect stops.size <= 101
  for at in 1..stops.size { expect stops[at - 1].cash < stops[at].cash }
}

test "the nearest stop is found, even for a sum that's off the scale" {
  stops = splits(100_000)
  expect [0, 1400, 1600, 250_000].map(cash => nearest(stops, cash)) == [0, 1, 2, 100]
}

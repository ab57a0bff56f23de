import ./helpers { deposit, withdrawal }

// All three are served with 400 to 500 in cash. Below that the last is turned away, which costs
// just 2%. Below 200 the large withdrawal is, and above 500 the deposit is, and both cost more.
test "the range takes in a stop that's exactly 2% short, and none that's shorter" {
  day = Queue([deposit(540, 500, 3), withdrawal(550, 700, 95), withdrawal(560, 200, 2)])
  found = find(Outlook(1000, [day]), [], 0) else panic("there's a day")
  expect (found.plan.opening.cash, found.commission, found.served, found.customers)
    == (450, 100, 3, 3)
  expect (found.leeway.least.cash, found.leeway.most.cash) == (200, 500)
}

test "where nobody can be served, every split is as good as any, and no trip is advised" {
  free = Absence { leaves: 0, minutes: 5, fare: 0 }
  expect find(Outlook(1000, [Queue([withdrawal(540, 1001)])]), [free], 0) == Target {
    plan: Plan { opening: Till(1000, 500) },
    commission: 0,
    served: 0,
    customers: 1,
    leeway: CashRange { least: Till(1000, 0), most: Till(1000, 1000) },
    no_swap: CashRange { least: Till(1000, 0), most: Till(1000, 1000) },
    fallback: Till(1000, 500),
    fallback_commission: 0,
  }
}

test "a split between two stops of the range can earn only half as much" {
  day = Queue([
    withdrawal(540, 4970), withdrawal(541, 2475), withdrawal(542, 2475), withdrawal(543, 30),
  ])
  outlook = Outlook(5000, [day])
  CashRange { least, most } = find(outlook, [], 0)?.leeway else panic("there's a day")
  expect (least.cash, most.cash) == (2550, 5000)
  expect [Till(5000, 4950), Till(5000, 4980), Till(5000, 5000)].map(opening => outlook.total(Plan {
    opening,
  })) == [20, 10, 20]
}

// Below 200 in cash a swap gains 3 1/3 a day, which rounds to 3. Above 700 it gains exactly 4.
test "a swap has to gain more than its fare, by the exact totals" {
  days = [
    Queue([withdrawal(540, 200, 10)]),
    Queue([deposit(540, 300, 12)]),
    Queue([deposit(540, 1001)]),
  ]
  for (fare, least, most) in [(0, 200, 700), (3, 200, 700), (4, 0, 1000)] {
    range = find(Outlook(1000, days), [], fare)?.no_swap else panic("there are days")
    expect (range.least.cash, range.most.cash) == (least, most)
  }
}

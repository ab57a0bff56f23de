import ./customer { Shillings }
import ./helpers { deposit, withdrawal }
import ./replay { Absence }

// On the first day a trip gives up 6 and wins back 50. On the second it does nothing.
fn at_fare(fare: Shillings) -> Verdict {
  busy = [
    withdrawal(540, 1000), deposit(605, 10, 6), withdrawal(610, 500, 9), withdrawal(720, 900, 50),
  ]
  outlook = Outlook(1000, [Queue(busy), Queue([withdrawal(540, 100)])])
  full = Till(1000, 1000)
  weigh(outlook, full, Trip { absence: Absence { leaves: 600, minutes: 30, fare }, refill: full })
}

test "a trip is weighed over all the days" {
  expect at_fare(10) == Verdict {
    pays: true,
    loses: false,
    gain: 12,
    won_back: 25,
    given_up: 3,
    days_that_pay: 1,
    highest_fare: 21,
  }
}

test "a trip that only breaks even doesn't pay" {
  expect at_fare(21).pays and not at_fare(22).pays
  expect at_fare(43).days_that_pay == 1 and at_fare(44).days_that_pay == 0
}

test "a trip that wins back one shilling is worth making only if it's free" {
  outlook = Outlook(1000, [
    Queue([withdrawal(720, 900, 1)]),
    Queue([deposit(540, 10)]),
    Queue([deposit(540, 10)]),
  ])
  free = Trip { absence: Absence { leaves: 600, minutes: 30, fare: 0 }, refill: Till(1000, 1000) }
  expect weigh(outlook, Till(1000, 0), free) == Verdict {
    pays: true,
    loses: false,
    gain: 0,
    won_back: 0,
    given_up: 0,
    days_that_pay: 1,
    highest_fare: 0,
  }

  expect weigh(outlook, Till(1000, 900), free).highest_fare is none
}

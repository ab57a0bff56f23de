import ./helpers { deposit, withdrawal }

fn with_trip(cash: Shillings, leaves: Minute, refill: Shillings) -> Plan {
  absence = Absence { leaves, minutes: 30, fare: 50 }
  Plan {
    opening: Till(1000, min(cash, 1000)),
    trip: Trip { absence, refill: Till(1000, min(refill, 1000)) },
  }
}

test "a deposit brings in the cash that a later withdrawal needs" {
  queue = Queue([withdrawal(600, 500, 7), deposit(610, 300, 9), withdrawal(620, 500, 11)])
  steps = queue.replay(Plan { opening: Till(1000, 200) })
  expect steps.map(step => step.outcome) == [:turned_away, :served, :served]
  expect steps.map(step => step.after.cash) == [200, 500, 0]
  expect queue.takings(Plan { opening: Till(1000, 200) }) == 20
}

test "customers are taken by the clock, and those who tie stay in their order" {
  queue = Queue([deposit(700, 1), deposit(600, 3), deposit(600, 2)])
  expect queue.visits.map(visit => visit.customer.amount) == [3, 2, 1]
}

test "the minute that she leaves is lost, and the minute that she's back isn't" {
  minutes: List<Minute> = [599, 600, 629, 630]
  steps = Queue(minutes.map(minute => withdrawal(minute, 100))).replay(with_trip(100, 600, 900))
  expect steps.map(step => step.outcome) == [:served, :lost, :lost, :served]
  expect steps.map(step => step.after.cash) == [0, 0, 0, 800]
}

test "a trip may come before every customer, after them all, or run past midnight" {
  queue = Queue([withdrawal(600, 500), withdrawal(1439, 100)])
  expect queue.takings(with_trip(0, 0, 600)) == 20
  expect queue.takings(with_trip(600, 1430, 0)) == 10
  expect Queue([]).replay(with_trip(0, 600, 0)).is_empty()
}

import ./helpers { deposit, withdrawal }
import ./replay { Absence, Queue, Trip }

test "a day with a trip is summed up, and its till is read at any minute" {
  trip = Trip { absence: Absence { leaves: 600, minutes: 30, fare: 5 }, refill: Till(1000, 900) }
  plan = Plan { opening: Till(1000, 500), trip }
  visits = [
    withdrawal(540, 200, 1), withdrawal(550, 400, 2), deposit(610, 50, 4), withdrawal(630, 100, 8),
  ]
  steps = Queue(visits).replay(plan)
  expect tally(steps) == Tally { served: 2, turned_away: 1, lost: 1, commission: 9, missed: 6 }
  expect [539, 540, 629, 630].map(minute => till_at(steps, plan, minute).cash)
    == [500, 300, 300, 800]
}

test "the refill shows from the minute that she's back, even if nobody is served afterwards" {
  trip = Trip { absence: Absence { leaves: 1420, minutes: 30, fare: 5 }, refill: Till(1000, 900) }
  plan = Plan { opening: Till(1000, 500), trip }
  steps = Queue([deposit(0, 100), withdrawal(0, 550), withdrawal(1439, 1)]).replay(plan)
  expect levels(steps, plan).map(level => (level.minute, Int(level.till.cash)))
    == [(0, 600), (0, 50), (1450, 900)]
  expect [-1, 0, 1449, 1450].map(minute => till_at(steps, plan, minute).cash) == [500, 50, 50, 900]
  expect levels([], plan) == [Level { minute: 1450, till: trip.refill }]
}

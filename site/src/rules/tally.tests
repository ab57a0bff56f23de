import ./helpers { deposit, withdrawal }
import ./replay { Absence, Queue, Trip }

test "a day with a trip is summed up, and its till is read at any minute" {
  trip = Trip { absence: Absence { leaves: 600, minutes: 30, fare: 5 }, refill: Till(1000, 900) }
  plan = Plan { opening: Till(1000, 500), trip }
  visits = [
    withdrawal(540, 200, 1), withdrawal(550, 400, 2), deposit(610, 50, 4), withdrawal(630, 100, 8),
  ]
  steps = Queue(visits).replay(plan)
  expect tally(steps) == Tally { served: 2, turned_away: 1, lost: 1, commission: 9, missed: 6 }
  expect [539, 540, 629, 630].map(minute => till_at(steps, plan, minute).cash)
    == [500, 300, 300, 800]
}

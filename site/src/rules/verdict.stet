// Weighs a trip against staying open with the same opening split.
import ./outlook { Outlook }
import ./replay { Plan, Queue, Trip }
import ./till { Till }

// The sums are for an average day. `gain` is the difference between the two plans' rounded
// commissions, and `won_back` takes up the rounding, so that the figures on the page add up.
pub data Verdict {
  pays: Bool,
  gain: Int,
  won_back: Int,
  given_up: Int,
  days_that_pay: Int,
  highest_fare: Int?,
}

pub fn weigh(outlook: Outlook, opening: Till, trip: Trip) -> Verdict {
  require trip.refill.capital == opening.capital
  claim result.gain == result.won_back - result.given_up - trip.absence.fare
  claim result.pays == (outlook.total(Plan { opening, trip }) > outlook.total(Plan { opening }))

  (going, staying, fare) = (Plan { opening, trip }, Plan { opening }, trip.absence.fare)
  (if_going, if_staying) = (outlook.total(going), outlook.total(staying))
  gain = outlook.per_day(if_going) - outlook.per_day(if_staying)
  given_up = outlook.per_day(outlook.days.sum(day => earned_meanwhile(day, staying, trip)))
  before_fares = if_going - if_staying + fare * outlook.days.size
  Verdict {
    pays: if_going > if_staying,
    gain,
    won_back: gain + given_up + fare,
    given_up,
    days_that_pay: outlook.days.count(day => day.takings(going) - fare > day.takings(staying)),
    highest_fare: if before_fares > 0 { (before_fares - 1) / outlook.days.size } else { none },
  }
}

// What staying open would have earned during the trip. Those who would have been turned away
// anyway cost nothing.
fn earned_meanwhile(day: Queue, staying: Plan, trip: Trip) -> Int {
  (left, back) = (day.count_before(trip.absence.leaves), day.count_before(trip.absence.returns()))
  day.replay(staying)[left..back].sum(step => step.earned())
}

// Weighs a trip against staying open with the same opening split.
import ./customer { Shillings }
import ./outlook { Outlook, net }
import ./replay { Absence, Plan, Queue, Trip }
import ./till { Till }

// `pays` and `loses` go by the exact totals, and the sums are for an average day. `gain` is the
// difference between the two plans' rounded commissions, and `won_back` takes up the rounding, so
// that the figures on the page add up.
pub data Verdict {
  pays: Bool,
  loses: Bool,
  gain: Int,
  won_back: Int,
  given_up: Int,
  days_that_pay: Int,
  highest_fare: Int?,
}

// What staying open earns between the minute that she would leave and the minute that she'd be
// back.
spec fn given_up_on(day: Queue, opening: Till, absence: Absence) -> Int {
  day.earned_until(absence.returns(), opening) - day.earned_until(absence.leaves, opening)
}

// What the rest of the day earns with the refill, less what it earns if she stays open.
spec fn won_back_on(day: Queue, opening: Till, trip: Trip) -> Int {
  if_staying = day.earned(Plan { opening }) - day.earned_until(trip.absence.returns(), opening)
  day.earned_after(trip.absence, trip.refill) - if_staying
}

spec fn pays_at(days: [Queue], opening: Till, trip: Trip, fare: Shillings) -> Bool {
  require trip.refill.capital == opening.capital

  priced = Trip { ..trip, absence: Absence { ..trip.absence, fare } }
  net(days, Plan { opening, trip: priced }) > net(days, Plan { opening })
}

pub fn weigh(outlook: Outlook, opening: Till, trip: Trip) -> Verdict {
  require trip.refill.capital == opening.capital
  claim result.gain == result.won_back - result.given_up - trip.absence.fare
  claim result.pays == (outlook.total(Plan { opening, trip }) > outlook.total(Plan { opening }))
  claim result.loses == (outlook.total(Plan { opening, trip }) < outlook.total(Plan { opening }))
  claim result.gain
    == outlook.per_day(outlook.total(Plan { opening, trip }))
      - outlook.per_day(outlook.total(Plan { opening }))

  // The page never says "Yes" over a loss, "No" over a gain, or "breaks even" over either.
  claim if result.pays { result.gain >= 0 } else { result.gain <= 0 }
  claim result.pays or result.loses or result.gain == 0

  // Each line of the breakdown is right by itself. Three roundings go into `won_back`, so it's
  // less than a shilling and a half out.
  claim outlook.is_average(
    result.given_up,
    outlook.days.sum(day => given_up_on(day, opening, trip.absence)),
  )
  claim result.given_up >= 0
  spec won = outlook.days.sum(day => won_back_on(day, opening, trip))
  claim outlook.days.is_empty()
    or 2 * (result.won_back * outlook.days.size - won).abs() < 3 * outlook.days.size
  claim result.days_that_pay == outlook.days.count(day => {
    day.earned(Plan { opening, trip }) - trip.absence.fare > day.earned(Plan { opening })
  })

  // The same trip would pay at every fare up to the highest, and at no other.
  claim every other: Shillings {
    pays_at(outlook.days, opening, trip, other)
      == (result.highest_fare is some(highest) and other <= highest)
  }

  claim if result.highest_fare is some(highest) { highest >= 0 }

  (going, staying, fare) = (Plan { opening, trip }, Plan { opening }, trip.absence.fare)
  (if_going, if_staying) = (outlook.total(going), outlook.total(staying))
  gain = outlook.per_day(if_going) - outlook.per_day(if_staying)
  given_up = outlook.per_day(outlook.days.sum(day => earned_meanwhile(day, staying, trip)))
  before_fares = if_going - if_staying + fare * outlook.days.size

  proof halves_add_up(outlook.days, opening, trip)

  // Another fare changes nothing but what she pays each day.
  prove every other: Shillings {
    pays_at(outlook.days, opening, trip, other) == (other * outlook.days.size < before_fares)
  }

  Verdict {
    pays: if_going > if_staying,
    loses: if_going < if_staying,
    gain,
    won_back: gain + given_up + fare,
    given_up,
    days_that_pay: outlook.days.count(day => day.takings(going) - fare > day.takings(staying)),
    highest_fare: if before_fares > 0 { (before_fares - 1) / outlook.days.size } else { none },
  }
}

// What staying open would have earned during the trip. Those who would have been turned away
// anyway cost nothing.
fn earned_meanwhile(day: Queue, staying: Plan, trip: Trip) -> Int {
  claim if staying.trip is none { result == given_up_on(day, staying.opening, trip.absence) }
  claim result >= 0

  (left, back) = (day.count_before(trip.absence.leaves), day.count_before(trip.absence.returns()))
  day.replay(staying)[left..back].sum(step => step.earned())
}

// The morning is the same either way, so a trip changes only what comes after it begins.
proof fn halves_add_up(days: [Queue], opening: Till, trip: Trip) {
  require trip.refill.capital == opening.capital
  claim net(days, Plan { opening, trip }) - net(days, Plan { opening })
    == days.sum(day => won_back_on(day, opening, trip))
      - days.sum(day => given_up_on(day, opening, trip.absence))
      - trip.absence.fare * days.size

  if days.size > 0 { halves_add_up(days[..days.size - 1], opening, trip) }
}

// The plan that the supervisor is trying out, and what it would earn.
import ../rules/counter { Step }
import ../rules/peak { first_peak }
import ../rules/replay { Plan, Trip }
import ../rules/till { nearest }
import ./chosen
import ./saved

pub data Replay { day_id: Int, name: Text, steps: List<Step> }

// These are wishes, which are fitted to whatever the capital and the trip's terms are now. Until
// a slider is moved, the opening split is down the middle and the refill is the best one.
var wanted_cash: Int? = none
var wanted_refill: Int? = none

// This is none while the shop stays open.
var wanted_departure: Int? = none

pub live outlook = saved.book.outlook(chosen.kind)
pub live best = saved.book.target(chosen.kind)
pub live opening_stop = nearest(@outlook.stops, @wanted_cash else (@outlook.capital / 2))
pub live opening = @outlook.stops[@opening_stop]

// Each trip that she could make, with its best refill, and what it would gain over staying open.
pub live trips = saved.book.terms.absences()
  .map(absence => Trip { absence, refill: @outlook.best_refill(absence) })

live if_staying = @outlook.total(Plan { opening: @opening })
pub live gains = @trips.map(trip => @outlook.total(Plan { opening: @opening, trip }) - @if_staying)

// The position of the chosen trip, or else of the earliest of the best, as in the target.
pub live departure = match @wanted_departure {
  some(minute) => @trips.find_last_where(trip => trip.absence.leaves <= minute) else 0
  none => first_peak(@gains)
}

pub live refill_stop = nearest(@outlook.stops, @wanted_refill else @trips[@departure].refill.cash)

pub live trip: Trip? = if @wanted_departure is not none {
  Trip { absence: @trips[@departure].absence, refill: @outlook.stops[@refill_stop] }
} else {
  none
}

pub live plan = Plan { opening: @opening, trip: @trip }

// What each stop of the two sliders would earn, if the rest of the plan stayed as it is.
pub live opening_totals = @outlook.opening_totals(@trip)

pub live refill_totals = @outlook.refill_totals(@opening, @trips[@departure].absence)

pub live replays = chosen.kind.entered_days().map(day => {
  Replay { day_id: day.id, name: day.name, steps: day.queue(saved.book.tariff).replay(@plan) }
})

// The day that's drawn at full size. It's none if no day of this kind has any customers.
pub live shown: Replay? = @replays.get(@replays.find_where(it => it.day_id == chosen.day.id) else 0)

pub fn open_with(cash: Int) { @wanted_cash = cash }

pub fn adopt(plan: Plan) {
  @wanted_cash = plan.opening.cash
  leave_at(plan.trip?.absence.leaves)
}

pub fn refill_with(cash: Int) { @wanted_refill = cash }

pub fn leave_at(minute: Int?) { (@wanted_departure, @wanted_refill) = (minute, none) }

pub fn switch_trip(is_on: Bool) {
  leave_at(if is_on { @trips[@departure].absence.leaves } else { none })
}

// The opening split carries over, so that it can be compared from kind to kind. A trip doesn't.
pub fn choose_kind(id: Int) {
  if id == chosen.kind.id { return }
  chosen.choose_kind(id)
  leave_at(none)
}

pub fn start_over() {
  (@wanted_cash, @wanted_refill, @wanted_departure) = (none, none, none)
}

// Compares plans over all the days of one kind. A plan is the same on each of those days, since in
// the morning she knows only what kind of day it will be.
import ./customer { Amount }
import ./peak { peak }
import ./replay { Absence, Plan, Queue, Trip }
import ./till { Till, are_stops, splits }

pub type Outlook {
  pub readonly capital: Amount,
  pub readonly stops: List<Till>,
  pub readonly days: List<Queue>,
}
  claim are_stops(@stops, @capital)

pub fn Outlook.new(capital: Amount, take days: List<Queue>) -> Outlook {
  claim result.capital == capital and result.days == days

  Outlook { capital, stops: splits(capital), days }
}

// The commission from all the days together, less a fare for each trip.
pub spec fn net(days: [Queue], plan: Plan) -> Int {
  days.sum(day => day.earned(plan) - plan.fare())
}

spec fn net_before(days: [Queue], absence: Absence, opening: Till) -> Int {
  days.sum(day => day.earned_before(absence, opening))
}

spec fn net_after(days: [Queue], absence: Absence, refill: Till) -> Int {
  days.sum(day => day.earned_after(absence, refill) - absence.fare)
}

pub fn Outlook.total(self, plan: Plan) -> Int {
  claim result == net(@days, plan)

  @days.sum(day => day.takings(plan) - plan.fare())
}

// What each stop would earn as the opening, if the rest of the plan stayed as it is.
pub fn Outlook.opening_totals(self, trip: Trip?) -> List<Int> {
  require (trip?.refill.capital else @capital) == @capital
  claim result.size == @stops.size
  claim every at, opening in @stops { result[at] == net(@days, Plan { opening, trip }) }

  @stops.map(opening => @total(Plan { opening, trip }))
}

// The same for each stop as the refill.
pub fn Outlook.refill_totals(self, opening: Till, absence: Absence) -> List<Int> {
  require opening.capital == @capital
  claim result.size == @stops.size
  claim every at, refill in @stops {
    result[at] == net(@days, Plan { opening, trip: Trip { absence, refill } })
  }

  @stops.map(refill => @total(Plan { opening, trip: Trip { absence, refill } }))
}

fn Outlook.total_before(self, absence: Absence, opening: Till) -> Int {
  claim result == net_before(@days, absence, opening)

  @days.sum(day => day.takings_before(absence, opening))
}

fn Outlook.total_after(self, absence: Absence, refill: Till) -> Int {
  claim result == net_after(@days, absence, refill)

  @days.sum(day => day.takings_after(absence, refill) - absence.fare)
}

// This is a day's share of the total to the nearest shilling, and a half goes up.
pub spec fn Outlook.is_average(self, share: Int, total: Int) -> Bool {
  if @days.is_empty() {
    share == 0
  } else {
    -@days.size < 2 * (share * @days.size - total) <= @days.size
  }
}

pub fn Outlook.per_day(self, total: Int) -> Int {
  claim @is_average(result, total)

  if @days.is_empty() { 0 } else { (2 * total + @days.size).floor_div(2 * @days.size) }
}

// No way of staying open earns more than this.
pub spec fn Outlook.tops_staying_open(self, earned: Int) -> Bool {
  every opening in @stops { net(@days, Plan { opening }) <= earned }
}

// No opening and refill earn more than this with that trip.
spec fn Outlook.tops_trip(self, absence: Absence, earned: Int) -> Bool {
  every opening in @stops {
    every refill in @stops {
      net(@days, Plan { opening, trip: Trip { absence, refill } }) <= earned
    }
  }
}

// The plan is one of those that the search has to consider.
pub spec fn Outlook.offers(self, plan: Plan, absences: [Absence]) -> Bool {
  if plan.trip is some(trip) and not (absences.has(trip.absence) and @stops.has(trip.refill)) {
    return false
  }

  @stops.has(plan.opening)
}

// The best plan that keeps the shop open all day.
pub fn Outlook.best_open(self) -> Plan {
  claim result.trip is none and @stops.has(result.opening)
  claim @tops_staying_open(net(@days, result))
  claim net(@days, result) >= 0

  Plan { opening: @stops[peak(@opening_totals(none))] }
}

pub fn Outlook.best_opening(self, absence: Absence) -> Till {
  claim @stops.has(result)
  claim every other in @stops {
    net_before(@days, absence, other) <= net_before(@days, absence, result)
  }

  @stops[peak(@stops.map(opening => @total_before(absence, opening)))]
}

pub fn Outlook.best_refill(self, absence: Absence) -> Till {
  claim @stops.has(result)
  claim every other in @stops {
    net_after(@days, absence, other) <= net_after(@days, absence, result)
  }

  @stops[peak(@stops.map(refill => @total_after(absence, refill)))]
}

// The best plan that makes this trip, which is found without trying every pair of splits.
fn Outlook.best_with(self, absence: Absence) -> Plan {
  claim result.trip?.absence == absence and @stops.has(result.opening)
  claim result.trip is some(trip) and @stops.has(trip.refill)
  claim @tops_trip(absence, net(@days, result))

  // A trip wipes out whatever the morning did to the till, so the two halves of a day add up.
  prove every opening in @stops {
    every refill in @stops {
      net(@days, Plan { opening, trip: Trip { absence, refill } })
        == net_before(@days, absence, opening) + net_after(@days, absence, refill)
    }
  }

  Plan { opening: @best_opening(absence), trip: Trip { absence, refill: @best_refill(absence) } }
}

// The morning target: the best plan of all, with one of these trips or with none.
pub fn Outlook.best(self, absences: [Absence]) -> Plan {
  claim @stops.has(result.opening) and @tops_staying_open(net(@days, result))
  claim every absence in absences { @tops_trip(absence, net(@days, result)) }

  claim if result.trip is some(trip) { @stops.has(trip.refill) }

  // She's never sent on a trip unless it beats every way of staying open.
  claim if result.trip is some(trip) {
    absences.has(trip.absence) and @tops_staying_open(net(@days, result) - 1)
  }

  var best = @best_open()
  for absence in absences {
    plan = @best_with(absence)
    if @total(plan) > @total(best) { best = plan }
  }

  best
}

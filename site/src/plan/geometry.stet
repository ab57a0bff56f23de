// Where things go on a day's chart. Both directions are in percent, from the top left corner.
import ../rules/outlook { Outlook }
import ../rules/replay { Plan }
import ../rules/tally { Level }
import ../rules/till { Till }

// The whole hours that a chart covers, as minutes from midnight.
pub data Hours { start: Int, end: Int }

// Every day of one kind is drawn on the same hours, so that they can be compared.
pub fn hours_for(outlook: Outlook, plan: Plan) -> Hours {
  arrivals = outlook.days.flat_map(day => day.visits.map(visit => Int(visit.customer.minute)))
  hours_around(arrivals + trip_minutes(plan))
}

pub fn trip_minutes(plan: Plan) -> List<Int> {
  trip = plan.trip else return []
  [trip.absence.leaves, trip.absence.returns()]
}

pub fn hours_around(minutes: [Int]) -> Hours {
  (first, last) = (minutes.min() else 0, minutes.max() else 0)
  Hours { start: first / 60 * 60, end: last / 60 * 60 + 60 }
}

pub fn Hours.x(self, minute: Int) -> F64 { percent(minute - @start, @end - @start) }

// The hours to label, of which there are at most seven.
pub fn Hours.ticks(self) -> List<Int> {
  var ticks = List<Int>()
  for minute in @start..=@end by (@end - @start).ceil_div(6 * 60) * 60 { ticks.push(minute) }
  ticks
}

// The phone's balance fills the chart from the top, and the cash from the bottom.
pub fn y(till: Till) -> F64 { percent(till.phone, till.capital) }

fn percent(part: Int, whole: Int) -> F64 { (10_000.0 * F64(part) / F64(whole)).round() / 100.0 }

// An SVG path along the border between the two.
pub fn border(hours: Hours, opening: Till, levels: [Level]) -> Text {
  var path = "M0 {y(opening)}"
  for level in levels { path.add("H{hours.x(level.minute)}V{y(level.till)}") }
  path + "H100"
}

expect Hours { start: 420, end: 1140 }.ticks() == [420, 540, 660, 780, 900, 1020, 1140]
expect Hours { start: 540, end: 600 }.ticks() == [540, 600]

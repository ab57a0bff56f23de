// The advice for one kind of day.
import ./outlook { Outlook }
import ./peak { near_peak }
import ./replay { Absence, Plan }
import ./tally { tally }
import ./till { Till }

pub const leeway_percent = 2

// The commissions are for an average day, and the counts are for all the days together.
pub data Target {
  plan: Plan,
  commission: Int,
  served: Int,
  customers: Int,
  // Any opening between these two earns within `leeway_percent` of the plan.
  leeway: (Till, Till),
  // The best that she can do if she can't leave the shop.
  fallback: Till,
  fallback_commission: Int,
}

// This is none if no customers have been entered.
pub fn find(outlook: Outlook, absences: [Absence]) -> Target? {
  claim (result is none) == outlook.days.is_empty()
  claim if result is some(found) { found.plan == outlook.best(absences) }

  if outlook.days.is_empty() { return none }
  (plan, fallback) = (outlook.best(absences), outlook.best_open())
  totals = outlook.stops.map(opening => outlook.total(Plan { ..plan, opening }))
  (least, most) = near_peak(totals, leeway_percent)
  summary = tally(outlook.days.flat_map(day => day.replay(plan)))
  Target {
    plan,
    commission: outlook.per_day(outlook.total(plan)),
    served: summary.served,
    customers: summary.customers(),
    leeway: (outlook.stops[least], outlook.stops[most]),
    fallback: fallback.opening,
    fallback_commission: outlook.per_day(outlook.total(fallback)),
  }
}

// The advice for one kind of day.
import ./customer { Shillings }
import ./outlook { Outlook, net }
import ./peak { is_within, near_peak, run_around }
import ./replay { Absence, Plan, Queue }
import ./tally { tally }
import ./till { Till }

pub const leeway_percent = 2

// The splits from the one with the least cash to the one with the most, including both.
pub data CashRange { least: Till, most: Till }

// The commissions are for an average day, and the counts are for all the days together.
pub data Target {
  plan: Plan,
  commission: Int,
  served: Int,
  customers: Int,
  // Every stop in this range earns within `leeway_percent` of the plan. A split between two stops
  // may not, as it can serve one large customer in place of several small ones.
  leeway: CashRange,
  // If she closed with cash in this range, she opens with it, and otherwise swaps.
  no_swap: CashRange,
  // The best that she can do if she can't leave the shop.
  fallback: Till,
  fallback_commission: Int,
}

// The range is a run of stops around the plan's own, which all earn within 2% of it. It takes in
// every stop that it can, so the next one on either side earns less than that.
spec fn is_leeway(outlook: Outlook, plan: Plan, range: CashRange) -> Bool {
  require plan.opening.capital == outlook.capital

  (stops, least, most) = (outlook.stops, range.least, range.most)
  stops.has(least)
    and stops.has(most)
    and least.cash <= plan.opening.cash <= most.cash
    and every at, opening in stops {
      is_near = is_within(net(outlook.days, Plan { ..plan, opening }), net(outlook.days, plan), 2)
      is_next =
        (at > 0 and stops[at - 1] == most) or (at < stops.size - 1 and stops[at + 1] == least)
      if least.cash <= opening.cash <= most.cash {
        is_near
      } else if is_next {
        not is_near
      } else {
        true
      }
    }
}

fn leeway(outlook: Outlook, plan: Plan) -> CashRange {
  require outlook.stops.has(plan.opening)
  claim is_leeway(outlook, plan, result)

  top = outlook.stops.find(plan.opening) else panic("the plan opens at a stop")
  (least, most) = near_peak(outlook.opening_totals(plan.trip), top, leeway_percent)
  CashRange { least: outlook.stops[least], most: outlook.stops[most] }
}

// Swapping from this split to the plan's would gain more than its fare, on an average day.
pub spec fn swap_pays(days: [Queue], plan: Plan, closing: Till, fare: Int) -> Bool {
  require closing.capital == plan.opening.capital

  net(days, plan) - fare * days.size > net(days, Plan { ..plan, opening: closing })
}

// The range is a run of stops around the plan's own, at none of which a swap pays. It takes in
// every stop that it can, so a swap does pay at the next one on either side.
spec fn is_no_swap(outlook: Outlook, plan: Plan, fare: Int, range: CashRange) -> Bool {
  require plan.opening.capital == outlook.capital

  (stops, least, most) = (outlook.stops, range.least, range.most)
  stops.has(least)
    and stops.has(most)
    and least.cash <= plan.opening.cash <= most.cash
    and every at, closing in stops {
      is_next =
        (at > 0 and stops[at - 1] == most) or (at < stops.size - 1 and stops[at + 1] == least)
      if least.cash <= closing.cash <= most.cash {
        not swap_pays(outlook.days, plan, closing, fare)
      } else {
        not is_next or swap_pays(outlook.days, plan, closing, fare)
      }
    }
}

fn no_swap(outlook: Outlook, plan: Plan, fare: Shillings) -> CashRange {
  require outlook.stops.has(plan.opening)
  claim is_no_swap(outlook, plan, fare, result)

  top = outlook.stops.find(plan.opening) else panic("the plan opens at a stop")
  (least, most) = run_around(outlook.opening_totals(plan.trip), top, fare * outlook.days.size)
  CashRange { least: outlook.stops[least], most: outlook.stops[most] }
}

pub spec fn Target.has_true_swap_range(self, outlook: Outlook, fare: Int) -> Bool {
  @plan.opening.capital == outlook.capital and is_no_swap(outlook, @plan, fare, @no_swap)
}

spec fn served_on(days: [Queue], plan: Plan) -> Int {
  days.sum(day => day.replay(plan).count(step => step.outcome is :served))
}

// How many customers are served over all the days, and how many come.
fn head_count(days: [Queue], plan: Plan) -> (Int, Int) {
  claim result.0 == served_on(days, plan) and result.1 == days.sum(day => day.visits.size)
  claim 0 <= result.0 <= result.1

  var served = 0, customers = 0
  for day in days {
    summary = tally(day.replay(plan))
    (served, customers) = (served + summary.served, customers + summary.customers())
  }

  (served, customers)
}

// The commission is the plan's own, after fares, and the counts are those of its replays. No stop
// does better than the fallback if she can't leave, and that has its own commission too.
pub spec fn Target.has_true_figures(self, outlook: Outlook) -> Bool {
  if_staying = net(outlook.days, Plan { opening: @fallback })
  outlook.is_average(@commission, net(outlook.days, @plan))
    and @customers == outlook.days.sum(day => day.visits.size)
    and @served == served_on(outlook.days, @plan)
    and outlook.stops.has(@fallback)
    and outlook.tops_staying_open(if_staying)
    and outlook.is_average(@fallback_commission, if_staying)
    and @plan.opening.capital == outlook.capital
    and is_leeway(outlook, @plan, @leeway)
}

// This is none if no customers have been entered.
pub fn find(outlook: Outlook, absences: [Absence], swap_fare: Shillings) -> Target? {
  claim (result is none) == outlook.days.is_empty()
  claim if result is some(found) { found.plan == outlook.best(absences) }
  claim if result is some(found) { found.has_true_figures(outlook) }
  claim if result is some(found) { found.has_true_swap_range(outlook, swap_fare) }
  claim if result is some(found) {
    outlook.offers(found.plan, absences) and every plan: Plan {
      not outlook.offers(plan, absences) or net(outlook.days, plan) <= net(outlook.days, found.plan)
    }
  }

  // The card never has her work at a loss, or do better by ignoring it, or serve people who didn't
  // come.
  claim if result is some(found) {
    0 <= found.fallback_commission <= found.commission and 0 <= found.served <= found.customers
  }

  if outlook.days.is_empty() { return none }
  (plan, fallback) = (outlook.best(absences), outlook.best_open())
  (served, customers) = head_count(outlook.days, plan)
  Target {
    plan,
    commission: outlook.per_day(outlook.total(plan)),
    served,
    customers,
    leeway: leeway(outlook, plan),
    no_swap: no_swap(outlook, plan, swap_fare),
    fallback: fallback.opening,
    fallback_commission: outlook.per_day(outlook.total(fallback)),
  }
}

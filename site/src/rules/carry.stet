// Carries the till through a week, from each day's close to the next day's opening.
import ./counter { Step }
import ./customer { Shillings, minutes_a_day }
import ./replay { Plan, Queue, Trip, till_carried }
import ./tally { tally, till_at }
import ./target { Target }
import ./till { Rounding, Till, is_rounded_turn }

pub table Habit | label: Str {
  follows_card  | "Following the card"
  always_swaps  | "Swapping whenever she isn't at the target"
  never_swaps   | "Never swapping"
}

// One row of the week, with its kind's target. That's none if the whole kind has no customers.
pub data Workday { queue: Queue, target: Target?, is_bank_shut: Bool }

// How one day went. `found` is the till before any swap. `plan` has what she really opened and came
// back with, which rounding may have left a little off the target.
pub data Shift {
  found: Till,
  is_swapped: Bool,
  plan: Plan,
  steps: List<Step>,
  closing: Till,
  fares: Int,
}

// The week's commission after fares, and how many weren't served.
pub data Totals { earned: Int, unserved: Int }

spec fn Workday.is_for(self, capital: Int) -> Bool {
  (@target?.plan.opening.capital else capital) == capital
}

// She goes to the bank only if it's open and somebody is coming to the shop.
spec fn Workday.can_bank(self) -> Bool { not @is_bank_shut and @queue.visits.size > 0 }

spec fn Workday.calls_for_swap(self, found: Till, habit: Habit) -> Bool {
  card = @target else return false
  @can_bank() and match habit {
    :follows_card => found.cash < card.no_swap.least.cash or found.cash > card.no_swap.most.cash
    :always_swaps => found.cash != card.plan.opening.cash
    :never_swaps => false
  }
}

// She closes with the refill if nobody comes after the trip, and otherwise with what's been left.
spec fn Shift.has_true_close(self) -> Bool {
  if @plan.trip is some(trip)
      and @steps.all(step => step.visit.customer.minute < trip.absence.returns()) {
    return @closing == trip.refill
  }

  @closing == (@steps.last()?.after else @plan.opening)
}

// She goes just when the target does, and turns a rounded sum out of what she has by then.
spec fn Shift.makes_trip(self, planned: Trip?, rounding: Rounding) -> Bool {
  wanted = planned else return @plan.trip is none
  trip = @plan.trip else return false
  carried = till_carried(@steps, @plan.opening, trip.absence)
  trip.absence == wanted.absence and is_rounded_turn(carried, trip.refill, wanted.refill, rounding)
}

pub spec fn Shift.follows(
  self,
  day: Workday,
  habit: Habit,
  swap_fare: Int,
  rounding: Rounding,
) -> Bool {
  @is_swapped == day.calls_for_swap(@found, habit)
    and (if @is_swapped {
      day.target is some(card)
        and is_rounded_turn(@found, @plan.opening, card.plan.opening, rounding)
    } else {
      @plan.opening == @found
    })
    and (if day.can_bank() {
      @makes_trip(day.target?.plan.trip, rounding)
    } else {
      @plan.trip is none
    })
    and @steps == day.queue.replay(@plan)
    and @has_true_close()
    and @fares == @plan.fare() + if @is_swapped { swap_fare } else { 0 }
}

// She opens with just the target's split after a swap, and comes back with just its refill.
spec fn Shift.is_exact(self, day: Workday) -> Bool {
  (not @is_swapped or day.target?.plan.opening == @plan.opening)
    and (not day.can_bank() or @plan.trip == day.target?.plan.trip)
}

spec fn Shift.keeps(self, capital: Int) -> Bool {
  @plan.opening.cash + @plan.opening.phone == capital
    and @closing.cash + @closing.phone == capital
    and every step in @steps { step.after.cash + step.after.phone == capital }
}

fn Habit.wants_swap(self, found: Till, target: Target) -> Bool {
  match self {
    :follows_card => not (target.no_swap.least.cash <= found.cash <= target.no_swap.most.cash)
    :always_swaps => found != target.plan.opening
    :never_swaps => false
  }
}

fn Workday.work(
  self,
  found: Till,
  habit: Habit,
  swap_fare: Shillings,
  rounding: Rounding,
) -> Shift {
  proved require @is_for(found.capital)
  claim result.found == found and result.follows(self, habit, swap_fare, rounding)
  claim result.keeps(found.capital)
  claim if rounding == 1 { result.is_exact(self) }

  var plan = Plan { opening: found }, is_swapped = false
  if @target is some(target) and not @is_bank_shut and not @queue.visits.is_empty() {
    is_swapped = habit.wants_swap(found, target)
    opening = if is_swapped { found.turned_toward(target.plan.opening, rounding) } else { found }
    plan = Plan { opening }
    if target.plan.trip is some(trip) {
      carried = @queue.till_before(trip.absence, opening)
      plan.trip = Trip { ..trip, refill: carried.turned_toward(trip.refill, rounding) }
    }
  }

  // A late trip can end after midnight.
  steps = @queue.replay(plan)
  closing = till_at(steps, plan, 2 * minutes_a_day)
  fares = plan.fare() + if is_swapped { swap_fare } else { 0 }
  Shift { found, is_swapped, plan, steps, closing, fares }
}

pub type Lineup {
  pub readonly first: Till,
  pub readonly swap_fare: Shillings,
  pub readonly rounding: Rounding,
  pub readonly days: List<Workday>,
}
  claim every day in @days { day.is_for(@first.capital) }

pub fn Lineup.new(
  first: Till,
  swap_fare: Shillings,
  rounding: Rounding,
  take days: List<Workday>,
) -> Lineup {
  proved require every day in days { day.is_for(first.capital) }
  claim result.first == first and result.swap_fare == swap_fare and result.days == days
  claim result.rounding == rounding

  Lineup { first, swap_fare, rounding, days }
}

pub fn Lineup.run(self, habit: Habit) -> List<Shift> {
  claim result.size == @days.size
  claim every at, shift in result {
    shift.found == (if at == 0 { @first } else { result[at - 1].closing })
      and shift.follows(@days[at], habit, @swap_fare, @rounding)
  }

  // Rounding to 1 is no rounding.
  claim every at, shift in result { @rounding > 1 or shift.is_exact(@days[at]) }

  // No money moves overnight for free, and no shilling of the capital is gained or lost.
  claim every at, shift in result {
    shift.plan.opening == (if at == 0 { @first } else { result[at - 1].closing })
      or (shift.is_swapped and shift.fares >= @swap_fare)
  }

  claim every shift in result { shift.keeps(@first.capital) }

  // She pays nothing when she can't go, or has no reason to.
  claim every at, shift in result {
    if @days[at].is_bank_shut {
      shift.fares == 0 and shift.plan == Plan { opening: shift.found }
    }
  }

  claim every at, shift in result {
    if @days[at].queue.visits.is_empty() { shift.fares == 0 and shift.closing == shift.found }
  }

  var till = @first, shifts = List<Shift>()
  for day in @days {
    shift = day.work(till, habit, @swap_fare, @rounding)
    till = shift.closing
    shifts.push(shift)
  }

  shifts
}

pub fn add_up(shifts: [Shift]) -> Totals {
  claim result.earned == shifts.sum(shift => {
    shift.steps.filter(step => step.outcome is :served).sum(step => step.visit.commission)
      - shift.fares
  })

  claim result.unserved
    == shifts.sum(shift => shift.steps.count(step => step.outcome is not :served))

  Totals {
    earned: shifts.sum(shift => tally(shift.steps).commission - shift.fares),
    unserved: shifts.sum(shift => tally(shift.steps).unserved()),
  }
}

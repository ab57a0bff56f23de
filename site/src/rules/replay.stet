// Replays one day from opening to closing, with at most one trip to rebalance.
import ./counter { Step, Visit, is_fair, serve_all, takings, totals_after }
import ./customer { Minute, Shillings }
import ./till { Till }

// A day's customers, in the order that they arrive.
pub type Queue { pub readonly visits: List<Visit> }
  claim every later in 0..@visits.size {
    every earlier in 0..later {
      @visits[earlier].customer.minute <= @visits[later].customer.minute
    }
  }

// The queue has each of these visits once, and those in the same minute are in the order given.
pub spec fn Queue.lines_up(self, visits: [Visit]) -> Bool {
  is_permutation(@visits, visits)
    and keeps_ties(@visits, visits, (a, b) => a.customer.minute < b.customer.minute)
}

pub fn Queue.new(visits: [Visit]) -> Queue {
  claim result.lines_up(visits)

  Queue { visits: visits.sorted_by(visit => visit.customer.minute) }
}

// How many customers arrive before this minute.
pub fn Queue.count_before(self, minute: Int) -> Size {
  claim result <= @visits.size
  claim every at, visit in @visits { (at < result) == (visit.customer.minute < minute) }

  @visits.partition_point(visit => visit.customer.minute < minute)
}

pub const shortest_trip = 5
pub const longest_trip = 480

pub type TripMinutes = Int where shortest_trip <= it <= longest_trip, "Enter from 5 to 480 minutes."

// The shop is closed from the minute that she leaves, and is open again in the minute that she's
// back. The fare comes out of her commission, and never out of the capital.
pub data Absence { leaves: Minute, minutes: TripMinutes, fare: Shillings }

pub fn Absence.returns(self) -> Int {
  claim result - @leaves == @minutes

  @leaves + @minutes
}

pub data Trip { absence: Absence, refill: Till }

// A trip only divides the same capital afresh.
pub data Plan { opening: Till, trip: Trip? = none } where keeps_capital(opening, trip)

fn keeps_capital(opening: Till, planned: Trip?) -> Bool {
  trip = planned else return true
  trip.refill.capital == opening.capital
}

pub fn Plan.fare(self) -> Shillings {
  claim if @trip is some(trip) { result == trip.absence.fare } else { result == 0 }

  @trip?.absence.fare else 0
}

// The commission from those who come before this minute, if the shop is open all that time.
pub spec fn Queue.earned_until(self, minute: Int, opening: Till) -> Int {
  totals_after(@visits[..@count_before(minute)], opening).1
}

pub spec fn Queue.earned_before(self, absence: Absence, opening: Till) -> Int {
  @earned_until(absence.leaves, opening)
}

pub spec fn Queue.earned_after(self, absence: Absence, refill: Till) -> Int {
  totals_after(@visits[@count_before(absence.returns())..], refill).1
}

// The day's commission, before the fare is taken off. `replay` proves that this is the commission
// of just those customers who are served.
pub spec fn Queue.earned(self, plan: Plan) -> Int {
  trip = plan.trip else return totals_after(@visits, plan.opening).1
  @earned_before(trip.absence, plan.opening) + @earned_after(trip.absence, trip.refill)
}

pub fn Queue.takings_before(self, absence: Absence, opening: Till) -> Int {
  claim result == @earned_before(absence, opening)

  takings(@visits[..@count_before(absence.leaves)], opening)
}

pub fn Queue.takings_after(self, absence: Absence, refill: Till) -> Int {
  claim result == @earned_after(absence, refill)

  takings(@visits[@count_before(absence.returns())..], refill)
}

// What she has as she leaves for the trip.
pub fn Queue.till_before(self, absence: Absence, opening: Till) -> Till {
  claim result.capital == opening.capital

  serve_all(@visits[..@count_before(absence.leaves)], opening).last()?.after else opening
}

pub fn Queue.takings(self, plan: Plan) -> Int {
  claim result == @earned(plan)

  trip = plan.trip else return takings(@visits, plan.opening)
  @takings_before(trip.absence, plan.opening) + @takings_after(trip.absence, trip.refill)
}

spec fn is_away(plan: Plan, minute: Int) -> Bool {
  plan.trip is some(trip)
    and trip.absence.leaves <= minute < trip.absence.leaves + trip.absence.minutes
}

// The till that a customer should find: the refill if they're the first since the trip, and
// otherwise whatever the last customer left.
spec fn till_found(plan: Plan, steps: [Step], at: Int) -> Till {
  if plan.trip is some(trip) {
    back = trip.absence.leaves + trip.absence.minutes
    is_first_back = steps[at].visit.customer.minute >= back
      and (at == 0 or steps[at - 1].visit.customer.minute < back)
    if is_first_back { return trip.refill }
  }

  if at == 0 { plan.opening } else { steps[at - 1].after }
}

// What the last customer before the trip left in the till, or the opening if nobody came.
pub spec fn till_carried(steps: [Step], opening: Till, absence: Absence) -> Till {
  steps.last_where(step => step.visit.customer.minute < absence.leaves)?.after else opening
}

// What a reader of the steps may rely on: they're in order, the till passes from each to the next,
// and only a customer who is served changes it.
pub spec fn is_replay(steps: [Step], plan: Plan) -> Bool {
  every at, step in steps {
    step.before == till_found(plan, steps, at)
      and (step.outcome is :served or step.after == step.before)
      and every earlier in 0..at {
        steps[earlier].visit.customer.minute <= step.visit.customer.minute
      }
  }
}

pub fn Queue.replay(self, plan: Plan) -> List<Step> {
  // Every customer has one turn, in order.
  claim result.size == @visits.size
  claim every at, step in result { step.visit == @visits[at] }

  // No shilling of the capital is ever gained or lost.
  claim every step in result {
    step.before.cash + step.before.phone == plan.opening.capital
      and step.after.cash + step.after.phone == plan.opening.capital
  }

  // Exactly those who come during the trip are lost, and the rest are served in full or not at all.
  claim every step in result {
    if is_away(plan, step.visit.customer.minute) {
      step.outcome is :lost and step.after == step.before
    } else {
      is_fair(step)
    }
  }

  // Between customers, money moves only on the trip.
  claim is_replay(result, plan)
  claim if plan.trip is some(trip) {
    till_carried(result, plan.opening, trip.absence) == @till_before(trip.absence, plan.opening)
  }

  // The sum that the searches compare is the commission of those who were served.
  claim result.sum(step => step.earned()) == @earned(plan)
  claim if plan.trip is none {
    every count in 0..=@visits.size {
      result[..count].sum(step => step.earned()) == totals_after(@visits[..count], plan.opening).1
    }
  }

  trip = plan.trip else return serve_all(@visits, plan.opening)
  (left, back) = (@count_before(trip.absence.leaves), @count_before(trip.absence.returns()))
  morning = serve_all(@visits[..left], plan.opening)
  carried = morning.last()?.after else plan.opening
  morning + lose_all(@visits[left..back], carried) + serve_all(@visits[back..], trip.refill)
}

fn lose_all(visits: [Visit], till: Till) -> List<Step> {
  visits.map(visit => Step { visit, outcome: :lost, before: till, after: till })
}

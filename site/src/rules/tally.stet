// Sums up a replay, and reads the till at any time of the day.
import ./counter { Step }
import ./replay { Plan, Queue, is_replay, till_carried }
import ./till { Till }

// `missed` is the commission that those who weren't served would have paid.
pub data Tally { served: Int, turned_away: Int, lost: Int, commission: Int, missed: Int }

pub fn tally(steps: [Step]) -> Tally {
  claim result.served == steps.count(step => step.outcome is :served)
  claim result.turned_away == steps.count(step => step.outcome is :turned_away)
  claim result.lost == steps.count(step => step.outcome is :lost)
  claim result.commission
    == steps.filter(step => step.outcome is :served).sum(step => step.visit.commission)
  claim result.missed
    == steps.filter(step => step.outcome is not :served).sum(step => step.visit.commission)

  // The totals that the page works out from these.
  claim result.customers() == steps.size
  claim result.unserved() == steps.count(step => step.outcome is not :served)

  commission = steps.sum(step => step.earned())
  Tally {
    served: steps.count(step => step.outcome is :served),
    turned_away: steps.count(step => step.outcome is :turned_away),
    lost: steps.count(step => step.outcome is :lost),
    commission,
    missed: steps.sum(step => step.visit.commission) - commission,
  }
}

pub fn Tally.unserved(self) -> Int { @turned_away + @lost }

pub fn Tally.customers(self) -> Int { @served + @unserved() }

// The till from this minute on.
pub data Level { minute: Int, till: Till }

// The till at the end of this minute, by a line that's drawn through the levels.
spec fn till_drawn(line: [Level], opening: Till, minute: Int) -> Till {
  line.last_where(level => level.minute <= minute)?.till else opening
}

// The till at the end of this minute, by the steps: what the last customer to come left in it,
// whether or not they were served, unless she has come back with the refill since.
spec fn till_by(steps: [Step], plan: Plan, minute: Int) -> Till {
  last = steps.last_where(step => step.visit.customer.minute <= minute)
  if plan.trip is some(trip) {
    back = trip.absence.leaves + trip.absence.minutes
    if (last?.visit.customer.minute else -1) < back <= minute { return trip.refill }
  }

  last?.after else plan.opening
}

// Each change to the till, in order.
pub fn levels(steps: [Step], plan: Plan) -> List<Level> {
  // The line never doubles back, and at every minute it's where the steps have the till.
  claim if is_replay(steps, plan) {
    every at in 1..result.size { result[at - 1].minute <= result[at].minute }
  }

  claim if is_replay(steps, plan) {
    every minute: Int {
      till_drawn(result, plan.opening, minute) == till_by(steps, plan, minute)
    }
  }

  // It moves once for each customer who is served and once for the trip, and nowhere else.
  claim result.size
    == steps.count(step => step.outcome is :served) + if plan.trip is none { 0 } else { 1 }
  claim every step in steps {
    step.outcome is not :served
      or result.has(Level { minute: step.visit.customer.minute, till: step.after })
  }

  var changes = List<Level>(), refill = refill_level(plan)
  for at, step in steps {
    spec latest = if at == 0 { -1 } else { Int(steps[at - 1].visit.customer.minute) }

    invariant if is_replay(steps, plan) {
      refill
          == (if latest < (refill_level(plan)?.minute else 0) { refill_level(plan) } else { none })
        and changes.all(level => level.minute <= latest)
        and every minute: Int {
          till_drawn(changes, plan.opening, minute)
            == till_by(steps[..at], plan, min(minute, latest))
        }
    }

    // The refill goes in ahead of a customer who comes in the same minute.
    minute = step.visit.customer.minute
    if refill is some(level) and level.minute <= minute {
      changes.push(level)
      refill = none
    }

    if step.outcome is :served { changes.push(Level { minute, till: step.after }) }
  }

  if refill is some(level) { changes.push(level) }
  changes
}

fn refill_level(plan: Plan) -> Level? {
  plan.trip.map(trip => Level { minute: trip.absence.returns(), till: trip.refill })
}

// The till at the end of this minute.
pub fn till_at(steps: [Step], plan: Plan, minute: Int) -> Till {
  claim if is_replay(steps, plan) { result == till_by(steps, plan, minute) }

  levels(steps, plan).last_where(level => level.minute <= minute)?.till else plan.opening
}

// A row of the week reads the till as she leaves, to say what to turn. That's the till that the sum
// was rounded from, and nothing else moves it until she's back with the refill.
pub proof fn only_the_trip_moves_the_till(queue: Queue, plan: Plan, minute: Int) {
  claim if plan.trip is some(trip) and trip.absence.leaves <= minute < trip.absence.returns() {
    steps = queue.replay(plan)
    till_at(steps, plan, minute) == till_carried(steps, plan.opening, trip.absence)
  }
}

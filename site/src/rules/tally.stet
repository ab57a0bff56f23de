// Sums up a replay, and reads the till at any time of the day.
import ./counter { Step }
import ./replay { Plan }
import ./till { Till }

// `missed` is the commission that those who weren't served would have paid.
pub data Tally { served: Int, turned_away: Int, lost: Int, commission: Int, missed: Int }

pub fn tally(steps: [Step]) -> Tally {
  claim result.served + result.turned_away + result.lost == steps.size
  claim result.served == steps.count(step => step.outcome is :served)
  claim result.turned_away == steps.count(step => step.outcome is :turned_away)
  claim result.lost == steps.count(step => step.outcome is :lost)
  claim result.commission
    == steps.filter(step => step.outcome is :served).sum(step => step.visit.commission)
  claim result.missed
    == steps.filter(step => step.outcome is not :served).sum(step => step.visit.commission)

  // The totals that the page works out from these.
  claim result.customers() == steps.size
  claim result.unserved() == steps.count(step => step.outcome is not :served)

  commission = steps.sum(step => step.earned())
  Tally {
    served: steps.count(step => step.outcome is :served),
    turned_away: steps.count(step => step.outcome is :turned_away),
    lost: steps.count(step => step.outcome is :lost),
    commission,
    missed: steps.sum(step => step.visit.commission) - commission,
  }
}

pub fn Tally.unserved(self) -> Int { @turned_away + @lost }

pub fn Tally.customers(self) -> Int { @served + @unserved() }

// The till from this minute on.
pub data Level { minute: Int, till: Till }

// Each change to the till, in order.
pub fn levels(steps: [Step], plan: Plan) -> List<Level> {
  var changes = List<Level>()

  // The refill goes in first, so that it stays ahead of a customer who comes in the same minute.
  if plan.trip is some(trip) {
    changes.push(Level { minute: trip.absence.returns(), till: trip.refill })
  }

  for step in steps {
    if step.outcome is :served {
      changes.push(Level { minute: step.visit.customer.minute, till: step.after })
    }
  }

  changes.sorted_by(level => level.minute)
}

// The till at the end of this minute.
pub fn till_at(steps: [Step], plan: Plan, minute: Int) -> Till {
  levels(steps, plan).last_where(level => level.minute <= minute)?.till else plan.opening
}

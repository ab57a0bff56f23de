// From the days that were entered to a kind's morning target.
part of book

import ../counter { Visit }
import ../outlook { Outlook, net }
import ../replay { Plan, Queue }
import ../target { Target }
import ../till { no_stop_is_missed }

// The queue has just the customers who were entered for this day, each at the tariff's rate.
pub spec fn Day.is_queued_as(self, queue: Queue, tariff: Tariff) -> Bool {
  queue.lines_up(@entries.map(entry => Visit {
    customer: entry.customer,
    commission: tariff.commission(entry.customer),
  }))
}

pub fn Day.queue(self, tariff: Tariff) -> Queue {
  claim @is_queued_as(result, tariff)

  Queue(@customers().map(customer => Visit { customer, commission: tariff.commission(customer) }))
}

// A day that has no customers hasn't been entered yet, so it's left out of every average.
pub fn Kind.entered_days(self) -> List<Day> { @days.filter(day => not day.entries.is_empty()) }

// There's one queue for each day of this kind that has any customers, in the same order.
pub spec fn Kind.is_queued_as(self, queues: [Queue], tariff: Tariff) -> Bool {
  entered = @days.filter(day => day.entries.size > 0)
  queues.size == entered.size and every at, day in entered { day.is_queued_as(queues[at], tariff) }
}

pub fn Book.outlook(self, kind: Kind) -> Outlook {
  claim result.capital == @capital and kind.is_queued_as(result.days, @tariff)

  Outlook(@capital, kind.entered_days().map(day => day.queue(@tariff)))
}

// A plan that the page lets the supervisor try: its splits are stops of this capital, and any trip
// is on the terms that she entered.
spec fn Book.allows(self, plan: Plan) -> Bool {
  if plan.trip is some(trip) and not (@terms.allow(trip.absence) and trip.refill.is_stop()) {
    return false
  }

  plan.opening.capital == @capital and plan.opening.is_stop()
}

// The morning target for one kind of day. This is none if it has no customers.
pub fn Book.target(self, kind: Kind) -> Target? {
  claim (result is none) == kind.days.all(day => day.entries.is_empty())
  claim if result is some(found) { found.has_true_figures(@outlook(kind)) }
  claim if result is some(found) { found.has_true_swap_range(@outlook(kind), @swap_fare) }

  // From what was entered to what's advised: she can follow the target, and can't do better.
  claim if result is some(found) { @allows(found.plan) }
  claim if result is some(found) {
    days = @outlook(kind).days
    every plan: Plan {
      not @allows(plan) or net(days, plan) <= net(days, found.plan)
    }
  }

  // She's never sent on a trip when staying open would earn as much.
  claim if result is some(found) and found.plan.trip is not none {
    @outlook(kind).tops_staying_open(net(@outlook(kind).days, found.plan) - 1)
  }

  (outlook, absences) = (@outlook(kind), @terms.absences())

  // The lists that are searched hold just the plans that the book allows.
  prove every plan: Plan { @allows(plan) == outlook.offers(plan, absences) } by {
    no_stop_is_missed(outlook.stops, plan.opening, @capital)
    if plan.trip is some(trip) {
      // The refill is a stop for the same reason as the opening.
      no_stop_is_missed(outlook.stops, trip.refill, @capital)
      if @terms.allow(trip.absence) {
        prove absences[(trip.absence.leaves - @terms.earliest) / 15] == trip.absence
      }
    }
  }

  target.find(outlook, absences, @swap_fare)
}

// Every figure on Plan and the card comes from a kind's outlook or its target.
pub proof fn rounding_leaves_the_advice(book: Book, kind: Kind, rounding: Rounding) {
  claim Book { ..book, rounding }.outlook(kind) == book.outlook(kind)
  claim Book { ..book, rounding }.target(kind) == book.target(kind)
}

import ./counter { Visit }
import ./customer { Customer, Errand, Minute, Shillings }
import ./helpers { deposit, withdrawal }

fn leaving_at(leaves: Minute, fare: Shillings) -> Absence { Absence { leaves, minutes: 30, fare } }

// Each of the withdrawals takes all of the capital, so the second needs a trip.
fn two_big_withdrawals() -> Outlook {
  Outlook(1000, [
    Queue([withdrawal(540, 1000, 40), deposit(610, 10, 5), withdrawal(720, 1000, 40)]),
  ])
}

test "the target is in the middle of the splits that serve everyone on every day" {
  outlook = Outlook(1000, [Queue([withdrawal(600, 200)]), Queue([deposit(600, 400)])])
  expect outlook.best_open().opening.cash == 400
  expect outlook.total(outlook.best_open()) == 20
}

test "a trip is advised only while it earns more than its fare" {
  outlook = two_big_withdrawals()
  expect outlook.best([leaving_at(660, 39)]).trip?.refill.cash == 1000
  expect outlook.best([leaving_at(660, 40)]).trip is none
}

test "the trip is timed to lose as little as it can" {
  best = two_big_withdrawals().best([leaving_at(600, 10), leaving_at(660, 10), leaving_at(730, 10)])
  expect best.trip?.absence.leaves == 660
}

test "a day's share is rounded to the nearest shilling, and is 0 if there are no days" {
  outlook = Outlook(1000, [Queue([]), Queue([]), Queue([]), Queue([])])
  expect [9, 10, -9, -11].map(total => outlook.per_day(total)) == [2, 3, -2, -3]
  expect Outlook(1000, []).per_day(0) == 0
}

type Small = Int where 1 <= it <= 6
data Sketch { slot: Small, errand: Errand, amount: Small, commission: Small }

// This walks the clock a minute at a time, and shares no code with the replay.
fn slow_total(day: [Visit], opening: Int, absence: Absence?, refill: Int) -> Int {
  var cash = opening, phone = 6 - opening, earned = -(absence?.fare else 0)
  for minute in 0..=36 {
    if absence is some(away) {
      if minute == away.leaves + away.minutes { (cash, phone) = (refill, 6 - refill) }
      if away.leaves <= minute < away.leaves + away.minutes { continue }
    }

    for visit in day.filter(visit => visit.customer.minute == minute) {
      change = visit.customer.amount * if visit.customer.errand is :deposit { 1 } else { -1 }
      if cash + change >= 0 and phone - change >= 0 {
        (cash, phone, earned) = (cash + change, phone - change, earned + visit.commission)
      }
    }
  }

  earned
}

fn Sketch.visit(self) -> Visit {
  Visit {
    customer: Customer { minute: @slot * 5, errand: @errand, amount: @amount },
    commission: @commission,
  }
}

test "the target earns what trying every plan finds" (
  first: List<Sketch>,
  second: List<Sketch>,
  fare: Small,
) {
  days = [first.map(sketch => sketch.visit()), second.map(sketch => sketch.visit())]
  absences = [Absence { leaves: 10, minutes: 5, fare }, Absence { leaves: 16, minutes: 9, fare }]
  var most = 0
  for opening in 0..=6 {
    most = max(most, days.sum(day => slow_total(day, opening, none, 0)))
    for absence in absences {
      for refill in 0..=6 {
        most = max(most, days.sum(day => slow_total(day, opening, absence, refill)))
      }
    }
  }

  outlook = Outlook(6, days.map(day => Queue(day)))
  expect outlook.total(outlook.best(absences)) == most
}

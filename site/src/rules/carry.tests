import ./helpers { deposit, withdrawal }
import ./outlook { Outlook }
import ./replay { Absence }
import ./target

// The target is 8,000 in cash, and with a fare under 100 the range is 6,000 to 10,000.
fn plain_day(swap_fare: Shillings) -> Workday {
  queue = Queue([withdrawal(540, 6000, 100), deposit(720, 1250, 60)])
  Workday {
    queue,
    target: target.find(Outlook(10_000, [queue]), [], swap_fare),
    is_bank_shut: false,
  }
}

fn three_days(cash: Shillings, swap_fare: Shillings, rounding: Rounding = 1) -> Lineup {
  Lineup(Till(10_000, min(cash, 10_000)), swap_fare, rounding, List.filled(3, plain_day(swap_fare)))
}

fn earnings(lineup: Lineup) -> List<Int> {
  Habit.all.map(habit => add_up(lineup.run(habit)).earned)
}

fn tills(shifts: [Shift]) -> List<(Int, Int, Int)> {
  shifts.map(it => (Int(it.found.cash), Int(it.plan.opening.cash), Int(it.closing.cash)))
}

test "she opens with cash at the end of the range, and swaps a shilling short of it" {
  expect tills(three_days(6000, 50).run(:follows_card))
    == [(6000, 6000, 1250), (1250, 8000, 3250), (3250, 8000, 3250)]
  expect earnings(three_days(6000, 50)) == [380, 330, 280]
  expect earnings(three_days(10_000, 50))[0] == 380
  expect tills(three_days(5999, 50).run(:follows_card))[0] == (5999, 8000, 3250)
  expect earnings(three_days(5999, 50))[0] == 330
}

test "she doesn't swap if it only breaks even, or if she's already at the target" {
  expect earnings(three_days(6000, 99))[0] == 282 and earnings(three_days(6000, 100))[0] == 280
  expect three_days(6000, 100).run(:follows_card)[2].closing.cash == 3750
  expect three_days(8000, 50).run(:always_swaps).map(shift => shift.fares) == [0, 50, 50]
}

test "a shut bank or an empty day has no swap, trip or fare, whatever her habit" {
  var day = plain_day(50)
  card = day.target else panic("it has customers")
  trip = Trip { absence: Absence { leaves: 600, minutes: 30, fare: 7 }, refill: Till(10_000, 40) }
  day.target = Target { ..card, plan: Plan { ..card.plan, trip } }
  days = [Workday { ..day, is_bank_shut: true }, Workday { ..day, queue: Queue([]) }, day]
  habit = Habit.all[each(0..3)]
  shifts = Lineup(Till(10_000, 100), 50, 1, days).run(habit)
  opening = if habit is :never_swaps { 1350 } else { 8000 }
  expect tills(shifts) == [(100, 100, 1350), (1350, 1350, 1350), (1350, opening, 1290)]
  expect shifts.map(shift => shift.fares) == [0, 0, if habit is :never_swaps { 7 } else { 57 }]
}

test "she closes with the refill unless somebody comes after it, even if she's back after midnight" {
  day = plain_day(50)
  card = day.target else panic("it has customers")
  for (leaves, closing) in [(240, 1290), (241, 40), (1439, 40)] {
    trip = Trip { absence: Absence { leaves, minutes: 480, fare: 7 }, refill: Till(10_000, 40) }
    going = Workday { ..day, target: Target { ..card, plan: Plan { ..card.plan, trip } } }
    shifts = Lineup(Till(10_000, 8000), 50, 1, [going, day]).run(:never_swaps)
    expect shifts[0].closing.cash == closing and shifts[1].plan.opening.cash == closing
  }
}

test "an empty week earns nothing" {
  expect add_up(Lineup(Till(1, 0), 50, 1, []).run(:always_swaps))
    == Totals { earned: 0, unserved: 0 }
}

test "she opens with what a rounded sum leaves her, even if that costs a customer" {
  expect tills(three_days(6000, 50, rounding: 1000).run(:follows_card))
    == [(6000, 6000, 1250), (1250, 8250, 3500), (3500, 8500, 3750)]
  expect tills(three_days(600, 50, rounding: 5000).run(:follows_card))
    == [(600, 5600, 6850), (6850, 6850, 2100), (2100, 7100, 2350)]
}

test "a shilling from the target, the habit of always swapping still swaps and pays" {
  shifts = three_days(8001, 50, rounding: 1000).run(:always_swaps)
  expect tills(shifts)[0] == (8001, 8000, 3250) and shifts[0].fares == 50
}

// She swaps from 1,250 to 8,250, and has 2,250 once she has served the withdrawal at 09:00. If she
// doesn't swap, she turns it away. The target's refill is 4,100.
test "a trip's sum is rounded from what she has as she leaves, whatever her habit" {
  day = plain_day(50)
  card = day.target else panic("it has customers")
  for (leaves, if_swapped, if_not) in [(540, 4050, 4050), (541, 4350, 4050), (1439, 4200, 3900)] {
    trip = Trip { absence: Absence { leaves, minutes: 30, fare: 7 }, refill: Till(10_000, 4100) }
    going = Workday { ..day, target: Target { ..card, plan: Plan { ..card.plan, trip } } }
    for habit in Habit.all {
      shift = Lineup(Till(10_000, 1250), 50, 700, [going]).run(habit)[0]
      refill = if habit is :never_swaps { if_not } else { if_swapped }
      expect shift.plan.trip?.refill.cash == refill
      expect shift.closing.cash == refill + if leaves < 720 { 1250 } else { 0 }
    }
  }
}

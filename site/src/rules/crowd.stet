// Makes up customers, for a supervisor who knows the shape of a day but has no logbook for it.
import random { Rng }
import ./customer { Amount, Customer, Errand, Minute, max_shillings }

pub type Headcount = Int where 1 <= it <= 200, "Enter from 1 to 200 customers."

// Customers with one errand, who arrive over a stretch of the day.
pub data Crowd {
  errand: Errand,
  count: Headcount,
  from: Minute,
  until: Minute,
  least: Amount,
  most: Amount,
} where from <= until and least <= most

pub fn Crowd.customers(self, edit rng: Rng) -> List<Customer> {
  claim result.size == @count
  claim every customer in result {
    customer.errand == @errand
      and @from <= customer.minute <= @until
      and @least <= customer.amount <= @most
  }

  var customers = List<Customer>()
  for _ in 0..@count {
    // Small sums are commoner than large ones, so the spread is even on a logarithmic scale.
    spread = (F64(@most) / F64(@least)).pow(rng.float())
    amount = round_sum(F64(@least) * spread).clamp(@least, @most)
    customers.push(Customer { minute: rng.between(@from, @until), errand: @errand, amount })
  }

  customers
}

// People ask for round sums.
fn round_sum(exact: F64) -> Int {
  unit = if exact < 1000.0 { 50 } else if exact < 5000.0 { 100 } else { 500 }
  (exact / F64(unit)).round().to_int_clamped(1, max_shillings) * unit
}

// Another day of the same shape. Each customer comes up to 45 minutes earlier or later, though
// within the same hours, and for up to a third more or less.
pub fn vary(customers: [Customer], edit rng: Rng) -> List<Customer> {
  minutes = customers.map(it => it.minute)
  (some(first), some(last)) = (minutes.min(), minutes.max()) else return []
  customers.map(it => {
    minute = rng.between(max(first, it.minute - 45), min(last, it.minute + 45))
    wanted = round_sum(F64(it.amount) * (2.0 + 2.0 * rng.float()) / 3.0)
    amount = wanted.clamp(it.amount - it.amount / 3, min(it.amount + it.amount / 3, max_shillings))
    Customer { minute, errand: it.errand, amount }
  })
}

test "a crowd of one at one time for one sum is exactly that customer" {
  var rng = random.new(1)
  crowd = Crowd { errand: :deposit, count: 1, from: 555, until: 555, least: 1234, most: 1234 }
  expect crowd.customers(edit rng) == [Customer { minute: 555, errand: :deposit, amount: 1234 }]
}

test "a similar day keeps each errand, and stays close in time and size" (
  day: List<Customer>,
  seed: u8,
) {
  var rng = random.new(seed)
  varied = vary(day, edit rng)
  expect varied.size == day.size
  for at, was in day {
    now = varied[at]
    expect now.errand == was.errand and (now.minute - was.minute).abs() <= 45
    expect day.any(it => it.minute <= now.minute) and day.any(it => it.minute >= now.minute)
    expect (now.amount - was.amount).abs() * 3 <= was.amount
  }
}

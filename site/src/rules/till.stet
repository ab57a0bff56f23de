// The agent's working capital, as banknotes and as electronic balance.
import ./customer { Amount, Customer, Shillings }

// The slider has about this many stops at most.
const most_steps = 100

// Other files can't write these fields, so only the functions here can move money.
pub type Till {
  pub readonly capital: Amount,
  pub readonly cash: Shillings,
  pub readonly phone: Shillings,
}
  claim @cash + @phone == @capital

pub fn Till.new(capital: Amount, cash: Shillings) -> Till {
  proved require cash <= capital
  claim result.capital == capital and result.cash == cash

  Till { capital, cash, phone: capital - cash }
}

// What the customer draws on: banknotes for a withdrawal, and the phone's balance for a deposit.
pub fn Till.available_to(self, customer: Customer) -> Shillings {
  match customer.errand {
    :withdrawal => @cash
    :deposit => @phone
  }
}

// Serves the customer in full, or else returns false and changes nothing.
pub fn Till.serve(edit self, customer: Customer) -> Bool {
  claim @capital == old @capital
  claim if not result { identical(self, old self) }
  claim if customer.errand is :withdrawal {
    result == (customer.amount <= old @cash)
      and (not result or @cash == old @cash - customer.amount)
  }

  claim if customer.errand is :deposit {
    result == (customer.amount <= old @phone)
      and (not result or @cash == old @cash + customer.amount)
  }

  if customer.amount > @available_to(customer) { return false }
  match customer.errand {
    :withdrawal => (@cash, @phone) = (@cash - customer.amount, @phone + customer.amount)
    :deposit => (@cash, @phone) = (@cash + customer.amount, @phone - customer.amount)
  }

  true
}

pub const largest_rounding = 10_000

// In the week, each sum that she turns at the bank is rounded to a multiple of this many shillings.
pub type Rounding = Int where 1 <= it <= largest_rounding

// She turns the nearer of the multiples on either side of the exact sum, or the larger if they tie,
// so long as she has that much. If that's nothing, she turns the exact sum.
pub spec fn is_rounded_turn(before: Till, after: Till, wanted: Till, rounding: Rounding) -> Bool {
  (exact, held, turned) = if wanted.cash > before.cash {
    (wanted.cash - before.cash, before.phone, after.cash - before.cash)
  } else {
    (wanted.phone - before.phone, before.cash, after.phone - before.phone)
  }

  below = exact - exact % rounding
  above = below + rounding
  rounded = if above - exact <= exact - below and above <= held { above } else { below }
  after.capital == before.capital and turned == if rounded == 0 { exact } else { rounded }
}

// What she's left with, once she has turned a rounded sum to get near the split that she wants.
pub fn Till.turned_toward(self, wanted: Till, rounding: Rounding) -> Till {
  proved require wanted.capital == @capital
  claim is_rounded_turn(self, result, wanted, rounding)
  claim if rounding == 1 { result == wanted }

  // She never comes away further from that split than she was, or a whole `rounding` from it, or
  // with nothing turned when there was something to turn.
  claim (result.cash - wanted.cash).abs() <= min((@cash - wanted.cash).abs(), rounding - 1)
  claim (result == self) == (wanted == self)

  needs_cash = wanted.cash > @cash
  exact = (wanted.cash - @cash).abs()
  held = if needs_cash { @phone } else { @cash }
  var sum = (exact + rounding / 2) / rounding * rounding
  if sum > held { sum -= rounding }
  if sum == 0 { return wanted }
  Till(@capital, if needs_cash { @cash + sum } else { @cash - sum })
}

// The slider's step is one of these sums, which are easy to count out in notes.
spec fn is_step_size(sum: Int) -> Bool {
  sum is 1 | 5 | 10 | 50 | 100 | 200 | 500 | 1000 | 2000 | 5000 | 10_000 | 20_000 | 50_000 | 100_000
}

// The gap between the slider's stops.
pub fn step_for(capital: Amount) -> Amount {
  // It's the smallest step size that gets to the capital in a hundred steps.
  claim is_step_size(result) and 100 * result >= capital
  claim every smaller in 1..result { not is_step_size(smaller) or 100 * smaller < capital }

  // So the slider is never coarse: the gap is one shilling, or less than a twentieth of the
  // capital.
  claim result == 1 or 20 * result < capital

  steps: List<Amount> = [1, 5, 10, 50, 100, 200, 500, 1000, 2000, 5000, 10_000, 20_000, 50_000]
  steps.first_where(step => step * most_steps >= capital) else 100_000
}

// The cash rises from nothing, one step at a time, and the last stop has all of the capital.
pub spec fn are_stops(stops: [Till], capital: Amount) -> Bool {
  step = step_for(capital)
  stops.size >= 2 and stops[stops.size - 1].phone == 0 and every at, stop in stops {
    stop.capital == capital
      and stop.cash == min(at * step, capital)
      and (stop.phone > 0 or at == stops.size - 1)
  }
}

// Its cash is a whole number of steps, or is all of the capital.
pub spec fn Till.is_stop(self) -> Bool { @cash % step_for(@capital) == 0 or @phone == 0 }

pub proof fn no_stop_is_missed(stops: [Till], till: Till, capital: Amount) {
  require are_stops(stops, capital)
  claim stops.has(till) == (till.capital == capital and till.is_stop())

  // A multiple of the step is found at its number of steps.
  step = step_for(capital)
  if till.capital == capital and till.phone > 0 and till.cash % step == 0 {
    prove stops[till.cash / step] == till
  }
}

// The slider's stops, from no cash to all cash.
pub fn splits(capital: Amount) -> List<Till> {
  claim are_stops(result, capital) and result.size <= 101

  step = step_for(capital)
  var tills = [Till(capital, 0)].list()
  for cash in step..capital by step {
    invariant cash == tills.size * step
    invariant every at, till in tills { till.cash == at * step and till.phone > 0 }

    tills.push(Till(capital, cash))
  }

  tills.push(Till(capital, capital))
  tills
}

// The position of the stop whose cash is nearest to this.
pub fn nearest(stops: [Till], cash: Int) -> Size {
  claim stops.is_empty() or result < stops.size
  claim every stop in stops {
    (stops[result].cash - cash).abs() <= (stop.cash - cash).abs()
  }

  var found: Size = 0
  for at, stop in stops {
    if (stop.cash - cash).abs() < (stops[found].cash - cash).abs() { found = at }
  }

  found
}

// Serves a line of customers from one till, while the shop is open.
import ./customer { Customer, Shillings }
import ./till { Till }

// A customer, with the commission that serving them would earn.
pub data Visit { customer: Customer, commission: Shillings }

pub type Outcome = served | turned_away | lost

// One customer's turn, with the till as they found it and as they left it.
pub data Step { visit: Visit, outcome: Outcome, before: Till, after: Till }

pub fn Step.earned(self) -> Int {
  claim if @outcome is :served { result == @visit.commission }
  claim if @outcome is :turned_away | :lost { result == 0 }

  if @outcome is :served { @visit.commission } else { 0 }
}

// A customer is served in full if the till can cover them, and otherwise no money moves.
pub spec fn is_fair(step: Step) -> Bool {
  amount = step.visit.customer.amount
  is_deposit = step.visit.customer.errand is :deposit
  is_covered = amount <= if is_deposit { step.before.phone } else { step.before.cash }
  cash_in = if is_deposit { amount } else { -amount }
  if is_covered {
    step.outcome is :served
      and step.after.cash == step.before.cash + cash_in
      and step.after.phone == step.before.phone - cash_in
  } else {
    step.outcome is :turned_away and step.after == step.before
  }
}

// How much a customer adds to the cash, which is 0 for one who is turned away.
spec fn cash_moved(customer: Customer, cash: Int, capital: Int) -> Int {
  wanted = if customer.errand is :deposit { customer.amount } else { -customer.amount }
  if 0 <= cash + wanted <= capital { wanted } else { 0 }
}

// The cash that's left and the commission that's been earned after all of these visits.
pub spec fn totals_after(visits: [Visit], opening: Till) -> (Int, Int) {
  claim result.1 >= 0

  last = visits.last() else return (opening.cash, 0)
  (cash, earned) = totals_after(visits[..visits.size - 1], opening)
  moved = cash_moved(last.customer, cash, opening.capital)
  (cash + moved, if moved == 0 { earned } else { earned + last.commission })
}

pub fn serve_all(visits: [Visit], opening: Till) -> List<Step> {
  claim result.size == visits.size
  claim every at, step in result {
    step.visit == visits[at]
      and is_fair(step)
      and step.before.capital == opening.capital
      and step.before == if at == 0 { opening } else { result[at - 1].after }
  }

  claim every count in 0..=visits.size {
    result[..count].sum(step => step.earned()) == totals_after(visits[..count], opening).1
  }

  var till = opening, steps = List<Step>()
  for at, visit in visits {
    invariant (till.cash, steps.sum(step => step.earned())) == totals_after(visits[..at], opening)

    before = copy till
    outcome: Outcome = if till.serve(visit.customer) { :served } else { :turned_away }
    steps.push(Step { visit, outcome, before, after: till })
  }

  steps
}

// The commission that `serve_all` would add up to. The searches call this thousands of times, so
// it keeps no steps.
pub fn takings(visits: [Visit], opening: Till) -> Int {
  claim result == totals_after(visits, opening).1

  var till = opening, earned = 0
  for at, visit in visits {
    invariant (till.cash, earned) == totals_after(visits[..at], opening)

    if till.serve(visit.customer) { earned += visit.commission }
  }

  earned
}

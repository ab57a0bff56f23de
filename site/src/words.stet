// How sums, times and customers are written.
import ./rules/counter { Step }
import ./rules/target { CashRange, Target }
import ./rules/till { Till }

pub fn shillings(sum: Int) -> Text {
  if sum < 0 { "−KSh {(-sum).with_commas()}" } else { "KSh {sum.with_commas()}" }
}

pub fn signed(sum: Int) -> Text {
  if sum > 0 { "+{shillings(sum)}" } else { shillings(sum) }
}

// A gain or a loss that's known to be real, though an average may have rounded it away.
pub fn margin(gain: Int) -> Text {
  if gain == 0 { "less than KSh 1" } else { shillings(gain) }
}

// A trip that starts late in the evening can end after midnight.
pub fn clock(minute: Int) -> Text {
  "{(minute / 60 % 24).zero_pad(2)}:{(minute % 60).zero_pad(2)}"
}

// One sentence about a customer's turn.
pub fn story(step: Step) -> Text {
  customer = step.visit.customer
  ending = match step.outcome {
    :served => "was served, and earned {shillings(step.visit.commission)}"
    :turned_away => "was turned away, with only {shortage(step)}"
    :lost => "was lost, as the shop was closed"
  }

  "At {clock(customer.minute)} a {customer.errand.name} of {shillings(customer.amount)} {ending}."
}

// What the till had of the thing that a customer needed.
pub fn shortage(step: Step) -> Text {
  match step.visit.customer.errand {
    :withdrawal => "{shillings(step.before.cash)} in cash"
    :deposit => "{shillings(step.before.phone)} on the phone"
  }
}

// What to do with last night's till.
pub fn swap_advice(target: Target) -> Text {
  CashRange { least, most } = target.no_swap
  if least.cash == 0 and most.phone == 0 { return "Open with what you have. A swap doesn't pay." }
  start = if least == most { "exactly" } else { "{least.cash.with_commas()} to" }
  "If you closed with {start} {most.cash.with_commas()} in cash, open with that. Otherwise swap to the target first."
}

// What to carry on a swap or a trip.
pub fn turning(before: Till, after: Till) -> Text {
  gain = after.cash - before.cash
  if gain == 0 { return "Nothing to turn, as she already has that split" }
  direction = if gain > 0 { "phone balance into cash" } else { "cash into phone balance" }
  "Turn {gain.abs().with_commas()} {direction}"
}

expect turning(Till(9, 4), Till(9, 4)) == "Nothing to turn, as she already has that split"
expect shillings(1_234_567) == "KSh 1,234,567" and shillings(-50) == "−KSh 50"
expect clock(545) == "09:05" and clock(1450) == "00:10"

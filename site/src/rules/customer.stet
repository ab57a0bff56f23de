// The people who come to the shop, and the units that the rest of the rules count in.
import json { Json }

// This is far more than any agent holds, and it keeps every sum well clear of overflow.
pub const max_shillings = 10_000_000

pub const minutes_a_day = 24 * 60

pub type Shillings = Int where 0 <= it <= max_shillings, "Enter whole shillings, up to 10,000,000."
pub type Amount = Int where 1 <= it <= max_shillings, "Enter whole shillings, from 1 to 10,000,000."

// A time of day, counted from midnight.
pub type Minute = Int where 0 <= it < minutes_a_day

pub table Errand | label: Str {
  withdrawal     | "Withdrawal"
  deposit        | "Deposit"
}

pub data Customer { minute: Minute, errand: Errand, amount: Amount }
pub Customer is Json

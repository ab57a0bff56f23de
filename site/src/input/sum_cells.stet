// The types of a grid's cells that hold a sum. They're text, since a grid would refuse a comma in a
// number.
import ../rules/customer { Amount, Shillings }
import ../rules/notation { read_sum }

pub type AmountText = Text
  where read_sum(it) is some(sum) and Amount.of(sum) is not none,
    "Enter whole shillings, from 1 to 10,000,000."

pub type ShillingsText = Text
  where read_sum(it) is some(sum) and Shillings.of(sum) is not none,
    "Enter whole shillings, up to 10,000,000."

pub fn sum_in(cell: ShillingsText) -> Shillings {
  read_sum(cell) else panic("a row's sums can always be read")
}

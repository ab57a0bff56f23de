// What the page's grids share: the customers, and the commission bands.
import fields
import extra/data_table/grid
import ../rules/customer { Amount, Shillings }
import ../rules/logbook { read_sum }

// A row holds its sums as text, since a grid would refuse a comma in a number.
pub type AmountText = Text
  where read_sum(it) is some(sum) and Amount.of(sum) is not none,
    "Enter whole shillings, from 1 to 10,000,000."

pub type ShillingsText = Text
  where read_sum(it) is some(sum) and Shillings.of(sum) is not none,
    "Enter whole shillings, up to 10,000,000."

pub fn sum_in(cell: ShillingsText) -> Shillings {
  read_sum(cell) else panic("a row's sums can always be read")
}

// Each cell's text, by its field.
pub fn texts_of<T: fields.Fields>(row: T) -> Map<Text, Text> {
  Map.of(fields.values(row), cell => (cell.name, cell.text))
}

// The row as it is now, with just the cells that were edited. The rest of `change.after` dates from
// when the edit began, and another tab may have changed the row since.
pub fn edited<T: fields.Fields + Owned + Copy>(row: T, change: grid.Edit<T>) -> T {
  var texts = texts_of(row)
  for cell in fields.values(change.after) {
    if change.fields.has(cell.name) { texts[cell.name] = cell.text }
  }

  fields.read<T>(texts) else panic("no rule ties one cell of a row to another")
}

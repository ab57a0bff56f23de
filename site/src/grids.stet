// What the page's grids share: the customers, and the commission bands.
import fields
import extra/data_table/grid

// The row as it is now, with just the cells that were edited. The rest of `change.after` dates from
// when the edit began, and another tab may have changed the row since.
pub fn edited<T: fields.Fields + Owned + Copy>(row: T, change: grid.Edit<T>) -> T {
  var texts = Map.of(fields.values(row), cell => (cell.name, cell.text))
  for cell in fields.values(change.after) {
    if change.fields.has(cell.name) { texts[cell.name] = cell.text }
  }

  fields.read<T>(texts) else panic("no rule ties one cell of a row to another")
}

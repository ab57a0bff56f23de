// The grid that the customers and the commission bands are edited in.
import fields
import extra/data_table
import extra/data_table/grid
import ./open_cell { OpenCell, place_of }
import ./presses { CellPresses }

// Stet's grid, but a tap opens a cell, and text that isn't kept is told of. `name_of` gives what
// those messages call a column's cell, from its field.
pub view EditableGrid<T: fields.Fields + Owned + Copy>(
  table: data_table.table<T>,
  cursor: grid.cursor<T>,
  label: Str,
  empty: Str = "",
  name_of: fn(Str) -> Text,
  cell: view(T, Text),
  ...grid.Grid,
) {
  <grid.Grid table={table} cursor={cursor} label={label} empty={empty} cell={cell} .../>
  <CellPresses cursor={cursor}/>
  if cursor.editing is some(editing) {
    name = name_of(editing.column.field)
    <OpenCell key={place_of(editing)} cursor={cursor} editing={editing} name={name}/>
  }
}

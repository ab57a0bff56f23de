// What an edit in a grid would make of its row.
import fields
import extra/data_table/grid

// Each cell's text, by its field.
fn texts_of<T: fields.Fields>(row: T) -> Map<Text, Text> {
  Map.of(fields.values(row), cell => (cell.name, cell.text))
}

// The row as it is now, with just the cells that were edited. The rest of `change.after` dates from
// when the edit began, and another tab may have changed the row since.
pub fn edited<T: fields.Fields + Owned + Copy>(row: T, change: grid.Edit<T>) -> T {
  var texts = texts_of(row)
  for cell in fields.values(change.after) {
    if change.fields.has(cell.name) { texts[cell.name] = cell.text }
  }

  fields.read<T>(texts) else panic("no rule ties one cell of a row to another")
}

pub fn is_changed<T: fields.Fields + Owned + Copy>(editing: grid.Editing<T>) -> Bool {
  texts_of(editing.record).get(editing.column.field) != editing.text
}

// What's allowed, if the cell's text isn't.
pub fn problem_of<T: fields.Fields + Owned + Copy>(editing: grid.Editing<T>) -> Text? {
  var texts = texts_of(editing.record)

  // Of a blank cell, `inspect` says only that it's required.
  texts[editing.column.field] = if editing.text.is_blank() { "?" } else { editing.text }
  cell = try fields.inspect<T>(texts).first_where(it => it.name == editing.column.field)
  "{try cell.problem}"
}

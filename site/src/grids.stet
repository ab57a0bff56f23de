// What the page's grids share: the customers, and the commission bands.
import browser
import fields
import extra/data_table/grid
import widgets/toasts
import ./rules/customer { Amount, Shillings }
import ./rules/logbook { read_sum }

// A row holds its sums as text, since a grid would refuse a comma in a number.
pub type AmountText = Text
  where read_sum(it) is some(sum) and Amount.of(sum) is not none,
    "Enter whole shillings, from 1 to 10,000,000."

pub type ShillingsText = Text
  where read_sum(it) is some(sum) and Shillings.of(sum) is not none,
    "Enter whole shillings, up to 10,000,000."

pub fn sum_in(cell: ShillingsText) -> Shillings {
  read_sum(cell) else panic("a row's sums can always be read")
}

// The row as it is now, with just the cells that were edited. The rest of `change.after` dates from
// when the edit began, and another tab may have changed the row since.
pub fn edited<T: fields.Fields + Owned + Copy>(row: T, change: grid.Edit<T>) -> T {
  var texts = Map.of(fields.values(row), cell => (cell.name, cell.text))
  for cell in fields.values(change.after) {
    if change.fields.has(cell.name) { texts[cell.name] = cell.text }
  }

  fields.read<T>(texts) else panic("no rule ties one cell of a row to another")
}

// This goes round a grid, which by itself opens a cell only for a double click or a key.
pub view TapToEdit<T: fields.Fields + Owned + Copy>(cursor: grid.cursor<T>, children: view()) {
  // Not every browser's click says what made it.
  var is_tap = false

  fn open_cell(event: PointerEvent) {
    if not @is_tap { return }
    target = browser.event_of(event.handle)?.target?.as<Element>() else return

    // The press has already moved the cursor there. The first column has the ticks.
    if target.closest("td:not(:first-child)") is none { return }

    // A cell whose text is refused stays open after a tap in its own row.
    if cursor.editing is not none { return Window.focus(cursor.editor_id) }

    // Opening a cell wipes the grid's news, which may be that the last one's text wasn't kept.
    if cursor.news != "" { toasts.show(cursor.news) }
    cursor.open()
  }

  <div
    role="presentation"
    style.display="contents"
    on.pointerdown={@is_tap = event.touch or event.pen}
    on.click={open_cell(event)}
  >
    children()
  </div>
}

// What the page's grids share: the customers, and the commission bands.
import browser
import fields
import extra/data_table/grid
import ./presses { closest, swallow }
import ../rules/customer { Amount, Shillings }
import ../rules/logbook { read_sum }

// A row holds its sums as text, since a grid would refuse a comma in a number.
pub type AmountText = Text
  where read_sum(it) is some(sum) and Amount.of(sum) is not none,
    "Enter whole shillings, from 1 to 10,000,000."

pub type ShillingsText = Text
  where read_sum(it) is some(sum) and Shillings.of(sum) is not none,
    "Enter whole shillings, up to 10,000,000."

pub fn sum_in(cell: ShillingsText) -> Shillings {
  read_sum(cell) else panic("a row's sums can always be read")
}

// Each cell's text, by its field.
pub fn texts_of<T: fields.Fields>(row: T) -> Map<Text, Text> {
  Map.of(fields.values(row), cell => (cell.name, cell.text))
}

// The row as it is now, with just the cells that were edited. The rest of `change.after` dates from
// when the edit began, and another tab may have changed the row since.
pub fn edited<T: fields.Fields + Owned + Copy>(row: T, change: grid.Edit<T>) -> T {
  var texts = texts_of(row)
  for cell in fields.values(change.after) {
    if change.fields.has(cell.name) { texts[cell.name] = cell.text }
  }

  fields.read<T>(texts) else panic("no rule ties one cell of a row to another")
}

// Where a press began. `top` is where its cell was then.
type Aim = at_cell(cell: Element, top: F64) | elsewhere

// This goes beside a grid, and opens the cell that a tap or a double click was aimed at.
//
// A press puts the cursor on its cell, but it also ends any edit, which may move that row or the
// whole grid. The rest of the press then lands on something else, so it's heard for the whole page.
pub view CellPresses<T: fields.Fields + Owned + Copy>(cursor: grid.cursor<T>) {
  // Not every browser's click says what made it.
  var is_tap = false

  // That of the latest press, or of the first half of a double one. It's none after a key.
  var aim: Aim? = none

  // The first column has the ticks.
  fn closed_cell_at(event: Event) -> Element? {
    if closest(event, "#{cursor.editor_id}") is not none { return none }
    closest(event, "#{cursor.id} td:not(:first-child)")
  }

  // The second half of a double press mustn't reach another cell, or leave the first half's.
  fn is_stray(event: MouseEvent) -> Bool {
    event.detail > 1 and match @aim {
      some(:at_cell(_, _)) => closest(event, "#{cursor.editor_id}") is none
      some(:elsewhere) => closed_cell_at(event) is not none
      none => false
    }
  }

  fn press(event: MouseEvent) {
    if is_stray(event) { return swallow(event) }
    @aim = match closed_cell_at(event) {
      some(cell) => :at_cell(cell, cell.get_bounding_client_rect().top)
      none => :elsewhere
    }
  }

  // The grid would take the row that comes under the pointer for one that it was dragged to.
  action end_drag_if_moved() {
    restart if running

    await next_draw()
    some(:at_cell(cell, top)) = @aim else return
    if cell.get_bounding_client_rect().top != top { cursor.end_drag() }
  }

  fn open_cell(event: MouseEvent) {
    if @aim is not some(:at_cell(_, _)) or not (@is_tap or event.detail > 1) { return }
    swallow(event)

    // A cell whose text is refused stays open after a press in its own row.
    if cursor.editing is not none { return Window.focus(cursor.editor_id) }
    cursor.open()
  }

  task listen {
    document.on_pointerdown(event => @is_tap = event.pointer_type != "mouse", capture: true)
    document.on_mousedown(event => press(event), capture: true)
    document.on_mousedown(_ => end_drag_if_moved())
    document.on_click(event => open_cell(event), capture: true)
    document.on_dblclick(event => if is_stray(event) { swallow(event) }, capture: true)
    document.on_keydown(_ => @aim = none, capture: true)
  }
}

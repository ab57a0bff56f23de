// Watches the cell that's open in a grid, and tells of its text if that isn't kept.
import browser
import fields
import extra/data_table/grid
import ./events { closest }
import ./refusals
import ./row_edits { is_changed, problem_of }

// This is drawn for as long as one cell is open, and shows nothing. `name` is what to call the
// cell.
pub view OpenCell<T: fields.Fields + Owned + Copy>(
  cursor: grid.cursor<T>,
  editing: grid.Editing<T>,
  name: Str,
) {
  var told = ""

  task watch {
    on_exit(() => close())
    document.on_focusout(event => leave(event), capture: true)
    document.on_keydown(event => if event.key is "Enter" | "Tab" { leave(event) }, capture: true)
    await sleep(forever)
  }

  // The toast may lie over the cell that's being put right.
  task take_back_toast {
    restart on editing.text

    refusals.take_back(@told)
  }

  // A refused cell stays open when the focus leaves it, or tries to.
  fn leave(event: Event) {
    if closest(event, "#{cursor.editor_id}") is not none { tell_if_refused() }
  }

  fn close() {
    if problem_of(editing) is not none { return tell_if_refused() }
    if was_taken_away() and is_changed(editing) { refusals.tell(not_kept(name, editing.text)) }
  }

  // Whether the cell closed because another tab removed what it was in. Otherwise its text was
  // kept, or dropped by Escape, and neither needs a message.
  fn was_taken_away() -> Bool {
    // The grid says so in its line of news if the row has gone.
    is_row_gone = cursor.news != ""

    // If the whole grid has gone, nothing ended the edit, so the cursor still has it.
    is_grid_gone = cursor.editing.map(it => place_of(it)) == place_of(editing)
    is_row_gone or is_grid_gone
  }

  fn tell_if_refused() {
    problem = problem_of(editing) else return
    @told = "{not_kept(name, editing.text)} {problem}"
    refusals.tell(@told)
  }
}

// This differs for each cell of a grid.
pub fn place_of<T: Owned>(editing: grid.Editing<T>) -> Text {
  "{editing.row_id} {editing.column.field}"
}

fn not_kept(name: Str, text: Str) -> Text {
  if text.is_blank() { return "A blank {name} wasn't kept." }
  "The {name} “{text.first_bytes(60)}” wasn't kept."
}

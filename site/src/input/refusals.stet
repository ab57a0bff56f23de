// Tells of text that wasn't kept. A grid's own line for that may be out of sight, and goes with
// its screen, so this uses toasts.
import browser
import fields
import extra/data_table/grid
import widgets/toasts
import ./grids { texts_of }
import ./events { closest }

// Telling the same thing again replaces its toast, which only one with a button allows.
pub action tell(message: Text) {
  restart if running for message

  _ = await toasts.show_with_button(message, "OK", kind: :error)
}

// This goes beside a grid. `name_of` gives what a column's cell is called, from its field.
pub view CellRefusals<T: fields.Fields + Owned + Copy>(
  cursor: grid.cursor<T>,
  name_of: fn(Str) -> Text,
) {
  if cursor.editing is some(editing) {
    name = name_of(editing.column.field)
    <OpenCell key={place_of(editing)} cursor={cursor} editing={editing} name={name}/>
  }
}

view OpenCell<T: fields.Fields + Owned + Copy>(
  cursor: grid.cursor<T>,
  editing: grid.Editing<T>,
  name: Str,
) {
  var told = ""

  fn tell_if_refused() {
    problem = problem_of(editing) else return
    @told = "{not_kept(name, editing.text)} {problem}"
    tell(@told)
  }

  // The toast may lie over the cell that's being put right.
  task take_back_toast {
    restart on editing.text

    tell.stop_for(@told)
  }

  // A refused cell stays open when the focus leaves it, or tries to.
  fn leave(event: Event) {
    if closest(event, "#{cursor.editor_id}") is not none { tell_if_refused() }
  }

  fn close() {
    if problem_of(editing) is not none { return tell_if_refused() }

    // Another tab may take away the row, of which the grid has news, or else the whole grid.
    is_lost = cursor.news != "" or cursor.editing.map(it => place_of(it)) == place_of(editing)
    is_changed = texts_of(editing.record).get(editing.column.field) != editing.text
    if is_lost and is_changed { tell(not_kept(name, editing.text)) }
  }

  task watch {
    on_exit(() => close())
    document.on_focusout(event => leave(event), capture: true)
    document.on_keydown(event => if event.key is "Enter" | "Tab" { leave(event) }, capture: true)
    await sleep(forever)
  }
}

fn place_of<T: Owned>(editing: grid.Editing<T>) -> Text {
  "{editing.row_id} {editing.column.field}"
}

// What's allowed, if the cell's text isn't.
fn problem_of<T: fields.Fields + Owned + Copy>(editing: grid.Editing<T>) -> Text? {
  var texts = texts_of(editing.record)

  // Of a blank cell, `inspect` says only that it's required.
  texts[editing.column.field] = if editing.text.is_blank() { "?" } else { editing.text }
  cell = try fields.inspect<T>(texts).first_where(it => it.name == editing.column.field)
  "{try cell.problem}"
}

fn not_kept(name: Str, text: Str) -> Text {
  if text.is_blank() { return "A blank {name} wasn't kept." }
  "The {name} “{text.first_bytes(60)}” wasn't kept."
}

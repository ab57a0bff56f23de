// Makes a press act on what it was aimed at.
//
// A press leaves the field or cell that was being typed in. That keeps what was typed, which may
// move the page, and the rest of the press would then land on something else. So presses are heard
// for the whole page, in these steps:
//
// 1. pointerdown. Nothing has moved yet. A finger's other steps come only once it has lifted.
// 2. mousedown. Unless this is swallowed, the field is left, and the page may move.
// 3. click. The button, tick or cell acts.
// 4. For a double press, all three again, and then dblclick.
//
// `SteadyControls` sees a press on a button or a tick through them, and `CellPresses` a press on a
// grid's cell. Each has its functions in that order.
import browser
import fields
import extra/data_table/grid
import ./events { closest, swallow }

const controls = "main :is(button, input[type=checkbox], label:has(input[type=checkbox]))"

// The page's text fields and an open cell's are the inputs that have no `type`. Ticks, sliders and
// the file button have one, and leaving them keeps nothing.
const focused_text_field = "input:focus:not([type])"

// In pixels. A pointer that has gone further than this wasn't just a little unsteady.
const slack = 8.0

// The page has one of these. It sees that a button or a tick gets its click.
pub view SteadyControls() {
  // The control that a mouse is held to, and where the mouse came down.
  var held: (Element, F64, F64)? = none

  // The control that was pressed while a text field had the focus, until the click comes.
  var waiting: HTMLElement? = none

  task listen {
    document.on_pointerdown(event => hold_mouse(event), capture: true)
    document.on_pointermove(event => let_go_if_slid_off(event), capture: true)
    document.on_mousedown(event => stay_in_field(event), capture: true)
    document.on_click(event => leave_field(event), capture: true)
  }

  // A mouse that's held to a control clicks it, wherever the control has moved to.
  fn hold_mouse(event: browser.PointerEvent) {
    @held = none
    if event.pointer_type != "mouse" { return }
    control = closest(event, controls) else return
    control.set_pointer_capture(event.pointer_id)
    @held = (control, event.client_x, event.client_y)
  }

  fn let_go_if_slid_off(event: browser.PointerEvent) {
    (control, x, y) = @held else return
    if max((event.client_x - x).abs(), (event.client_y - y).abs()) <= slack { return }
    control.release_pointer_capture(event.pointer_id)
    @held = none
  }

  // A tap can't be held, so the page is kept still by not leaving the field yet.
  fn stay_in_field(event: MouseEvent) {
    is_typing = document.query_selector(focused_text_field) is not none
    @waiting = if is_typing { closest(event, controls)?.as<HTMLElement>() } else { none }
    if @waiting is not none { swallow(event) }
  }

  // The click has found its control. What was typed is kept now, just before that control acts.
  fn leave_field(event: MouseEvent) {
    control = @waiting.take() else return
    if not control.contains(event.target?.as<Node>()) { return }

    // A grid has the focus in place of its ticks.
    next = control.closest("td")?.closest("[role=grid]")?.as<HTMLElement>() else control
    next.focus(prevent_scroll: true, focus_visible: false)
  }
}

// Where a press began. `top` is where its cell was then.
type Aim = at_cell(cell: Element, top: F64) | elsewhere

// Each grid has one of these. The grid itself puts its cursor on the cell that's pressed, and keeps
// it there if the row moves. This opens that cell, on a tap or a double click.
pub view CellPresses<T: fields.Fields + Owned + Copy>(cursor: grid.cursor<T>) {
  // Not every browser's click says what made it.
  var is_tap = false

  // That of the latest press, or of the first half of a double one. It's none after a key.
  var aim: Aim? = none

  task listen {
    document.on_pointerdown(event => @is_tap = event.pointer_type != "mouse", capture: true)
    document.on_mousedown(event => take_aim(event), capture: true)
    document.on_mousedown(_ => end_drag_if_moved())
    document.on_click(event => open_cell(event), capture: true)
    document.on_dblclick(event => if is_stray(event) { swallow(event) }, capture: true)
    document.on_keydown(_ => @aim = none, capture: true)
  }

  fn take_aim(event: MouseEvent) {
    if is_stray(event) { return swallow(event) }
    @aim = match closed_cell_at(event) {
      some(cell) => :at_cell(cell, cell.get_bounding_client_rect().top)
      none => :elsewhere
    }
  }

  // The grid would take the row that comes under the pointer for one that it was dragged to.
  action end_drag_if_moved() {
    restart if running

    await next_draw()
    some(:at_cell(cell, top)) = @aim else return
    if cell.get_bounding_client_rect().top != top { cursor.end_drag() }
  }

  fn open_cell(event: MouseEvent) {
    if @aim is not some(:at_cell(_, _)) or not (@is_tap or event.detail > 1) { return }
    swallow(event)

    // A cell whose text is refused stays open after a press in its own row.
    if cursor.editing is not none { return Window.focus(cursor.editor_id) }
    cursor.open()
  }

  // The second half of a double press mustn't reach another cell, or leave the first half's.
  fn is_stray(event: MouseEvent) -> Bool {
    event.detail > 1 and match @aim {
      some(:at_cell(_, _)) => not is_in_open_cell(event)
      some(:elsewhere) => closed_cell_at(event) is not none
      none => false
    }
  }

  fn is_in_open_cell(event: Event) -> Bool { closest(event, "#{cursor.editor_id}") is not none }

  // The first column has the ticks.
  fn closed_cell_at(event: Event) -> Element? {
    if is_in_open_cell(event) { return none }
    closest(event, "#{cursor.id} td:not(:first-child)")
  }
}

// A press leaves the field that was being typed in, and what was typed may then move the page.
import browser

const controls = "main :is(button, input[type=checkbox], label:has(input[type=checkbox]))"

// In pixels. A pointer that has gone further than this wasn't just a little unsteady.
const slack = 8.0

// Sees that a button or a tick gets its click, even if it moves between the two ends of the press.
pub view SteadyControls() {
  // A mouse is held to the control that it pressed, until it's moved away.
  var held: (Element, F64, F64)? = none

  // A tap can't be held, so the field is left only once the click has found this control.
  var waiting: HTMLElement? = none

  fn hold(event: browser.PointerEvent) {
    @held = none
    if event.pointer_type != "mouse" { return }
    control = closest(event, controls) else return
    control.set_pointer_capture(event.pointer_id)
    @held = (control, event.client_x, event.client_y)
  }

  fn let_go(event: browser.PointerEvent) {
    (control, x, y) = @held else return
    if max((event.client_x - x).abs(), (event.client_y - y).abs()) <= slack { return }
    control.release_pointer_capture(event.pointer_id)
    @held = none
  }

  fn stay_in_field(event: MouseEvent) {
    is_typing = document.query_selector("input:focus:not([type])") is not none
    @waiting = if is_typing { closest(event, controls)?.as<HTMLElement>() } else { none }
    if @waiting is not none { swallow(event) }
  }

  fn leave_field(event: MouseEvent) {
    control = @waiting.take() else return
    if not control.contains(event.target?.as<Node>()) { return }

    // A grid has the focus in place of its ticks.
    next = control.closest("td")?.closest("[role=grid]")?.as<HTMLElement>() else control
    next.focus(prevent_scroll: true, focus_visible: false)
  }

  task listen {
    document.on_pointerdown(event => hold(event), capture: true)
    document.on_pointermove(event => let_go(event), capture: true)
    document.on_mousedown(event => stay_in_field(event), capture: true)
    document.on_click(event => leave_field(event), capture: true)
  }
}

// The nearest element that matches, from the event's target outward.
pub fn closest(event: Event, selector: Str) -> Element? {
  (try event.target?.as<Element>()).closest(selector)
}

// Neither the page nor the browser acts on the event.
pub fn swallow(event: Event) {
  event.prevent_default()
  event.stop_propagation()
}

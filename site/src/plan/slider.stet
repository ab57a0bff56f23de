// The browser's slider, but one that a finger can scroll past.
//
// A browser moves its slider as soon as a finger lands on it. This holds that move back until the
// finger lifts or slides sideways, and drops it if the browser takes the finger for scrolling.

// In pixels. A browser has decided whether to scroll by the time that a finger has gone this far.
const sideways = 16.0

// Where a finger landed, and where that would take the slider if it isn't there already.
data Touch { x: F64, y: F64, at: Int? = none }

// `text` is what a screen reader says of `at`. `on.press` comes even if the slider doesn't move.
pub view Slider(
  label: Str,
  text: Str,
  least: Int = 0,
  most: Int,
  at: Int,
  on.slide: Int,
  on.press,
) {
  var undecided: Touch? = none

  fn land(event: PointerEvent) {
    @undecided = if event.touch or event.pen {
      Touch { x: event.client_x, y: event.client_y }
    } else {
      none
    }
  }

  fn slide(to: Int) {
    if edit @undecided is some(touch) { touch.at = to } else { on.slide(to) }
  }

  fn follow(event: PointerEvent) {
    touch = @undecided else return
    (across, down) = ((event.client_x - touch.x).abs(), (event.client_y - touch.y).abs())
    if across >= max(sideways, down) { accept() }
  }

  fn accept() {
    touch = @undecided.take() else return
    if touch.at is some(to) { on.slide(to) }
    on.press()
  }

  // An element with both `on.pointerdown` and `on.pointermove` would take the mouse from its thumb.
  <div role="presentation" style.display="contents" on.pointermove={follow(event)}>
    <input
      type="range"
      aria-label={label}
      aria-valuetext={text}
      min={least}
      max={most}
      value={at}
      on.pointerdown={land(event)}
      on.pointerup={accept()}
      on.pointercancel={@undecided = none}
      on.input={slide(value)}
      on.click={on.press()}
    />
  </div>
}

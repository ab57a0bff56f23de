// The toasts that tell of what wasn't kept. A message beside a field or under a grid may be out of
// sight, and would go with its screen.
import widgets/toasts

// Telling the same thing again replaces its toast, which only one with a button allows.
pub action tell(message: Text) {
  restart if running for message

  _ = await toasts.show_with_button(message, "OK", kind: :error)
}

// Removes the toast that `tell` is showing for this message, if there is one.
pub fn take_back(message: Text) { tell.stop_for(message) }

// This is for a number's field. It has no OK button, so each try gets a toast of its own.
pub fn tell_each_time(message: Str) { toasts.show(message, kind: :error, duration: 10s) }

// Small aids for handlers of any kind of event.
import browser

// The nearest element that matches, from the event's target outward.
pub fn closest(event: Event, selector: Str) -> Element? {
  (try event.target?.as<Element>()).closest(selector)
}

// Neither the page nor the browser acts on the event.
pub fn swallow(event: Event) {
  event.prevent_default()
  event.stop_propagation()
}

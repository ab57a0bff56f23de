// A finger that comes down on a slider may only be about to scroll.
import test_tabs { BrowserTab, css }
import ../helpers { open_phone }

with test_tabs

// The swipe starts `across` of the way along the slider. It returns how far the page scrolled.
fn swipe(tab: BrowserTab, slider: Str, across: F64, right: F64, down: F64) -> ignorable F64 {
  tab.hover(slider)
  tab.scroll_by(slider, 0.0, tab.bounding_box(slider).y - 400.0)
  box = tab.bounding_box(slider)
  (x, y) = (box.width * across, box.height / 2.0)
  tab.finger_down(slider, x, y)
  tab.finger_move(slider, x + right, y + down)
  tab.finger_up()
  box.y - tab.bounding_box(slider).y
}

fn cash(tab: BrowserTab) -> Text { tab.texts(css("#opening dd"))[0] }

test "a swipe up the colored slider or the trip's bars only scrolls, and a tap or a slide moves it" {
  tab = open_phone()
  tab.click("Try the target")
  slider = css("#opening input")
  expect swipe(tab, slider, 0.12, 0.0, -110.0) > 50.0 and cash(tab) == "KSh 75,000"
  expect swipe(tab, "Time to leave", 0.12, 0.0, -110.0) > 50.0
  expect not tab.is_checked("Make the trip")

  tab.tap(slider)
  expect cash(tab) == "KSh 50,000"
  swipe(tab, slider, 0.5, -175.0, 0.0)
  expect cash(tab) == "KSh 0"
}

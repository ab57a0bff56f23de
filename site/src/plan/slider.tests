// Clicks, taps and swipes on Plan's sliders. A finger on one may only be about to scroll.
import json
import test_tabs { BrowserTab, css }
import ../helpers { open_book, open_example_on, open_small_shop, small_shop }
import ../rules/terms { Terms }

with test_tabs

// The swipe starts `across` of the way along the slider. It returns how far the page scrolled.
fn swipe(tab: BrowserTab, slider: Str, across: F64, right: F64, down: F64) -> ignorable F64 {
  // The last slider is near the end of the page, so this leaves room to scroll on.
  tab.hover(slider)
  tab.scroll_by(slider, 0.0, tab.bounding_box(slider).y - 620.0)
  box = tab.bounding_box(slider)
  (x, y) = (box.width * across, box.height / 2.0)
  tab.finger_down(slider, x, y)
  tab.finger_move(slider, x + right, y + down)
  tab.finger_up()
  box.y - tab.bounding_box(slider).y
}

fn click_at(tab: BrowserTab, slider: Str, across: F64) {
  box = tab.bounding_box(slider)
  tab.point_at(slider, box.width * across, box.height / 2.0)
  tab.pointer_down()
  tab.pointer_up()
}

// How far along an unseen slider the middle of one of its bars is drawn.
fn middle_of(tab: BrowserTab, slider: Str, bar: Str) -> F64 {
  (whole, part) = (tab.bounding_box(slider), tab.bounding_box(css(bar)))
  (part.x + part.width / 2.0 - whole.x) / whole.width
}

fn cash(tab: BrowserTab) -> Text { tab.texts(css("#opening dd"))[0] }

test "a swipe up the colored slider or the trip's bars only scrolls, and a tap or a slide moves it" {
  tab = open_example_on(:usual_phone)
  tab.click("Try the target")
  slider = css("#opening input")
  expect swipe(tab, slider, 0.12, 0.0, -110.0) > 50.0 and cash(tab) == "KSh 75,000"
  expect swipe(tab, "Time to leave", 0.12, 0.0, -110.0) > 50.0
  expect not tab.is_checked("Make the trip")

  tab.tap(slider)
  expect cash(tab) == "KSh 50,000"
  swipe(tab, slider, 0.5, -175.0, 0.0)
  expect cash(tab) == "KSh 0"
}

const sliders: List<Text> = ["Opening cash", "Time of day", "Time to leave", "Cash after the trip"]

fn open_all_sliders() -> BrowserTab {
  tab = open_example_on(:usual_phone)
  tab.store(:local, "book", json.encode(small_shop()))
  tab.click("Make the trip")
  expect tab.count(css("input[type=range]")) == sliders.size
  tab
}

fn named(label: Str) -> Text { css("input[aria-label='{label}']") }

test "no swipe that scrolls changes anything, whichever slider it starts on" {
  set_time_limit(120s)
  tab = open_all_sliders()

  // A refill of her own would be lost if the time to leave were so much as set again.
  tab.type(named("Cash after the trip"), "33")
  before = tab.screen()
  for label in sliders {
    for (across, right, down) in [(0.2, 0.0, -110.0), (0.7, 0.0, 110.0), (0.5, 50.0, -110.0)] {
      swipe(tab, named(label), across, right, down)
      expect tab.screen() == before
    }
  }
}

test "a replay plays on through a swipe that starts on its slider" {
  tab = open_example_on(:usual_phone)
  tab.click("Replay")
  expect swipe(tab, named("Time of day"), 0.9, 0.0, -110.0) > 50.0
  expect tab.is_visible("Pause") and tab.texts(css(".now"))[0] < "12:00"
}

test "a tap or a sideways slide takes any slider to where a click does" {
  set_time_limit(120s)
  tab = open_all_sliders()
  for slider in sliders.map(label => named(label)) {
    tab.hover(slider)
    width = tab.bounding_box(slider).width
    click_at(tab, slider, 0.5)
    clicked = tab.screen()
    for slide in [0.0, 0.3, -0.3] {
      click_at(tab, slider, 0.98)
      expect tab.screen() != clicked
      swipe(tab, slider, 0.5 - slide, slide * width, 0.0)
      expect tab.screen() == clicked
    }
  }
}

test "the plan follows a finger while it slides, and a tap on the suggested trip switches it on" {
  tab = open_example_on(:usual_phone)
  slider = named("Opening cash")
  tab.finger_down(slider, 200.0, 20.0)
  tab.finger_move(slider, 0.0, 20.0)
  expect cash(tab) == "KSh 0"
  tab.finger_up()

  bars = named("Time to leave")
  at = tab.value(bars)
  swipe(tab, bars, middle_of(tab, bars, ".bars .chosen"), 0.0, 0.0)
  expect tab.is_checked("Make the trip") and tab.value(bars) == at
}

test "a press on a bar chooses that bar, even if it's the trip that was already suggested" {
  tab = open_small_shop()
  tab.click("Payday")
  (opening, bars) = (css("#opening input"), "Time to leave")
  click_at(tab, opening, middle_of(tab, opening, "#opening .stops i:nth-child(91)"))
  expect cash(tab) == "KSh 9,000"
  for (bar, time) in [(2, "10:15"), (1, "10:00"), (4, "10:45"), (5, "11:00")] {
    click_at(tab, bars, middle_of(tab, bars, ".bars span:nth-of-type({bar})"))
    expect tab.has_text(css(".verdict"), "closing from {time}")
  }
}

test "a press anywhere on a trip's bar chooses that bar, however many there are" {
  set_time_limit(120s)
  count = each(2, 9, 64)
  var book = small_shop()
  book.terms = Terms { ..book.terms, earliest: 360, latest: 360 + 15 * (count - 1) }
  tab = open_book(book)
  bars = named("Time to leave")
  for at in [0, count - 1, 1, count / 2] {
    for across in [0.2, 0.8] {
      click_at(tab, bars, (F64(at) + across) / F64(count))
      expect tab.value(bars) == "{at}"
    }
  }
}

// What the page tests do with a mouse or a finger.
import test_tabs { BrowserTab, css }

pub type Pointer = mouse | finger

pub fn weather_slider() -> Text { css(".weather [role=group]") }

// The clips' track, and how far down it the tests press.
pub fn track() -> Text { css(".clip-lane") }

const track_y = 20.0

// How far along the track this hour is, in pixels.
pub fn track_x(tab: BrowserTab, hour: F64) -> F64 { tab.bounding_box(track()).width * hour / 24.0 }

pub fn point_at_hour(tab: BrowserTab, hour: F64) {
  tab.point_at(track(), track_x(tab, hour), track_y)
}

// Drags the mouse from one hour to another, and keeps its button down.
pub fn hold_and_move(tab: BrowserTab, from: F64, to: F64) {
  point_at_hour(tab, from)
  tab.pointer_down()
  point_at_hour(tab, to)
}

pub fn drag(tab: BrowserTab, from: F64, to: F64) {
  hold_and_move(tab, from, to)
  tab.pointer_up()
}

// Presses the track at an hour, goes to each point, in pixels from there, and keeps holding.
pub fn hold_track(tab: BrowserTab, pointer: Pointer, hour: F64, path: [(F64, F64)]) {
  x = track_x(tab, hour)
  if pointer == :finger {
    tab.finger_down(track(), x, track_y)
    for (across, down) in path { tab.finger_move(track(), x + across, track_y + down) }
  } else {
    point_at_hour(tab, hour)
    tab.pointer_down()
    for (across, down) in path { tab.point_at(track(), x + across, track_y + down) }
  }
}

pub fn press_track(tab: BrowserTab, pointer: Pointer, hour: F64, path: [(F64, F64)]) {
  hold_track(tab, pointer, hour, path)
  if pointer == :finger { tab.finger_up() } else { tab.pointer_up() }
}

// Turns the wheel until this height on the page is as near the window's middle as it can be.
pub fn scroll_to(tab: BrowserTab, y: F64) {
  tab.scroll_by(css("html"), 0.0, tab.bounding_box(css("html")).y + y - 400.0)
}

// Swipes from halfway down an element, by so many pixels. Returns how far that scrolled the page.
pub fn swipe(tab: BrowserTab, target: Str, x: F64, across: F64, down: F64) -> F64 {
  box = tab.bounding_box(target)
  scroll_to(tab, box.y - tab.bounding_box(css("html")).y)
  y = box.height / 2.0
  tab.finger_down(target, x, y)
  before = tab.bounding_box(target).y
  if (across, down) != (0.0, 0.0) { tab.finger_move(target, x + across, y + down) }
  tab.finger_up()
  before - tab.bounding_box(target).y
}

// Swipes that scroll the page on a phone, and the taps and drags that they mustn't be taken for.
import test_tabs { BrowserTab, css }
import ../pages { open_phone, shown_clips, shown_cost, track_x }

with test_tabs

fn slider() -> Text { css(".weather [role=group]") }

fn track() -> Text { css(".clip-lane") }

// Swipes from halfway down an element, by so many pixels. Returns how far that scrolled the page.
fn swipe(tab: BrowserTab, target: Str, x: F64, across: F64, down: F64) -> F64 {
  y = tab.bounding_box(target).height / 2.0
  tab.finger_down(target, x, y)
  before = tab.bounding_box(target).y
  if (across, down) != (0.0, 0.0) { tab.finger_move(target, x + across, y + down) }
  tab.finger_up()
  before - tab.bounding_box(target).y
}

fn weather(tab: BrowserTab) -> Text {
  words = tab.texts(css(".weather p span")).join("")
  (night, day) = (tab.value("Night temperature"), tab.value("Day temperature"))
  expect words == "{night}° at night, {day}° by day"
  "{night} to {day}"
}

test "a swipe up from the slider's line leaves the weather, and a tap there sets it" {
  tab = open_phone()
  x = 329.0 - tab.bounding_box(slider()).x
  expect swipe(tab, slider(), x, 0.0, -150.0) > 100.0
  for _ in 0..2 {
    expect weather(tab) == "1 to 7" and shown_cost(tab) == "£74.47"
    expect tab.is_visible("Warm up Toddler group") and tab.is_disabled("Undo")
    tab.reload()
  }

  expect swipe(tab, slider(), x, 0.0, 0.0) == 0.0
  expect weather(tab) == "1 to 17" and shown_cost(tab) == "£49.29"
}

test "a swipe up from the clips' track scrolls, and a sideways one moves a clip" {
  tab = open_phone()
  for hour in [9.5, 14.0] {
    expect swipe(tab, track(), track_x(tab, hour), 10.0, -150.0) > 100.0
    expect shown_clips(tab) == ["07:40–11:30", "18:25–21:30"] and tab.is_disabled("Undo")
  }

  expect swipe(tab, track(), track_x(tab, 20.0), track_x(tab, 1.0), 0.0) == 0.0
  expect shown_clips(tab) == ["07:40–11:30", "19:25–22:30"]
}

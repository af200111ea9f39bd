// Swipes that scroll the page on a phone, and the taps and drags that they mustn't be taken for.
import test_tabs { BrowserTab, css }
import ../pages { go_to, open_phone, selected_clips, shown_clips, shown_cost, stored_text }
import ../pointers { scroll_to, swipe, track, track_x }

with test_tabs

fn slider() -> Text { css(".weather [role=group]") }

fn weather(tab: BrowserTab) -> Text {
  words = tab.texts(css(".weather p span")).join("")
  (night, day) = (tab.value("Night temperature"), tab.value("Day temperature"))
  expect words == "{night}° at night, {day}° by day"
  "{night} to {day}"
}

test "a swipe up from the slider's line leaves the weather, and a tap there sets it" {
  tab = open_phone()
  x = 329.0 - tab.bounding_box(slider()).x
  expect swipe(tab, slider(), x, 0.0, -150.0) > 100.0
  for _ in 0..2 {
    expect weather(tab) == "1 to 7" and shown_cost(tab) == "£74.47"
    expect tab.is_visible("Warm up Toddler group") and tab.is_disabled("Undo")
    tab.reload()
  }

  expect swipe(tab, slider(), x, 0.0, 0.0) == 0.0
  expect weather(tab) == "1 to 17" and shown_cost(tab) == "£49.29"
}

test "a swipe up from the clips' track scrolls, and a sideways one moves a clip" {
  tab = open_phone()
  for hour in [9.5, 14.0] {
    expect swipe(tab, track(), track_x(tab, hour), 10.0, -150.0) > 100.0
    expect shown_clips(tab) == ["07:40–11:30", "18:25–21:30"] and tab.is_disabled("Undo")
  }

  expect swipe(tab, track(), track_x(tab, 20.0), track_x(tab, 1.0), 0.0) == 0.0
  expect shown_clips(tab) == ["07:40–11:30", "19:25–22:30"]
}

// Leaves one step to undo and one to redo, and returns the hall as it's saved.
fn make_history(tab: BrowserTab) -> Text? {
  for day in ["8", "9"] { tab.type("Day temperature", day) }
  tab.click("Undo")
  stored_text(tab)
}

fn expect_same_history(tab: BrowserTab) {
  go_to(tab, "Timeline")
  expect weather(tab) == "1 to 8"
  tab.click("Redo")
  expect weather(tab) == "1 to 9" and tab.is_disabled("Redo")
  for _ in 0..2 { tab.click("Undo") }
  expect weather(tab) == "1 to 7" and tab.is_disabled("Undo")
}

test "a swipe from any control of any screen scrolls, and leaves the hall, undo and redo" {
  set_time_limit(3m)
  tab = open_phone()
  hall = make_history(tab)
  go_to(tab, each("Timeline", "Bookings", "Rooms", "Timer"))

  // One control stands for the others that have its size.
  var sizes = List<(F64, F64)>()
  page = css("html")
  origin = tab.bounding_box(page)
  for box in tab.bounding_boxes(css("button, input, select, [tabindex], .handle, .room-lane")) {
    size = (box.width.round(), box.height.round())
    if sizes.has(size) { continue }
    sizes.push(size)

    (x, y) = (box.x - origin.x + 0.8 * box.width, box.y - origin.y + 0.5 * box.height)
    scroll_to(tab, y)
    before = tab.bounding_box(page).y
    tab.finger_down(page, x, y)
    tab.finger_move(page, x - 10.0, if before < -100.0 { y + 60.0 } else { max(y - 60.0, 1.0) })
    tab.finger_up()
    expect stored_text(tab) == hall and tab.bounding_box(page).y != before
  }

  expect_same_history(tab)
}

test "no swipe that sets off up or down changes the weather, a clip or the selection" {
  set_time_limit(3m)
  tab = open_phone()
  hall = make_history(tab)
  tab.click("Clip 18:25–21:30")

  // On the slider, these are its line, a thumb and its line. On the track they're a gap and clips.
  target = each(slider(), track())
  for share in [0.1, 0.45, 0.85] {
    x = share * tab.bounding_box(target).width

    // The last is too short for Chromium to scroll by.
    for (across, down) in [(0.0, 80.0), (30.0, -32.0), (-32.0, 32.0), (5.0, -12.0)] {
      _ = swipe(tab, target, x, across, down)
      expect stored_text(tab) == hall and weather(tab) == "1 to 8"
      expect selected_clips(tab) == ["18:25–21:30"]
    }
  }

  expect_same_history(tab)
}

test "a finger that lands on the slider while another is scrolling changes nothing" {
  tab = open_phone()
  hall = make_history(tab)
  tab.finger_down(css(".weather strong"), 5.0, 5.0)
  tab.finger_move(css(".weather strong"), 5.0, -60.0)
  tab.finger_down(slider(), 300.0, 8.0, finger: 2)
  for finger in [1, 2] { tab.finger_up(finger: finger) }
  expect stored_text(tab) == hall
  expect_same_history(tab)
}

test "after a swipe, the slider follows the keys, and a sideways finger as one step to undo" {
  tab = open_phone()
  _ = swipe(tab, slider(), 300.0, 0.0, -40.0)
  tab.press_in("Night temperature", "left")
  expect weather(tab) == "0 to 7"

  // Each thumb is 16px wide, and the slider has 35 degrees.
  degree = (tab.bounding_box(slider()).width - 32.0) / 35.0
  tab.finger_down(slider(), 24.0 + 22.0 * degree, 8.0)
  for day in [10, 13] {
    tab.finger_move(slider(), 24.0 + F64(15 + day) * degree, 8.0)
    expect weather(tab) == "0 to {day}"
  }

  tab.finger_up()
  tab.click("Undo")
  expect weather(tab) == "0 to 7"
}

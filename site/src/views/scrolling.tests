// On a phone, a swipe scrolls the page and changes nothing, whichever control it starts on.
import test_tabs { css }
import ../pages {
  expect_same_history, go_to, make_history, open_phone, selected_clips, shown_clips, shown_cost,
  shown_weather, stored_text,
}
import ../pointers { press_track, scroll_to, swipe, track, track_x, weather_slider }

with test_tabs

test "a swipe up from the clips' track scrolls, and a sideways one moves a clip" {
  tab = open_phone()
  for hour in [9.5, 14.0] {
    expect swipe(tab, track(), track_x(tab, hour), 10.0, -150.0) > 100.0
    expect shown_clips(tab) == ["07:40–11:30", "18:25–21:30"] and tab.is_disabled("Undo")
  }

  expect swipe(tab, track(), track_x(tab, 20.0), track_x(tab, 1.0), 0.0) == 0.0
  expect shown_clips(tab) == ["07:40–11:30", "19:25–22:30"]
}

test "the way that a finger sets off from a clip decides whether it scrolls or drags" {
  tab = open_phone()
  press_track(tab, :finger, 20.0, [(0.0, -20.0), (-120.0, -20.0)])
  expect shown_clips(tab) == ["07:40–11:30", "18:25–21:30"] and selected_clips(tab).is_empty()
  expect tab.is_disabled("Undo")

  before = tab.bounding_box(track()).y
  press_track(tab, :finger, 20.0, [(20.0, 0.0), (track_x(tab, 2.0), -80.0)])
  expect tab.bounding_box(track()).y == before
  expect shown_clips(tab) == ["07:40–11:30", "20:25–23:30"] and shown_cost(tab) == "£77.71"
}

test "a swipe from any control of any screen scrolls, and leaves the hall, undo and redo" {
  set_time_limit(3m)
  tab = open_phone()
  hall = make_history(tab)
  go_to(tab, each("Timeline", "Bookings", "Rooms", "Timer"))

  // One control stands for the others that have its size.
  var sizes = List<(F64, F64)>()
  page = css("html")
  origin = tab.bounding_box(page)
  for box in tab.bounding_boxes(css("button, input, select, [tabindex], .handle, .room-lane")) {
    size = (box.width.round(), box.height.round())
    if sizes.has(size) { continue }
    sizes.push(size)

    (x, y) = (box.x - origin.x + 0.8 * box.width, box.y - origin.y + 0.5 * box.height)
    scroll_to(tab, y)
    before = tab.bounding_box(page).y
    tab.finger_down(page, x, y)
    tab.finger_move(page, x - 10.0, if before < -100.0 { y + 60.0 } else { max(y - 60.0, 1.0) })
    tab.finger_up()
    expect stored_text(tab) == hall and tab.bounding_box(page).y != before
  }

  expect_same_history(tab)
}

test "no swipe that sets off up or down changes the weather, a clip or the selection" {
  set_time_limit(3m)
  tab = open_phone()
  hall = make_history(tab)
  tab.click("Clip 18:25–21:30")

  // On the slider, these are its line, a thumb and its line. On the track they're a gap and clips.
  target = each(weather_slider(), track())
  for share in [0.1, 0.45, 0.85] {
    x = share * tab.bounding_box(target).width

    // The last is too short for Chromium to scroll by.
    for (across, down) in [(0.0, 80.0), (30.0, -32.0), (-32.0, 32.0), (5.0, -12.0)] {
      _ = swipe(tab, target, x, across, down)
      expect stored_text(tab) == hall and shown_weather(tab) == "1 to 8"
      expect selected_clips(tab) == ["18:25–21:30"]
    }
  }

  expect_same_history(tab)
}

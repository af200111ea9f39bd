// Taps and clicks that slip a little on the clips' track.
import test_tabs { BrowserTab, css, open_tab }
import ../pages { open_phone, selected_clips, shown_clips, shown_cost, track_x }

with test_tabs

// Presses the track at an hour, goes to each point, in pixels from there, and lets go.
fn press(tab: BrowserTab, is_finger: Bool, hour: F64, path: [(F64, F64)]) {
  (track, x, y) = (css(".clip-lane"), track_x(tab, hour), 20.0)
  if is_finger {
    tab.finger_down(track, x, y)
    for (across, down) in path { tab.finger_move(track, x + across, y + down) }
    tab.finger_up()
  } else {
    tab.point_at(track, x, y)
    tab.pointer_down()
    for (across, down) in path { tab.point_at(track, x + across, y + down) }
    tab.pointer_up()
  }
}

fn open_wide() -> BrowserTab {
  tab = open_tab("/")
  tab.resize(1366, 900)
  tab
}

test "a tap that slips selects a clip, and leaves it following the bookings" {
  tab = open_phone()
  tab.click("Clips follow the bookings")
  press(tab, true, 8.25, [(3.0, 0.0)])
  expect shown_clips(tab) == ["05:05–11:30", "18:35–21:30"] and shown_cost(tab) == "£76.27"
  expect selected_clips(tab) == ["05:05–11:30"] and tab.is_checked("Clips follow the bookings")
}

test "a click that slips draws no clip, and a drag can come back to five minutes" {
  tab = open_wide()
  for slip in [1.0, 3.0] { press(tab, false, 2.0, [(slip, 0.0)]) }
  expect shown_clips(tab) == ["07:40–11:30", "18:25–21:30"] and shown_cost(tab) == "£74.47"

  press(tab, false, 9.0 + 35.0 / 60.0, [(20.0, 0.0), (track_x(tab, 5.0 / 60.0), 0.0)])
  expect shown_clips(tab) == ["07:45–11:35", "18:25–21:30"] and shown_cost(tab) == "£74.23"
}

// Taps and clicks that slip a little on the clips' track.
import test_tabs { BrowserTab, open_tab }
import ../pages { open_hall, open_phone, selected_clips, shown_clips, shown_cost, simple_hall }
import ../pointers { Pointer, press_track, track_x }
import ../rules/hall { Hall }
import ../rules/helpers { heating_of, span }

with test_tabs

fn open_wide() -> BrowserTab {
  tab = open_tab("/")
  tab.resize(1366, 900)
  tab
}

test "a tap that slips selects a clip, and leaves it following the bookings" {
  tab = open_phone()
  tab.click("Clips follow the bookings")
  press_track(tab, :finger, 8.25, [(3.0, 0.0)])
  expect shown_clips(tab) == ["05:05–11:30", "18:35–21:30"] and shown_cost(tab) == "£76.27"
  expect selected_clips(tab) == ["05:05–11:30"] and tab.is_checked("Clips follow the bookings")
}

test "a click that slips draws no clip, and a drag can come back to five minutes" {
  tab = open_wide()
  for slip in [1.0, 3.0] { press_track(tab, :mouse, 2.0, [(slip, 0.0)]) }
  expect shown_clips(tab) == ["07:40–11:30", "18:25–21:30"] and shown_cost(tab) == "£74.47"

  press_track(tab, :mouse, 9.0 + 35.0 / 60.0, [(20.0, 0.0), (track_x(tab, 5.0 / 60.0), 0.0)])
  expect shown_clips(tab) == ["07:45–11:35", "18:25–21:30"] and shown_cost(tab) == "£74.23"
}

// On a phone a pixel is about four minutes, so any slip that's taken for a drag shows.
fn open_afternoon_clip() -> BrowserTab {
  tab = open_hall(Hall { ..simple_hall(), clips: heating_of([(:monday, span("12:00-18:00"))]) })
  tab.resize(390, 800)
  tab
}

// These are the hours of that clip's start, its middle and its end, and of the empty track.
const places = [12.0, 15.0, 18.0, 5.0]

test "a press that stays within its limit does just what a still one does, wherever it is" {
  set_time_limit(3m)
  (pointer, limit) = each((Pointer.mouse, 4.0), (Pointer.finger, 10.0))
  tab = open_afternoon_clip()
  ways = [(1.0, 0.0), (-1.0, 0.0), (0.0, 1.0), (0.8, -0.6), (-0.6, 0.8), (0.3, 0.0)]
  slips = ways.map(((across, down)) => (across * limit, down * limit))
  for hour in places {
    press_track(tab, pointer, hour, [])
    when_still = selected_clips(tab)

    // The last path wanders much further than the limit, without ever leaving it.
    for path in slips.map(slip => List.filled(1, slip)) + [slips] {
      // A click elsewhere first changes the selection.
      press_track(tab, :mouse, if hour == 5.0 { 15.0 } else { 5.0 }, [])
      press_track(tab, pointer, hour, path)
      expect shown_clips(tab) == ["12:00–18:00"] and tab.is_disabled("Undo")
      expect selected_clips(tab) == when_still
    }
  }
}

test "a press that goes past its limit is a drag from where it began, wherever it is" {
  set_time_limit(120s)
  (pointer, limit) = each((Pointer.mouse, 4.0), (Pointer.finger, 10.0))
  tab = open_afternoon_clip()
  dragged = ["12:05–18:00", "12:05–18:05", "12:00–18:05", "05:00–05:05, 12:00–18:00"]
  for at, hour in places {
    for way in [1.0, -1.0] {
      press_track(tab, pointer, hour, [(way * (limit + 1.0), 0.0), (track_x(tab, 5.0 / 60.0), 0.0)])
      expect shown_clips(tab).join(", ") == dragged[at]
      tab.click("Undo")
    }
  }
}

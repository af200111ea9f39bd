import test_tabs { css, open_tab, role, wait }
import ../pages { open_hall, selected_clips, shown_clips, shown_cost, simple_hall }
import ../pointers { drag, hold_and_move, hold_track, point_at_hour, track, track_x }

with test_tabs

test "a clip is trimmed by its ends, and moved by its middle" {
  tab = open_hall(simple_hall())
  drag(tab, 9.0, 7.5)
  expect shown_clips(tab) == ["07:30–11:00"]
  drag(tab, 11.0, 12.0)
  expect shown_clips(tab) == ["07:30–12:00"]
  drag(tab, 10.0, 23.0)
  expect shown_clips(tab) == ["19:30–24:00"]
  tab.reload()
  expect shown_clips(tab) == ["19:30–24:00"]
}

test "the temperatures follow a drag, which is undone as one step" {
  tab = open_hall(simple_hall())
  tab.type("Playhead", "485")
  hold_and_move(tab, 9.0, 8.5)
  point_at_hour(tab, 8.0)
  expect tab.texts(css(".reading.air")) == ["1.0° air"] and tab.is_disabled("Undo")
  expect tab.texts(css(".nudger output")) == ["08:00", "11:00"]
  tab.pointer_up()
  tab.click("Undo")
  expect shown_clips(tab) == ["09:00–11:00"] and tab.is_disabled("Undo")
  tab.press("ctrl+shift+z")
  expect shown_clips(tab) == ["08:00–11:00"]
}

test "dragging on the empty track draws a clip, and clips that meet are joined" {
  tab = open_hall(simple_hall())
  drag(tab, 16.0, 16.0)
  expect shown_clips(tab) == ["09:00–11:00"] and tab.is_disabled("Undo")
  drag(tab, 16.0, 14.0)
  expect shown_clips(tab) == ["09:00–11:00", "14:00–16:00"]
  drag(tab, 14.0, 10.0)
  expect shown_clips(tab) == ["09:00–16:00"]
    and tab.texts(css(".nudger output")) == ["09:00", "16:00"]
}

test "a drag that's interrupted changes nothing" {
  tab = open_hall(simple_hall())
  hold_and_move(tab, 9.0, 5.0)
  tab.press("escape")
  point_at_hour(tab, 4.0)
  tab.pointer_up()
  expect shown_clips(tab) == ["09:00–11:00"] and tab.is_disabled("Undo")

  drag(tab, 9.0, 8.0)
  hold_and_move(tab, 8.0, 5.0)
  tab.press("ctrl+z")
  tab.pointer_up()
  expect shown_clips(tab) == ["09:00–11:00"]
}

test "a finger that's taken over by the browser changes nothing" {
  tab = open_hall(simple_hall())
  hold_track(tab, :finger, 10.0, [(track_x(tab, 3.0), 0.0)])
  expect shown_clips(tab) == ["12:00–14:00"]
  tab.cancel_touch()
  expect shown_clips(tab) == ["09:00–11:00"]
}

test "the right button does nothing on the track, and leaves no clip held for the next drag" {
  tab = open_tab("/")
  tab.click("Clip 07:40–11:30")

  // A test can't hold the right button down, so it clicks and then moves on.
  for (from, to) in [(20.0, 21.0), (2.0, 4.0), (20.0, 21.0)] {
    point_at_hour(tab, from)
    tab.right_click(track())
    point_at_hour(tab, to)
  }

  expect shown_clips(tab) == ["07:40–11:30", "18:25–21:30"] and tab.is_disabled("Undo")
  expect selected_clips(tab) == ["07:40–11:30"]
  drag(tab, 14.0, 15.0)
  expect shown_clips(tab) == ["07:40–11:30", "14:00–15:00", "18:25–21:30"]
  expect shown_cost(tab) == "£74.47"
}

test "another tab's change is shown, and can't be undone from this one" {
  tab = open_hall(simple_hall())
  tab.press_in("Clip 09:00–11:00", "right")
  other = open_tab("/")
  other.press_in("Clip 09:05–11:05", "right")
  wait(1s)
  expect shown_clips(tab) == ["09:10–11:10"] and tab.is_disabled("Undo")
}

test "leaving the timeline in the middle of a drag leaves the saved clips in force" {
  tab = open_hall(simple_hall())
  hold_and_move(tab, 9.0, 5.0)
  expect shown_cost(tab) == "£10.80"
  tab.press_in(role(:tab, "Timeline"), "end")
  tab.pointer_up()
  expect tab.is_visible("Timer card") and shown_cost(tab) == "£3.60"
}

test "a press that began before the timeline was left is forgotten when it's shown again" {
  tab = open_hall(simple_hall())
  hold_and_move(tab, 9.0, 5.0)
  tab.press_in(role(:tab, "Timeline"), "end")
  tab.press("home")
  point_at_hour(tab, 4.0)
  tab.pointer_up()
  expect shown_clips(tab) == ["09:00–11:00"] and tab.is_focused(role(:tab, "Timeline"))
}

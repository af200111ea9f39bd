import test_tabs { css }
import ../pages { open_hall, shown_clips, simple_hall }

with test_tabs

test "clips can be added, nudged and deleted without dragging" {
  tab = open_hall(simple_hall())
  tab.type("Playhead", "1440")
  tab.click("Add a clip")
  tab.click("On earlier")
  tab.click("On earlier")
  tab.click("Off later")
  expect shown_clips(tab) == ["09:00–11:00", "22:50–24:00"]

  tab.press_in("Clip 09:00–11:00", "right")
  tab.press("right")
  expect shown_clips(tab) == ["09:10–11:10", "22:50–24:00"]
  tab.press("delete")
  tab.press("delete")
  expect shown_clips(tab) == ["22:50–24:00"] and not tab.is_visible("Delete clip")

  tab.click("Clip 22:50–24:00")
  tab.click("Delete clip")
  expect shown_clips(tab).is_empty()
}

test "clips follow the bookings until one is trimmed" {
  tab = open_hall(simple_hall())
  tab.click("Clips follow the bookings")
  expect shown_clips(tab) == ["08:05–11:00"] and tab.count(css(".booking.cold")) == 0

  // Only selecting a clip leaves it following.
  tab.click("Clip 08:05–11:00")
  expect tab.is_checked("Clips follow the bookings")
  tab.click("Off later")
  expect not tab.is_checked("Clips follow the bookings")
}

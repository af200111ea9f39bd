import json
import test_tabs { css, open_tab }
import ./pages {
  cut, cut_status, dial_captions, go_to, open_hall, open_saved, settings_and_cost, shown_clips,
  shown_cost, simple_hall,
}
import ./pointers { track }

with test_tabs

test "a first visit shows the example, with one booking to put right" {
  tab = open_tab("/")
  expect tab.is_visible("1 cold booking") and tab.count(css(".visitors.shivering")) == 1
  tab.click("Warm up Toddler group")
  expect tab.is_visible("Every booking is warm") and tab.count(css(".visitors.shivering")) == 0
}

test "README.md's example runs as it's shown" {
  tab = open_tab("/")
  expect shown_clips(tab) == ["07:40–11:30", "18:25–21:30"] and shown_cost(tab) == "£74.47"
  tab.click("Warm up Toddler group")
  expect shown_clips(tab)[0] == "05:45–11:30" and shown_cost(tab) == "£76.12"
  expect tab.is_visible("Every booking is warm")

  cut(tab)
  expect cut_status(tab) == "Saved £2.70 a week, from £76.12 to £73.42"
  expect tab.is_visible("Every booking is warm")

  go_to(tab, "Timer")
  expect tab.is_visible("8 of 8 switch times")
  expect dial_captions(tab) == [
    "Mon",
    "On 06:00, off 21:30",
    "Tue, Thu",
    "On 17:00, off 21:30",
    "Wed, Fri",
    "On 08:15, off 14:00",
    "Sat",
    "On 12:30, off 23:00",
    "Sun",
    "Nothing to set",
  ]
}

test "an empty hall starts at its rooms, needs no heat, and can be undone" {
  tab = open_tab("/")
  tab.click("Start your own")
  tab.click("Start an empty hall")
  expect tab.is_visible("Rooms and warm-ups") and tab.is_visible("No bookings yet")
  expect settings_and_cost(tab) == "Every day / Nothing to set / £0.00"
  go_to(tab, "Timer")
  expect dial_captions(tab) == ["Every day", "Nothing to set"]
  go_to(tab, "Timeline")
  expect tab.is_checked("Clips follow the bookings")
  tab.click("Undo")
  expect tab.count(css(".room-lane")) == 3
}

test "the example can be loaded again" {
  tab = open_hall(simple_hall())
  tab.click("Start over")
  tab.click("Cancel")
  expect tab.count(css(".room-lane")) == 1
  tab.click("Start over")
  tab.click("Load the example")
  expect tab.count(css(".room-lane")) == 3
}

test "a damaged save is reported" {
  tab = open_saved(`{"rooms": []}`)
  expect tab.has_text(css(".alert"), "couldn't be read") and tab.count(css(".room-lane")) == 3
}

// The proofs take these for granted of any hall, so one that breaks them mustn't get in.
test "a save that breaks one of the hall's rules is reported" {
  (sound, broken) = each(
    (`"capacity":8`, `"capacity":1`),
    (`"end":660}]`, `"end":662}]`),
    (`"end":660}]`, `"end":540}]`),
    (`"end":660}]`, `"end":660},{"start":600,"end":720}]`),
    (`"end":660}]`, `"end":660},{"start":60,"end":120}]`),
  )
  saved_text = json.encode(simple_hall())
  expect saved_text.contains(sound)
  tab = open_saved(saved_text.replace(sound, broken))
  expect tab.has_text(css(".alert"), "couldn't be read") and tab.count(css(".room-lane")) == 3
}

test "a change that can't be saved is reported" {
  tab = open_hall(simple_hall())
  tab.set_storage_full(true)
  tab.click("Warm up Toddlers")
  expect tab.is_visible("Your changes couldn't be saved on this device.")
  expect tab.is_visible("Every booking is warm")
}

test "every screen fits a phone" {
  tab = open_tab("/")
  tab.resize(360, 740)
  for screen in ["Bookings", "Rooms", "Timer", "Timeline"] {
    go_to(tab, screen)
    expect not tab.overflows_horizontally(css("html"))
  }

  // Selecting a clip mustn't move the track from under a finger.
  before = tab.bounding_box(track()).y
  tab.press_in("Clip 07:40–11:30", "enter")
  expect tab.is_visible("Delete clip") and tab.bounding_box(track()).y == before
  expect not tab.overflows_horizontally(css(".tools"))
}

test "no series of steps breaks the page" {
  set_time_limit(3m)
  tab = open_tab("/")
  go_to(tab, each("Timeline", "Bookings", "Rooms", "Timer"))
  tab.run_random_steps(40)
}

import json
import test_tabs { BrowserTab, css }
import ../pages { booking_names, go_to, open_hall, save_elsewhere, simple_hall, stored_text }
import ../rules/hall { Booking }
import ../rules/helpers { span }

with test_tabs

// Another tab puts the choir before the toddlers, and this one doesn't hear, as if it were asleep.
fn miss_a_change(tab: BrowserTab) -> Text {
  var newer = simple_hall()
  choir = Booking { name: "Choir", day: :friday, span: span("19:00-20:00"), wanted: 9.0 }
  newer.rooms[0].bookings.insert(0, choir)
  save_elsewhere(tab, newer, is_heard: false)
  json.encode(newer)
}

test "a tab that has missed a new booking doesn't wipe it out" {
  tab = open_hall(simple_hall())
  _ = miss_a_change(tab)
  tab.type("Day temperature", "5")
  tab.reload()
  go_to(tab, "Bookings")
  expect booking_names(tab) == ["Toddlers", "Choir"]
}

test "no control saves over a change that its tab has missed" {
  set_time_limit(120s)
  (screen, presses) = each(
    ("Timeline", "Undo"),
    ("Timeline", "Redo"),
    ("Timeline", "Add a clip"),
    ("Timeline", "Copy day > Tick all six > Copy"),
    ("Timeline", "Clips follow the bookings"),
    ("Timeline", "Warm up Toddlers"),
    ("Timeline", "Start over > Start an empty hall"),
    ("Bookings", "Delete Toddlers, Mon 10:00–11:00"),
    ("Bookings", "Edit Toddlers, Mon 10:00–11:00 > Tue > Save"),
    ("Timer", "2 switch times, £3.60"),
  )

  // This leaves a step to undo and one to redo, and the playhead where there's room for a clip.
  tab = open_hall(simple_hall())
  tab.type("Playhead", "0")
  for key in ["right", "left", "left"] { tab.press_in(css(".clip button"), key) }
  tab.click("Undo")

  go_to(tab, screen)
  newer = miss_a_change(tab)
  for control in presses.split_text(" > ") { tab.click(control) }
  expect stored_text(tab) == newer
  expect tab.has_text(css("main > .alert"), "so your last change wasn't made")
  expect tab.is_visible("2 cold bookings") and tab.is_disabled("Undo")
}

test "a change that a missed one stopped can be made again" {
  tab = open_hall(simple_hall())
  _ = miss_a_change(tab)
  tab.type("Day temperature", "5")
  expect tab.value("Day temperature") == "0"
  tab.type("Day temperature", "5")
  expect tab.is_visible("0° at night, 5° by day") and tab.count(css(".alert")) == 0
}

test "a form that a missed change stopped keeps what's in it, and can be saved again" {
  tab = open_hall(simple_hall())
  go_to(tab, "Bookings")
  tab.click("Add a booking")
  tab.type("Name", "Dance")
  tab.click("Sat")
  _ = miss_a_change(tab)
  tab.click("Save")
  expect tab.has_text(css("dialog .alert"), "so your last change wasn't made")
  tab.click("Save")
  expect booking_names(tab) == ["Toddlers", "Choir", "Dance"]
}

test "changes build on each other while storage is full, and are all saved once it has room" {
  tab = open_hall(simple_hall())
  tab.set_storage_full(true)
  tab.type("Day temperature", "5")
  tab.type("Night temperature", "2")
  tab.set_storage_full(false)
  tab.click("Clips follow the bookings")
  tab.reload()
  expect tab.is_visible("2° at night, 5° by day") and tab.is_checked("Clips follow the bookings")
}

// An arrow key that's held for ten seconds makes this many changes.
const key_repeats = 300

test "starting over can still be undone after a key has been held" {
  set_time_limit(120s)
  tab = open_hall(simple_hall())
  tab.click("Start over")
  tab.click("Start an empty hall")
  go_to(tab, "Timeline")
  tab.click("Add a clip")
  for press in 0..key_repeats {
    tab.press_in(css(".clip button"), if press % 2 == 0 { "right" } else { "left" })
  }

  while tab.is_enabled("Undo") { tab.click("Undo") }
  expect stored_text(tab) == json.encode(simple_hall())
}

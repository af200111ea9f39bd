import test_tabs { BrowserTab, css, open_tab }
import ../pages { go_to, open_rooms, shown_cost }

with test_tabs

fn add_warm_up(tab: BrowserTab, from: Str, to: Str, minutes: Str, outside: Str) {
  tab.click("Add a warm-up to Main hall")
  tab.type("Room at the start (°C)", from)
  tab.type("Room at the end (°C)", to)
  tab.type("Minutes of heating", minutes)
  tab.type("Outside (°C)", outside)
  tab.click("Save")
}

fn trust_line(tab: BrowserTab) -> Text { tab.texts(css(".trust")).join("") }

test "a warm-up teaches the forecast how fast the room is" {
  tab = open_rooms()
  expect trust_line(tab) == "With no warm-up to go by, this room's forecast is only a guess."

  // That's just Monday's weather, and the hour from the start of its clip to the toddlers' arrival.
  add_warm_up(tab, "0", "15", "60", "0")
  expect tab.texts(css(".room li")) == ["0° to 15° in 1 h, with 0° outside"]
  expect trust_line(tab).starts_with("Add a much shorter or longer warm-up")
  expect tab.is_visible("Every booking is warm")

  // The chart runs from 0° up to 20°, and for an hour.
  expect tab.attribute(css(".room circle[r='4']"), "cy") == "40"
  curve = tab.attribute(css(".room polyline.air"), "points") else ""
  expect curve.starts_with("30,130 ") and curve.ends_with(" 330,40")

  go_to(tab, "Timeline")
  tab.type("Playhead", "600")
  expect tab.texts(css(".reading.air")) == ["15.0° air"]
}

test "the page says how well the warm-ups agree" {
  tab = open_rooms()
  add_warm_up(tab, "8", "13.5", "30", "3")
  add_warm_up(tab, "6.5", "18.5", "180", "1")
  expect trust_line(tab) == "The forecast matches these to within 0.1°."
  add_warm_up(tab, "8", "9", "120", "-2")
  expect trust_line(tab).ends_with("Check for a wrong reading.")

  tab.click("Delete 8° to 9° in 2 h")
  expect trust_line(tab) == "The forecast matches these to within 0.1°."
  add_warm_up(tab, "8", "20", "180", "3")
  expect trust_line(tab).starts_with("A warm-up ends at or above the thermostat.")
}

test "a warm-up that's unfinished or that cools is refused" {
  tab = open_rooms()
  add_warm_up(tab, "8", "15", "", "3")
  expect tab.is_visible("Fill in all four numbers.")
  tab.click("Cancel")
  add_warm_up(tab, "15", "15", "60", "3")
  expect tab.is_visible("The room has to end warmer than it started.")
  tab.click("Cancel")
  expect tab.is_disabled("Undo")
}

test "rooms can be added up to the fourth, and each adds to the cost" {
  tab = open_rooms()
  for name in ["Stage", "Loft", "Porch"] {
    tab.click("Add a room")
    tab.type("Name", name)
    tab.type("Radiators (kW)", "5")
    tab.click("Save")
  }

  // That's 33 kW for two hours.
  expect shown_cost(tab) == "£6.60" and not tab.is_visible("Add a room")
}

test "editing a room keeps its bookings, and the only room can't be removed" {
  tab = open_rooms()
  tab.click("Edit Main hall")
  expect tab.count(css("dialog .danger")) == 0
  tab.type("Thermostat (°C)", "8")
  tab.type("Walls", "Timber")
  tab.click("Save")
  expect tab.is_visible("18.0 kW of radiators · thermostat at 8° · timber walls")
  expect tab.is_visible("The room's thermostat stops at 8°.")
}

test "removing a room takes its bookings, and leaves the others in their own rooms" {
  tab = open_tab("/")
  go_to(tab, "Rooms")
  tab.click("Edit Main hall")
  tab.click("Remove this room and its 7 bookings")
  go_to(tab, "Bookings")
  expect tab.texts(css("tbody td:nth-child(3)"))
    == ["Committee room", "Committee room", "Kitchen", "Committee room"]
}

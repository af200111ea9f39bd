import test_tabs { BrowserTab, css, open_tab, role, wait }
import ../pages { go_to, open_hall, shown_settings, simple_hall }
import ../rules/example
import ../rules/hall { Hall }

with test_tabs

fn open_bookings(hall: Hall) -> BrowserTab {
  tab = open_hall(hall)
  go_to(tab, "Bookings")
  tab
}

fn cells(tab: BrowserTab) -> List<Text> {
  tab.texts(css("tbody td")).filter(text => not text.is_empty())
}

const toddlers: List<Text> = ["Toddlers", "Mon 10:00–11:00", "Main hall", "9°", "7.2°", "Cold"]

test "a booking is added to each day that's ticked, and is cold until it's given heat" {
  tab = open_bookings(simple_hall())
  tab.click("Add a booking")
  tab.type("Name", " Dance ")
  tab.click("Sun")
  tab.click("Fri")
  tab.type("From", "20:00")
  tab.type("Until", "00:00")
  tab.type("Wants (°C)", "8.5")
  tab.click("Save")
  expect cells(tab)
    == toddlers
      + ["Dance", "Fri 20:00–24:00", "Main hall", "8.5°", "0.0°", "Cold"]
      + ["Dance", "Sun 20:00–24:00", "Main hall", "8.5°", "0.0°", "Cold"]
  expect tab.is_visible("3 cold bookings")
}

test "clips that follow the bookings move with one that's edited" {
  tab = open_bookings(Hall { ..simple_hall(), clips: none })
  tab.click("Edit Toddlers, Mon 10:00–11:00")
  tab.click("Mon")
  tab.click("Thu")
  tab.type("Until", "12:00")
  tab.click("Save")
  expect cells(tab) == ["Toddlers", "Thu 10:00–12:00", "Main hall", "9°", "9.6°", "Warm"]
  expect shown_settings(tab) == "Mon–Wed, Fri–Sun / Nothing to set / Thu / On 08:00, off 12:00"
}

test "a booking can move to another room" {
  tab = open_tab("/")
  go_to(tab, "Bookings")
  tab.click("Edit Toddler group, Mon 09:30–11:30")
  tab.type("Room", "Kitchen")
  tab.click("Save")
  expect cells(tab)[..3] == ["Toddler group", "Mon 09:30–11:30", "Kitchen"]
    and cells(tab).size == 11 * 6
}

test "a form that's half filled says what's wrong, and saves nothing" {
  tab = open_bookings(simple_hall())
  tab.click("Add a booking")
  tab.click("Save")
  expect tab.is_visible("Give the booking a name.")
  tab.type("Name", "Dance")
  tab.click("Save")
  expect tab.is_visible("Tick at least one day.")
  tab.click("Sat")
  tab.type("Until", "01:00")
  tab.click("Save")
  expect tab.has_text(css(".alert"), "The end has to be after the start.")
  tab.type("Until", "22:00")
  tab.type("Wants (°C)", "")
  tab.click("Save")
  expect tab.is_visible("Give the temperature that it wants, from 5 to 30.")
  tab.type("Wants (°C)", "68")
  tab.click("Save")
  expect tab.is_visible(role(:dialog))
  tab.click("Cancel")
  expect cells(tab) == toddlers and tab.is_disabled("Undo")
}

test "a deleted booking can be brought back" {
  tab = open_bookings(simple_hall())
  tab.click("Delete Toddlers, Mon 10:00–11:00")
  expect tab.is_visible("Nobody has booked yet. Add a booking to begin.")
    and tab.is_visible("No bookings yet")
  tab.click("Undo")
  expect cells(tab) == toddlers
}

test "a double click deletes just one booking" {
  tab = open_tab("/")
  go_to(tab, "Bookings")
  tab.double_click("Delete Toddler group, Mon 09:30–11:30")
  expect cells(tab).size == 10 * 6
}

test "a form closes if another tab deletes its booking" {
  tab = open_bookings(simple_hall())
  tab.click("Edit Toddlers, Mon 10:00–11:00")
  expect tab.is_visible(role(:dialog))
  other = open_tab("/")
  go_to(other, "Bookings")
  other.click("Delete Toddlers, Mon 10:00–11:00")
  wait(1s)
  expect not tab.is_visible(role(:dialog))
}

test "the undo key can't move a booking from under its open form" {
  tab = open_tab("/")
  go_to(tab, "Bookings")
  tab.click("Delete Toddler group, Mon 09:30–11:30")
  tab.click("Edit Badminton, Mon 19:00–21:00")
  tab.press_in("Save", "ctrl+z")
  tab.click("Save")
  expect cells(tab).count(cell => cell == "Badminton") == 1 and cells(tab).size == 10 * 6

  // Once the form has gone, the same key undoes the edit and then the deletion.
  for _ in 0..2 { tab.press_in("Add a booking", "ctrl+z") }
  expect cells(tab).size == 11 * 6
}

test "the focus goes back to the booking that was edited" {
  tab = open_tab("/")
  go_to(tab, "Bookings")
  tab.press_in("Edit Toddler group, Mon 09:30–11:30", "enter")
  tab.type("Wants (°C)", "17")
  tab.press("enter")
  expect tab.is_focused("Edit Toddler group, Mon 09:30–11:30")
}

test "any booking keeps the focus when it's saved, in any room" {
  set_time_limit(120s)
  tab = open_tab("/")
  go_to(tab, "Bookings")
  room = each("Main hall", "Committee room", "Kitchen")
  for booking in example.village_hall.rooms.flat_map(it => copy it.bookings) {
    button = "Edit {booking.name}, {booking.day.short} {booking.span.label()}"
    tab.press_in(button, "enter")
    tab.type("Room", room)
    tab.press_in("Save", "enter")
    expect tab.is_focused(button)
  }
}

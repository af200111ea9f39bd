import test_tabs { BrowserTab, css, open_tab, role, wait }
import ../pages { go_to }

with test_tabs

// Each of the example's forms, with one of its fields.
table Form    | screen: Str | opener: Str                         | field: Str {
  new_booking | "Bookings"  | "Add a booking"                     | "Wants (°C)"
  booking     | "Bookings"  | "Edit Post office, Wed 10:00–12:00" | "Wants (°C)"
  new_room    | "Rooms"     | "Add a room"                        | "Thermostat (°C)"
  room        | "Rooms"     | "Edit Committee room"               | "Thermostat (°C)"
  warm_up     | "Rooms"     | "Add a warm-up to Committee room"   | "Outside (°C)"
}

fn half_fill(form: Form) -> BrowserTab {
  tab = open_tab("/")
  go_to(tab, form.screen)
  tab.click(form.opener)
  tab.type(form.field, "12")
  tab
}

fn click_beside_dialog(tab: BrowserTab) {
  tab.point_at(role(:dialog), -50.0, 5.0)
  tab.pointer_down()
  tab.pointer_up()
}

test "a form keeps what's typed in it until it's saved or canceled" {
  set_time_limit(120s)
  form = Form.all[each(0..Form.all.size)]
  tab = half_fill(form)
  other = open_tab("/")
  other.type("Day temperature", "9")
  other.click("Add a clip")
  go_to(other, "Bookings")
  other.click("Delete Yoga, Tue 18:30–20:00")
  go_to(other, "Rooms")
  other.click("Delete 8.5° to 15° in 30 min")
  wait(1s)
  click_beside_dialog(tab)
  expect tab.is_visible(role(:dialog)) and tab.value(form.field) == "12"

  tab.press("escape")
  expect not tab.is_visible(role(:dialog))
}

test "a form closes if another tab moves the rooms under it" {
  tab = half_fill(Form.all[each(0..Form.all.size)])
  other = open_tab("/")
  go_to(other, "Rooms")
  other.click("Edit Main hall")
  other.click("Remove this room and its 7 bookings")
  wait(1s)
  expect not tab.is_visible(role(:dialog))
}

test "saving a room keeps the bookings that another tab has changed meanwhile" {
  tab = half_fill(:room)
  other = open_tab("/")
  go_to(other, "Bookings")
  other.click("Delete Post office, Wed 10:00–12:00")
  wait(1s)
  tab.click("Save")
  wait(1s)
  expect other.count(css("tbody tr")) == 10
  expect other.is_visible("The room's thermostat stops at 12°.")
}

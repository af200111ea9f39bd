// Lists of bookings that are too long for all their rows to be drawn.
import json
import test_tabs { BrowserTab, css }
import ../pages { go_to, open_hall, stored_text }
import ../rules/hall { Booking, Hall, Room }
import ../rules/helpers { hall_with }
import ../rules/week { Day, Span }

with test_tabs

// Class 1 to Class 12, an hour each from 08:00 on every day, with each entered so many times.
fn classes(times: Int) -> List<Booking> {
  List.filled_by(84 * times, at => {
    hour = at % 84 / 7
    span = Span { start: 60 * (8 + hour), end: 60 * (9 + hour) }
    Booking { name: "Class {hour + 1}", day: Day.all[at % 7], span, wanted: 18.0 }
  })
}

fn saved_bookings(tab: BrowserTab) -> List<Booking> {
  text = stored_text(tab) else panic("no hall is saved")
  hall = json.decode<Hall>(text) catch _ { panic("the saved hall can't be read") }
  hall.rooms.flat_map(room => copy room.bookings)
}

// Moves the booking whose Edit button has the focus.
fn move_by_keys(tab: BrowserTab, from: Day, to: Day) {
  tab.press("enter")
  for day in [from, to] { tab.press_in(day.short, "space") }
  tab.press_in("Save", "enter")
}

fn expect_focus_in_view(tab: BrowserTab, name: Str, window_height: Int) {
  expect tab.name_of(css(":focus")) == name
  box = tab.bounding_box(css(":focus"))
  expect 0.0 <= box.y and box.y + box.height <= F64(window_height) + 1.0
}

test "a booking that's moved to the far end of a long list keeps the focus" {
  times = each(1, 2)
  tab = open_hall(hall_with(classes(times)))
  tab.resize(1366, 900)
  go_to(tab, "Bookings")
  tab.focus(css("tr[aria-rowindex='2'] [aria-label^=Edit]"))
  move_by_keys(tab, :monday, :sunday)
  expect_focus_in_view(tab, "Edit Class 1, Sun 08:00–09:00", 900)

  for key in ["tab", "enter"] { tab.press(key) }
  left = saved_bookings(tab).filter(booking => booking.name == "Class 1")
  expect Day.all.map(day => left.count(booking => booking.day == day))
    == [times - 1, times, times, times, times, times, times]
}

test "a saved booking has the focus and is in view, in any window and order, however far it goes" {
  set_time_limit(3m)
  ((width, height), is_reversed) =
    each(((1366, 900), true), ((1366, 400), false), ((390, 800), false))
  solo = Booking { name: "Solo", day: :monday, span: Span { start: 0, end: 60 }, wanted: 18.0 }
  var hall = hall_with([solo] + classes(2))
  hall.rooms.push(Room { ..hall.rooms[0], name: "Stage", bookings: classes(2) })
  tab = open_hall(hall)
  tab.resize(width, height)
  go_to(tab, "Bookings")
  if is_reversed {
    tab.click(css("th button", text: "When"))
    tab.scroll_by(css("html"), 0.0, 100_000.0)
  }

  tab.focus("Edit Solo, Mon 00:00–01:00")
  var day = Day.monday
  for next in [Day.sunday, :tuesday, :wednesday, :monday, :friday] {
    move_by_keys(tab, day, next)
    expect_focus_in_view(tab, "Edit Solo, {next.short} 00:00–01:00", height)
    day = next
  }

  // Deleting it there leaves the focus as far down the list.
  for key in ["tab", "enter", "enter", "tab"] { tab.press(key) }
  neighbor = if is_reversed { "Class 12, Thu 19:00–20:00" } else { "Class 1, Fri 08:00–09:00" }
  expect_focus_in_view(tab, "Edit {neighbor}", height)
  expect saved_bookings(tab) == classes(4)
}

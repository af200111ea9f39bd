// Lists of bookings that are too long for all their rows to be drawn.
import json
import test_tabs { BrowserTab, css }
import ../pages { go_to, open_hall }
import ../rules/hall { Booking, Hall }
import ../rules/helpers { hall_with }
import ../rules/week { Day, Span }

with test_tabs

// Class 1 to Class 12, an hour each from 08:00 on every day, with each entered so many times.
fn classes(times: Int) -> List<Booking> {
  List.filled_by(84 * times, at => {
    hour = at % 84 / 7
    span = Span { start: 60 * (8 + hour), end: 60 * (9 + hour) }
    Booking { name: "Class {hour + 1}", day: Day.all[at % 7], span, wanted: 18.0 }
  })
}

fn saved_bookings(tab: BrowserTab) -> List<Booking> {
  text = tab.stored(:local, "village-hall") else panic("no hall is saved")
  hall = json.decode<Hall>(text) catch _ { panic("the saved hall can't be read") }
  hall.rooms.flat_map(room => copy room.bookings)
}

// Moves the booking whose Edit button has the focus.
fn move_by_keys(tab: BrowserTab, from: Day, to: Day) {
  tab.press("enter")
  for day in [from, to] { tab.press_in(day.short, "space") }
  tab.press_in("Save", "enter")
}

fn expect_focus_in_view(tab: BrowserTab, name: Str, window_height: Int) {
  expect tab.name_of(css(":focus")) == name
  box = tab.bounding_box(css(":focus"))
  expect 0.0 <= box.y and box.y + box.height <= F64(window_height) + 1.0
}

test "a booking that's moved to the far end of a long list keeps the focus" {
  times = each(1, 2)
  tab = open_hall(hall_with(classes(times)))
  tab.resize(1366, 900)
  go_to(tab, "Bookings")
  tab.focus(css("tr[aria-rowindex='2'] [aria-label^=Edit]"))
  move_by_keys(tab, :monday, :sunday)
  expect_focus_in_view(tab, "Edit Class 1, Sun 08:00–09:00", 900)

  for key in ["tab", "enter"] { tab.press(key) }
  left = saved_bookings(tab).filter(booking => booking.name == "Class 1")
  expect Day.all.map(day => left.count(booking => booking.day == day))
    == [times - 1, times, times, times, times, times, times]
}

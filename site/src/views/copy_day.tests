import test_tabs { BrowserTab, css, open_tab, role, wait }
import ../pages {
  clips_on, copy_status, copy_to, open_hall, save_elsewhere, show_day, shown_cost, shown_settings,
  tab_to, tick_days,
}
import ../rules/hall { Booking, Hall }
import ../rules/helpers { party_hall, read_clips, span }

with test_tabs

// One room with a pre-school on three mornings, whose clips follow the bookings.
fn preschool() -> Hall {
  var hall = party_hall()
  hall.rooms[0].bookings = [Day.monday, :tuesday, :thursday].map(day => {
    Booking { name: "Pre-school", day, span: span("09:00-12:00"), wanted: 16.0 }
  })

  hall
}

fn open_with(clips: [(Day, Str)], locked: [(Day, Str)] = []) -> BrowserTab {
  open_hall(Hall { ..preschool(), clips: read_clips(clips), locked: read_clips(locked) })
}

// Each cold booking's day and its temperature at the start, as in "Mon 15.6".
fn cold(tab: BrowserTab) -> List<Text> {
  tab.texts(css(".cold-list li")).map(entry => {
    day = (entry.cut_text("Pre-school").1 else "").trim().first_bytes(3)
    "{day} {(entry.cut_text("starts at ").1 else "").cut_text("°").0}"
  })
}

test "a copy heats the ticked days, a second changes nothing, and one undo takes it back" {
  tab = open_with([(:monday, "05:00-12:00")])
  expect shown_cost(tab) == "£11.53" and cold(tab).size == 3
  copy_to(tab, "Mon", ["Tue", "Thu"])
  expect shown_settings(tab)
    == "Mon, Tue, Thu / On 05:00, off 12:00 / Wed, Fri–Sun / Nothing to set"
  expect shown_cost(tab) == "£34.50" and cold(tab) == ["Mon 15.6"]
  expect copy_status(tab) == "Copied Monday to Tue, Thu."
  expect tab.texts(css(".moment strong")) == ["Monday 09:30"]

  copy_to(tab, "Mon", ["Tue", "Thu"])
  expect copy_status(tab) == "Copying Monday to Tue, Thu changes nothing."
    and shown_cost(tab) == "£34.50"
  tab.click("Undo")
  expect shown_cost(tab) == "£11.53" and copy_status(tab) == "" and tab.is_disabled("Undo")
  expect Day.all.flat_map(day => clips_on(tab, day.short)) == ["05:00–12:00"]
}

test "a copy replaces the ticked days' clips, and no other day's" {
  tab = open_with([
    (:monday, "05:00-12:00"),
    (:tuesday, "06:00-10:00"),
    (:tuesday, "18:00-21:00"),
    (:wednesday, "18:00-21:00"),
  ])
  expect shown_cost(tab) == "£28.00"
  copy_to(tab, "Mon", ["Tue", "Thu"])
  for day in ["Mon", "Tue", "Thu"] { expect clips_on(tab, day) == ["05:00–12:00"] }
  expect clips_on(tab, "Wed") == ["18:00–21:00"] and shown_cost(tab) == "£39.27"
}

test "a copy stops the clips following the bookings, until it's undone" {
  tab = open_hall(preschool())
  expect ["Mon", "Tue", "Thu"].flat_map(day => clips_on(tab, day))
    == ["03:55–12:00", "06:35–12:00", "04:55–12:00"]
  expect shown_cost(tab) == "£34.59"
  copy_to(tab, "Tue", ["Mon"])
  expect clips_on(tab, "Mon") == ["06:35–12:00"] and clips_on(tab, "Thu") == ["04:55–12:00"]
  expect not tab.is_checked("Clips follow the bookings")
  expect shown_cost(tab) == "£30.06" and cold(tab) == ["Mon 14.1", "Tue 15.9"]
  tab.click("Undo")
  expect tab.is_checked("Clips follow the bookings")
}

test "the keyboard copies a locked clip to all six other days, and the copies are locked" {
  tab = open_with([], locked: [(:sunday, "03:00-04:00")])
  expect shown_cost(tab) == "£1.65"
  tab.press_in(css("[role=tab]", text: "Mon"), "end")
  for button in ["Copy day", "Tick all six", "Copy"] {
    tab_to(tab, button)
    tab.press("enter")
  }

  expect copy_status(tab) == "Copied Sunday to Mon, Tue, Wed, Thu, Fri, Sat."
  expect tab.is_focused("Copy day")
  tab.reload()
  for day in Day.all { expect clips_on(tab, day.short) == ["03:00–04:00, locked"] }
  expect shown_settings(tab) == "Every day / On 03:00, off 04:00" and shown_cost(tab) == "£11.53"
}

test "copying a day with no clips clears another" {
  tab = open_with([Day.monday, :tuesday, :thursday].map(day => (day, "05:00-12:00"[..])))
  tick_days(tab, "Wed", ["Thu"])
  expect tab.has_text(role(:dialog), "Wednesday has no clips, so this clears")
  tab.click("Copy")
  expect clips_on(tab, "Thu").is_empty()
    and shown_cost(tab) == "£22.97"
    and cold(tab).has("Thu 4.4")
}

test "heat that carries on past midnight isn't copied" {
  tab = open_with([(:friday, "22:00-00:00"), (:saturday, "00:00-02:00")])
  expect shown_cost(tab) == "£6.59"
  copy_to(tab, "Fri", ["Sun"])
  expect clips_on(tab, "Sun") == ["22:00–24:00"] and clips_on(tab, "Mon").is_empty()
  expect shown_cost(tab) == "£9.88"
}

test "a copy needs a day, and canceling it changes nothing" {
  tab = open_hall(preschool())
  tab.click("Copy day")
  expect tab.texts(css("dialog label")) == ["Tue", "Wed", "Thu", "Fri", "Sat", "Sun"]
  expect tab.is_disabled("Copy")
  tab.press_in(role(:checkbox, "Fri"), "enter")
  tab.press_in(role(:checkbox, "Fri"), "space")
  expect tab.is_enabled("Copy")
  if each(true, false) { tab.press("escape") } else { tab.click("Cancel") }
  expect not tab.is_visible(role(:dialog)) and copy_status(tab) == ""
  expect tab.is_checked("Clips follow the bookings") and tab.is_disabled("Undo")
  tab.click("Copy day")
  expect Day.all[1..].all(day => not tab.is_checked(role(:checkbox, day.short)))
}

test "the button, the question and what was copied stay out of print" {
  tab = open_with([(:monday, "05:00-12:00")])
  copy_to(tab, "Mon", ["Tue"])
  tick_days(tab, "Mon", ["Thu"])
  shown = [css("button", text: "Copy day"), css(".copied p"), css("dialog")]
  expect shown.all(target => tab.is_visible(target))
  tab.set_printing(true)
  expect not shown.any(target => tab.is_visible(target)) and tab.is_visible("Set the timer to")

  tab.set_printing(false)
  tab.click("Copy")
  expect copy_status(tab) == "Copied Monday to Thu." and tab.is_focused("Copy day")
}

test "a copy can be made by touch on a phone, and nothing overlaps" {
  tab = open_with([(:wednesday, "05:00-12:00")])
  width = each(360, 461)
  tab.resize(width, 740)
  show_day(tab, "Wed")
  expect not tab.bounding_box("Copy day").overlaps(tab.bounding_box(css(".follow")))
  tab.tap("Copy day")
  wait(1s)
  box = tab.bounding_box(role(:dialog))
  expect box.x >= 0.0 and box.x + box.width <= F64(width)
  expect not tab.overflows_horizontally(role(:dialog))
  for button in ["Tick all six", "Copy"] { tab.tap(button) }
  expect copy_status(tab) == "Copied Wednesday to Mon, Tue, Thu, Fri, Sat, Sun."
  expect not tab.overflows_horizontally(css("html"))
}

test "a ticked day keeps its locked clips, and the page says so" {
  tab = open_with([(:monday, "05:00-12:00"), (:tuesday, "18:00-21:00")], locked: [
    (:monday, "02:00-03:00"), (:tuesday, "06:00-07:00"), (:thursday, "03:00-04:00"),
  ])
  copy_to(tab, "Mon", ["Tue", "Wed", "Thu"])
  expect copy_status(tab)
    == "Copied Monday to Tue, Wed, Thu. The locked clips on Tue, Thu were kept."
  expect clips_on(tab, "Tue")
    == ["02:00–03:00, locked", "05:00–06:00", "06:00–07:00, locked", "07:00–12:00"]
  expect clips_on(tab, "Thu") == ["02:00–04:00, locked", "05:00–12:00"]

  // One undo takes back the copied locks too.
  tab.click("Undo")
  expect clips_on(tab, "Tue") == ["06:00–07:00, locked", "18:00–21:00"]
}

test "a day with only a locked clip isn't cleared, and the clips still follow the bookings" {
  tab = open_hall(Hall { ..preschool(), locked: read_clips([(:sunday, "03:00-04:00")]) })
  copy_to(tab, "Fri", ["Sat", "Sun"])
  expect copy_status(tab)
    == "Copying Friday to Sat, Sun changes nothing. The locked clips on Sun were kept."
  expect clips_on(tab, "Sun") == ["03:00–04:00, locked"]
  expect tab.is_checked("Clips follow the bookings") and tab.is_disabled("Undo")
}

test "a copied lock can be unlocked, and leaves its heat" {
  tab = open_with([], locked: [(:sunday, "03:00-04:00")])
  copy_to(tab, "Sun", ["Mon"])
  show_day(tab, "Mon")
  tab.press_in("Clip 03:00–04:00, locked", "enter")
  tab.click("Unlock clip")
  expect clips_on(tab, "Mon") == ["03:00–04:00"] and clips_on(tab, "Sun") == ["03:00–04:00, locked"]
}

test "asking pauses the playhead, so midnight doesn't change the day that's copied" {
  tab = open_with([(:monday, "05:00-12:00")])
  tab.type("Playhead", "1380")
  tab.click("Play")
  tick_days(tab, "Mon", ["Thu"])
  wait(2s)
  tab.click("Copy")
  expect copy_status(tab) == "Copied Monday to Thu." and tab.is_visible("Play")
  expect tab.has_text(css(".moment strong"), "Monday 23:")
}

test "what was copied shows until the next change, and doesn't come back" {
  tab = open_with([(:monday, "05:00-12:00")])
  copy_to(tab, "Mon", ["Tue"])
  tick_days(tab, "Wed", ["Tue"])
  tab.click("Cancel")
  for screen in ["Timer", "Timeline"] { tab.click(role(:tab, screen)) }
  expect copy_status(tab) == "Copied Monday to Tue."
  tab.type("Day temperature", "8")
  expect copy_status(tab) == ""
  tab.click("Undo")
  expect copy_status(tab) == ""
}

test "a copy goes by the clips and locks that another tab has changed while it was asking" {
  tab = open_with([(:monday, "05:00-12:00"), (:tuesday, "18:00-21:00")])
  tick_days(tab, "Mon", ["Tue"])
  other = open_tab("/")
  other.press_in("Clip 05:00–12:00", "right")
  show_day(other, "Tue")
  other.press_in("Clip 18:00–21:00", "enter")
  other.click("Lock clip")
  wait(1s)
  tab.click("Copy")
  wait(1s)
  expect clips_on(other, "Tue") == ["05:05–12:05", "18:00–21:00, locked"]
}

test "a copy that a missed change stopped keeps its ticks, and can be made again" {
  tab = open_with([(:monday, "05:00-12:00")])
  tick_days(tab, "Mon", ["Tue"])
  newer = Hall { ..preschool(), clips: read_clips([(:monday, "06:00-12:00")]) }
  save_elsewhere(tab, newer, is_heard: false)
  tab.click("Copy")
  expect tab.has_text(css("dialog .alert"), "so your last change wasn't made")
    and copy_status(tab) == ""
  tab.click("Copy")
  expect clips_on(tab, "Tue") == ["06:00–12:00"]
}

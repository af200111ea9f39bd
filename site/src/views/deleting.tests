// What the keys do once a booking or a warm-up has gone from under the focus.
import test_tabs { BrowserTab, css, open_tab, wait }
import ../pages { booking_names, go_to, hall_with_stage, open_hall, save_elsewhere }
import ../rules/hall { Booking, Hall, Room }
import ../rules/helpers { span }
import ../rules/warm_ups { WarmUp }

with test_tabs

fn hold(tab: BrowserTab, key: Str) {
  tab.key_down(key)
  for _ in 0..3 { tab.key_repeat(key) }
  tab.key_up(key)
}

test "after a booking is deleted, Space and Enter delete no other, even if they're held" {
  tab = open_tab("/")
  go_to(tab, "Bookings")
  all = booking_names(tab)
  tab.click("Delete Yoga, Tue 18:30–20:00")
  for key in ["space", "enter"] { tab.press(key) }
  expect booking_names(tab) == all.filter(name => name != "Yoga") and booking_names(tab).size == 10
  tab.click("Undo")
  expect booking_names(tab) == all

  tab.focus("Delete Yoga, Tue 18:30–20:00")
  hold(tab, "enter")
  expect booking_names(tab) == all.filter(name => name != "Yoga")
}

test "after a warm-up is deleted, Space deletes no other" {
  tab = open_tab("/")
  go_to(tab, "Rooms")
  tab.click("Delete 8° to 13.5° in 30 min")
  tab.press("space")
  expect tab.texts(css("[aria-label='Main hall'] li b")) == ["6.5° to 18.5° in 3 h"]
}

// Each screen lists five things, in two rooms. The second and the third are just alike.
fn listed_hall() -> Hall {
  var hall = hall_with_stage()
  bookings = ["09:00-10:00", "11:00-12:00", "11:00-12:00", "13:00-14:00", "15:00-16:00"].map(
    times => Booking { name: "Club", day: :monday, span: span(times), wanted: 9.0 }
  )
  warm_ups =
    [30, 60, 60, 90, 120].map(minutes => { WarmUp { outside: 0.0, from: 0.0, to: 9.0, minutes } })

  (hall.rooms[0].bookings, hall.rooms[1].bookings) = (bookings[..3], bookings[3..])
  (hall.rooms[0].warm_ups, hall.rooms[1].warm_ups) = (warm_ups[..3], warm_ups[3..])
  hall
}

table Listed | screen: Str | entries: Str {
  bookings   | "Bookings"  | "tbody td:nth-child(2)"
  warm_ups   | "Rooms"     | ".room li b"
}

// The button that deletes the entry at this position, while the first room has so many.
fn Listed.bin(self, at: Int, in_first_room: Int = 3) -> Text {
  if self == :bookings {
    return css("tr[aria-rowindex='{at + 2}'] [aria-label^=Delete]")
  }

  (room, row) = if at < in_first_room { (1, at + 1) } else { (2, at - in_first_room + 1) }
  css(".room:nth-of-type({room}) li:nth-of-type({row}) button")
}

fn Listed.read(self, tab: BrowserTab) -> List<Text> { tab.texts(css(@entries)) }

fn without(entries: [Text], gone: [Int]) -> List<Text> {
  var left = List<Text>()
  for at, entry in entries {
    if not gone.has(at) { left.push(copy entry) }
  }

  left
}

test "however any entry is deleted, no key changes anything more, and Tab goes on from nearby" {
  set_time_limit(3m)
  list = each(Listed.bookings, Listed.warm_ups)
  tab = open_hall(listed_hall())
  go_to(tab, list.screen)
  all = list.read(tab)
  for at in 0..all.size {
    for way in ["click", "enter", "space"] {
      tab.focus(list.bin(at))
      y = tab.bounding_box(list.bin(at)).y - tab.bounding_box(css("html")).y
      if way == "click" { tab.click(list.bin(at)) } else { hold(tab, way) }
      for key in ["enter", "space", "delete", "backspace"] { tab.press(key) }
      expect list.read(tab) == without(all, [at]) and tab.count(css("dialog")) == 0

      tab.press("tab")
      expect (tab.bounding_box(css(":focus")).y - tab.bounding_box(css("html")).y - y).abs() < 80.0
      tab.press("ctrl+z")
      expect list.read(tab) == all and tab.is_disabled("Undo")
    }
  }
}

test "whatever an undo or another tab does to a list, Enter deletes the chosen entry or none" {
  set_time_limit(3m)
  list = each(Listed.bookings, Listed.warm_ups)
  tab = open_hall(listed_hall())
  go_to(tab, list.screen)
  all = list.read(tab)
  for other in 0..all.size {
    for chosen in 0..all.size {
      // Another tab deletes one entry, which may be the chosen one.
      var newer = listed_hall()
      edit room = newer.rooms[other / 3]
      if list == :bookings {
        room.bookings.remove(other % 3)
      } else {
        room.warm_ups.remove(other % 3)
      }

      tab.focus(list.bin(chosen))
      save_and_wait(tab, newer)
      tab.press("enter")
      expect [without(all, [other]), without(all, [other, chosen])].has(list.read(tab))
      save_and_wait(tab, listed_hall())
      if other == chosen { continue }

      // An undo brings that entry back.
      tab.press_in(list.bin(other), "enter")
      tab.focus(list.bin(if other < chosen { chosen - 1 } else { chosen }, 2 + other / 3))
      for key in ["ctrl+z", "enter"] { tab.press(key) }
      expect [all, without(all, [chosen])].has(list.read(tab))
      save_and_wait(tab, listed_hall())
    }
  }
}

fn save_and_wait(tab: BrowserTab, hall: Hall) {
  save_elsewhere(tab, hall)
  wait(1s)
}

test "when another tab removes a room, Enter deletes nothing from the one that takes its place" {
  list = each(Listed.bookings, Listed.warm_ups)
  var hall = listed_hall()
  hall.rooms[1] = Room { ..hall.rooms[0], name: "Stage" }
  tab = open_hall(hall)
  go_to(tab, list.screen)
  tab.focus(list.bin(0))
  hall.rooms.remove(0)
  save_and_wait(tab, hall)
  tab.press("enter")
  expect list.read(tab).size == 3
}

test "after any room is removed, a held key changes nothing more, and Tab goes on from nearby" {
  tab = open_hall(listed_hall())
  go_to(tab, "Rooms")
  (name, bookings) = each(("Main hall", 3), ("Stage", 2))
  tab.press_in("Edit {name}", "enter")
  tab.focus("Remove this room and its {bookings} bookings")
  hold(tab, "enter")
  expect tab.count(css(".room")) == 1 and tab.count(css("dialog")) == 0
  tab.press("tab")
  expect tab.count(css(".room :focus")) == 1
}

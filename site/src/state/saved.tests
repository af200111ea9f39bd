import json
import test_tabs { BrowserTab, css }
import ../pages { go_to, open_hall, simple_hall }
import ../rules/hall { Booking }
import ../rules/helpers { span }

with test_tabs

// Another tab puts the choir before the toddlers, and this one doesn't hear, as if it were asleep.
fn miss_a_change(tab: BrowserTab) -> Text {
  var newer = simple_hall()
  choir = Booking { name: "Choir", day: :friday, span: span("19:00-20:00"), wanted: 9.0 }
  newer.rooms[0].bookings.insert(0, choir)
  tab.store(:local, "village-hall", json.encode(newer), is_heard: false)
  json.encode(newer)
}

test "a tab that has missed a new booking doesn't wipe it out" {
  tab = open_hall(simple_hall())
  _ = miss_a_change(tab)
  tab.type("Day temperature", "5")
  tab.reload()
  go_to(tab, "Bookings")
  expect tab.texts(css("tbody td:first-child")) == ["Toddlers", "Choir"]
}

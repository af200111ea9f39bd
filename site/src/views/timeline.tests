import test_tabs { css }
import ../pages { hall_with_stage, open_hall, show_day, simple_hall }
import ../rules/helpers { span }

with test_tabs

// The points of a curve, as "tick,depth". The simple hall's tracks run from 23° down to -2°, so a
// degree is 4% of their height, and 0° is 92% of the way down.
fn points(tab: test_tabs.BrowserTab, curve: Str) -> List<Text> {
  (tab.attribute(css("polyline.{curve}"), "points") else "").split(' ')
    .list()
    .map(point => Text(point))
}

test "a room's track draws the day's air and walls" {
  tab = open_hall(simple_hall())
  expect points(tab, "air").size == 289
  expect points(tab, "air")[108..111] == ["108,92", "109,88", "110,84.4"]
  expect points(tab, "walls")[108..111] == ["108,92", "109,92", "110,92"]

  tab.type("Playhead", "550")
  expect tab.texts(css(".reading")) == ["1.9° air", "0.0° walls"]

  expect points(tab, "walls")[132] != "132,92"
  show_day(tab, "Sun")
  expect points(tab, "walls")[132] == "132,92"
  expect points(tab, "air")[110] == "110,92" and tab.count(css(".booking")) == 0
  expect tab.texts(css(".reading")) == ["0.0° air", "0.0° walls"]
}

test "a booking is drawn at its times, and up to the temperature that it wants" {
  tab = open_hall(simple_hall())
  (lane, booking) = (tab.bounding_box(css(".room-lane")), tab.bounding_box(css(".booking")))
  expect (booking.x - lane.x).is_near(lane.width * 10.0 / 24.0, 0.5)
  expect booking.width.is_near(lane.width / 24.0, 0.5)
  expect booking.height.is_near(lane.height * 11.0 / 25.0, 0.5)
  expect tab.attribute(css(".booking.cold"), "title")
    == "Toddlers, 10:00–11:00, wants 9° and would be cold"
}

test "the temperatures can be the timer's, which heats for longer than the clips" {
  var hall = simple_hall()
  hall.timer.capacity = 2
  if edit hall.clips is some(clips) { clips.on(:tuesday).add(span("06:00-07:00")) }
  tab = open_hall(hall)
  tab.type("Playhead", "365")
  expect tab.texts(css(".setting")) == ["06:00–11:00"] and tab.is_visible("Mon, Tue")
  expect tab.texts(css(".reading.air")) == ["0.0° air"] and tab.count(css(".cold-mark")) == 1

  tab.click("The timer")
  expect tab.texts(css(".reading.air")) == ["1.0° air"]
  expect tab.count(css(".cold-mark")) == 0 and tab.count(css(".booking.cold")) == 0
}

test "dragging across a room scrubs, and stops when the pointer is let go" {
  tab = open_hall(simple_hall())
  lane = css(".room-lane")
  width = tab.bounding_box(lane).width
  tab.point_at(lane, width / 4.0, 10.0)
  tab.pointer_down()
  expect tab.texts(css(".moment strong")) == ["Monday 06:00"]
  tab.point_at(lane, width / 2.0, 10.0)
  tab.pointer_up()
  tab.point_at(lane, width / 8.0, 10.0)
  expect tab.texts(css(".moment strong")) == ["Monday 12:00"]
}

test "each track follows its own room" {
  tab = open_hall(hall_with_stage())
  tab.type("Playhead", "600")
  expect tab.texts(css(".reading.air")) == ["7.2° air", "15.0° air"]
  stage = tab.attribute(css(".room-track + .room-track polyline.air"), "points") else ""
  expect stage.contains(" 120,32 ")
}

test "each day's tab has a strip of its own heating" {
  tab = open_hall(simple_hall())
  expect tab.count(css(".days .bar")) == 2
  expect tab.count(css(".days [role=tab]:first-child :is(.asked, .extra)")) == 2
}

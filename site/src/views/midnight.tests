// Heat that runs through midnight, read back from the page.
import test_tabs { BrowserTab, css }
import ../pages { go_to, open_hall, show_day, shown_cost }
import ../rules/example
import ../rules/grouping { Blocks }
import ../rules/hall { Booking, Hall, Room }
import ../rules/helpers { dance, read_clips, span }
import ../rules/schedule { Step }
import ../rules/timer { Capacity, Timer }
import ../rules/week { Day }

with test_tabs

// It's 1° by night and 7° by day, and fuel is 7p at 85%.
fn open_with(
  clips: [(Day, Str)],
  capacity: Capacity,
  blocks: Blocks,
  step: Step = :hour,
) -> BrowserTab {
  service = Booking { name: "Service", day: :sunday, span: span("10:00-11:30"), wanted: 18.0 }
  open_hall(Hall {
    ..example.empty_hall(),
    rooms: [
      Room { name: "Hall", radiators: 20.0, thermostat: 20.0, walls: :brick, bookings: [service] },
    ],
    timer: Timer { capacity, step, blocks },
    clips: read_clips(clips),
  })
}

// The settings beside the timeline and those on the printed card have the same words.
fn expect_settings(tab: BrowserTab, hours: Int, words: [Str]) {
  expect tab.texts(css(".settings :is(dt, dd > span, .overnight)")).join(" / ") == words.join(" / ")
  go_to(tab, "Timer")
  expect tab.texts(css(".timer-card :is(figcaption > *, .overnight)")).join(" / ")
    == words.join(" / ")
  expect tab.has_text(css(".cost"), if hours == 0 { "On for 0 min," } else { "On for {hours} h," })
  go_to(tab, "Timeline")
}

test "a dance is heated for 6 hours, which leaves Sunday morning cold" {
  tab = open_with(dance, 2, :any_days, step: each(Step.hour, Step.quarter))
  expect_settings(tab, 6, [
    "Mon–Fri, Sun / Off 01:00",
    "Sat / On 19:00",
    "The heat stays on through Saturday night.",
  ])
  expect shown_cost(tab) == "£9.88"
  expect tab.texts(css(".cold-list li strong")) == ["Service"]
  expect tab.has_text(css(".cold-list"), "it starts at 7.1°")
}

test "a dance on a timer of weekdays and a weekend uses a third switch time" {
  tab = open_with(dance, 2, :five_and_two)
  notes = [
    "The heat stays on through Saturday night.",
    "On Sunday night, the heat stays on until the next day's off at 00:00.",
  ]
  expect_settings(tab, 29, ["Mon–Fri / Off 00:00", "Sat, Sun / On 19:00", notes[0], notes[1]])

  go_to(tab, "Timer")
  tab.type("Switch times", "3")
  go_to(tab, "Timeline")
  expect_settings(tab, 11, [
    "Mon–Fri / Off 00:00",
    "Sat, Sun / Off 01:00 / On 19:00",
    notes[0],
    notes[1],
  ])
  expect tab.texts(css(".switch-times")) == ["3 of 3 switch times"]
}

test "Monday is heated from Sunday night, and Tuesday isn't, on the same settings" {
  clips: List<(Day, Str)> = [
    (:sunday, "21:00-00:00"), (:monday, "00:00-12:00"), (:tuesday, "06:00-12:00"),
    (:wednesday, "06:00-12:00"), (:thursday, "06:00-12:00"),
  ]
  tab = open_with(clips, 3, :days_in_a_row)
  expect_settings(tab, 33, [
    "Mon–Thu / On 06:00, off 12:00",
    "Fri, Sat / Nothing to set",
    "Sun / On 21:00",
    "The heat stays on through Sunday night.",
  ])

  tab.click("The timer")
  tab.type("Playhead", "180")
  expect tab.has_text(css(".moment"), "heating on")
    and tab.texts(css(".setting")) == ["00:00–12:00"]
  show_day(tab, "Tue")
  expect tab.has_text(css(".moment"), "heating off")
    and tab.texts(css(".setting")) == ["06:00–12:00"]
}

test "at 24:00 the playhead shows the heat as the next day begins with it" {
  tab = open_with(
    [(:monday, "19:00-00:00"), (:sunday, "19:00-00:00"), (:monday, "00:00-01:00")],
    8,
    :any_days,
  )
  tab.click("The timer")
  tab.type("Playhead", "1440")
  expect tab.has_text(css(".moment"), "heating off")
  show_day(tab, "Sun")
  expect tab.has_text(css(".moment"), "Sunday 24:00") and tab.has_text(css(".moment"), "heating on")
}

test "heat until 24:00 is ended by the next day's off" {
  tab = open_with([(:saturday, "19:00-00:00")], 2, :any_days, step: each(Step.hour, Step.quarter))
  expect_settings(tab, 5, [
    "Mon–Fri, Sun / Off 00:00",
    "Sat / On 19:00",
    "On Saturday night, the heat stays on until the next day's off at 00:00.",
  ])
}

test "a day with nothing to set can be heated all day" {
  clips: List<(Day, Str)> = [
    (:friday, "09:00-12:00"), (:friday, "18:00-00:00"), (:saturday, "00:00-00:00"),
    (:sunday, "00:00-10:00"),
  ]
  expect_settings(open_with(clips, 4, :days_in_a_row), 43, [
    "Mon–Thu / Nothing to set",
    "Fri / On 09:00, off 12:00 / On 18:00",
    "Sat / Nothing to set",
    "Sun / Off 10:00",
    "The heat stays on through Friday night and Saturday night.",
  ])
}

test "the timer can come on at the last step of a day that has no clip" {
  clips = Day.all[..5].map(day => (day, if day == :monday { "02:00-12:00" } else { "09:00-12:00" }))
  expect_settings(open_with(clips, 3, :five_and_two), 49, [
    "Mon–Fri / On 09:00, off 12:00",
    "Sat, Sun / On 23:00",
    "The heat stays on through Saturday night and Sunday night.",
  ])
}

test "a week with no clips has nothing to set" {
  tab = open_with([], each(2, 20), each(Blocks.all))
  expect_settings(tab, 0, ["Every day / Nothing to set"])
  expect shown_cost(tab) == "£0.00"
}

test "a week that's full of clips has a single on" {
  tab = open_with(Day.all.map(day => (day, "00:00-00:00")), 2, each(Blocks.all))
  expect_settings(tab, 168, ["Every day / On 00:00", "The heat stays on through every night."])
  expect tab.texts(css(".switch-times")) == ["1 of 2 switch times"]
}

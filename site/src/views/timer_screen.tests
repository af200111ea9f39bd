import test_tabs { BrowserTab, css }
import ../pages { go_to, open_hall, simple_hall }
import ../rules/hall { Hall }
import ../rules/helpers { heating_of, span }

with test_tabs

fn open_timer() -> BrowserTab {
  clips = heating_of([
    (:monday, span("09:00-11:00")),
    (:wednesday, span("09:30-11:30")),
    (:saturday, span("14:00-15:00")),
  ])
  tab = open_hall(Hall { ..simple_hall(), clips })
  go_to(tab, "Timer")
  tab
}

fn card(tab: BrowserTab) -> List<Text> { tab.texts(css("figcaption > *")) }

test "the card follows each of the timer's limits" {
  tab = open_timer()
  expect tab.texts(css(".summary"))
    == ["Your clips ask for 5 h of heat. The timer can follow them exactly."]
  expect tab.texts(css(".switch-times")) == ["6 of 8 switch times"]

  tab.type("Switch times", "5")
  expect card(tab) == [
    "Mon, Wed",
    "On 09:00, off 11:30",
    "Tue, Thu, Fri, Sun",
    "Off all day",
    "Sat",
    "On 14:00, off 15:00",
  ]
  expect tab.texts(css(".summary b")) == ["5 h", "1 h"]

  tab.type("In steps of", "1 hour")
  tab.type("Days it can group", "Weekdays, and the weekend")
  expect card(tab) == ["Mon–Fri", "On 09:00, off 12:00", "Sat, Sun", "On 14:00, off 15:00"]
  expect tab.texts(css(".summary b")) == ["5 h", "12 h"]
  expect tab.attribute(css(".dial:first-child .set"), "stroke-dasharray") == "180 1440"
  expect tab.attribute(css(".dial:first-child .set"), "stroke-dashoffset") == "-540"
}

test "each size of timer is costed, and can be chosen" {
  // Two switch times heat three days for 6 hours each, four heat for 6 in all, and six for 5.
  tab = open_timer()
  expect tab.texts(css(".costs small"))[..4] == ["£32", "£11", "£9", "£9"]
  tab.click("2 switch times, £32.40")
  expect tab.value("Switch times") == "2" and tab.texts(css(".figure strong")) == ["£32.40"]
}

test "the chart gathers a group's days, and draws the same heat for each" {
  tab = open_timer()
  tab.set_reduced_motion(true)
  tab.type("Switch times", "4")
  rows = tab.bounding_boxes(css(".day-row"))
  names = tab.texts(css(".day-row > span"))
  expect List
      .filled_by(7, at => at)
      .sorted_by(at => rows[at].y.to_int_clamped())
      .map(at => names[at])
    == ["Mon", "Wed", "Tue", "Thu", "Fri", "Sun", "Sat"]

  hour = tab.bounding_box(css(".day-row:first-child .strip")).width / 24.0
  hours = tab.bounding_boxes(css(".day-row .bar")).map(bar => (bar.width / hour).round_to(1))
  expect hours == [2.5, 2.0, 2.5, 2.0, 1.0, 1.0]
}

test "the printed card has the settings and the cold bookings, without the controls" {
  tab = open_timer()
  expect tab.is_visible("Your timer")
  tab.set_printing(true)
  expect tab.is_visible("Timer card") and tab.is_visible("1 cold booking")
  expect not tab.is_visible("Your timer")
}

test "showing a cold booking goes back to the timeline" {
  tab = open_timer()
  tab.click("Show Toddlers")
  expect tab.texts(css(".moment strong")) == ["Monday 10:00"]
}

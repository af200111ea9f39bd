import test_tabs { css, open_blank_tab }
import ../pages { clips_on, open_hall }
import ../rules/hall { Hall }
import ../rules/helpers { heating_of, party_hall, span }

with test_tabs

fn party_with(clip: Str) -> Hall {
  Hall { ..party_hall(), clips: heating_of([(:saturday, span(clip))]) }
}

test "the drafted clips go by the degrees in hand, which are saved" {
  tab = open_hall(party_hall())
  expect clips_on(tab, "Sat") == ["09:50–16:00"]
  for (in_hand, clip) in [("0", "10:25–16:00"), ("1", "09:15–16:00"), ("2", "08:00–16:00")] {
    tab.type("Degrees in hand", in_hand)
    expect clips_on(tab, "Sat") == [clip] and tab.is_visible("Every booking is warm")
  }

  tab.reload()
  expect clips_on(tab, "Sat") == ["08:00–16:00"] and tab.is_checked("Clips follow the bookings")
}

test "the degrees in hand leave the caretaker's clips and the cold list alone" {
  tab = open_hall(party_with("10:25-16:00"))
  tab.type("Degrees in hand", "2")
  expect clips_on(tab, "Sat") == ["10:25–16:00"] and tab.is_visible("Every booking is warm")
}

test "warming a booking up goes by the degrees in hand" {
  tab = open_hall(party_with("13:00-16:00"))
  tab.type("Degrees in hand", "1")
  tab.click("Warm up Party")
  expect clips_on(tab, "Sat") == ["09:15–16:00"]
}

test "a hall that was saved before there was a choice has half a degree in hand" {
  tab = open_blank_tab()
  tab.store(
    :local,
    "village-hall",
    """
      \{"rooms":[\{"name":"Hall","radiators":20.0,"thermostat":20.0,"walls":"brick","warm_ups":[],
      "bookings":[\{"name":"Party","day":"saturday","span":\{"start":840,"end":960},"wanted":16.0}]}],
      "weather":\{"night":1,"day":7},"fuel":\{"price":7.00,"efficiency":85},
      "timer":\{"capacity":8,"step":"quarter","blocks":"any_days"}}
      """,
  )
  tab.visit("/")
  expect tab.value("Degrees in hand") == "half" and clips_on(tab, "Sat") == ["09:50–16:00"]
  expect tab.texts(css(".figure strong")) == ["£10.29"]
}

import json
import test_tabs { css, open_tab, wait }
import ../pages {
  clips_on, cut, cut_status, go_to, open_hall, open_saved, save_elsewhere, settings_and_cost,
  show_day, shown_cost, stored_text,
}
import ../rules/hall { Hall }
import ../rules/helpers { heating_of, party_hall, span }

with test_tabs

fn party_with(clip: Str) -> Hall {
  Hall { ..party_hall(), clips: heating_of([(:saturday, span(clip))]) }
}

test "the drafted clips go by the degrees in hand, which are saved" {
  tab = open_hall(party_hall())
  expect clips_on(tab, "Sat") == ["09:50–16:00"]
  for (in_hand, clip) in [("0", "10:25–16:00"), ("1", "09:15–16:00"), ("2", "08:00–16:00")] {
    tab.type("Degrees in hand", in_hand)
    expect clips_on(tab, "Sat") == [clip] and tab.is_visible("Every booking is warm")
  }

  tab.reload()
  expect clips_on(tab, "Sat") == ["08:00–16:00"] and tab.is_checked("Clips follow the bookings")
}

test "the degrees in hand leave the caretaker's clips and the cold list alone" {
  tab = open_hall(party_with("10:25-16:00"))
  tab.type("Degrees in hand", "2")
  expect clips_on(tab, "Sat") == ["10:25–16:00"] and tab.is_visible("Every booking is warm")
}

test "warming a booking up goes by the degrees in hand" {
  tab = open_hall(party_with("13:00-16:00"))
  tab.type("Degrees in hand", "1")
  tab.click("Warm up Party")
  expect clips_on(tab, "Sat") == ["09:15–16:00"]
}

test "a hall that was saved before there was a choice has half a degree in hand" {
  tab = open_saved("""
    \{"rooms":[\{"name":"Hall","radiators":20.0,"thermostat":20.0,"walls":"brick","warm_ups":[],
    "bookings":[\{"name":"Party","day":"saturday","span":\{"start":840,"end":960},"wanted":16.0}]}],
    "weather":\{"night":1,"day":7},"fuel":\{"price":7.00,"efficiency":85},
    "timer":\{"capacity":8,"step":"quarter","blocks":"any_days"}}
    """)
  expect tab.value("Degrees in hand") == "half" and clips_on(tab, "Sat") == ["09:50–16:00"]
  expect shown_cost(tab) == "£10.29"
}

test "a cut says what it saved, a second finds nothing, and one undo takes it back" {
  tab = open_hall(party_with("06:00-20:00"))
  cut(tab)
  expect settings_and_cost(tab)
    == "Mon–Fri, Sun / Nothing to set / Sat / On 09:45, off 16:00 / £10.29"
  expect cut_status(tab) == "Saved £10.78 a week, from £21.07 to £10.29"
  expect not tab.is_checked("Clips follow the bookings") and tab.is_focused("Cut the waste")
  cut(tab)
  expect cut_status(tab) == "Nothing to cut"
  tab.click("Undo")
  expect clips_on(tab, "Sat") == ["06:00–20:00"] and settings_and_cost(tab).ends_with("£21.07")
  expect cut_status(tab) == "" and tab.is_disabled("Undo")

  for (in_hand, settings) in [
    ("0", "10:15, off 16:00 / £9.47"),
    ("2", "08:00, off 16:00 / £13.18"),
  ] {
    tab.type("Degrees in hand", in_hand)
    cut(tab)
    expect settings_and_cost(tab).ends_with("Sat / On {settings}")
    tab.click("Undo")
  }
}

test "a cold booking is as cold after a cut, and can be warmed beside its locked clip" {
  tab = open_hall(party_with("13:00-20:00"))
  cut(tab)
  expect cut_status(tab) == "Saved £6.59 a week, from £11.53 to £4.94"
  expect tab.has_text(css(".cold-list"), "starts at 11.5°")
  expect clips_on(tab, "Sat") == ["13:00–16:00"]
  tab.click("Clip 13:00–16:00")
  tab.click("Lock clip")
  tab.click("Warm up Party")
  expect clips_on(tab, "Sat") == ["09:50–13:00", "13:00–16:00, locked"]
}

test "a cut leaves a locked clip, and takes away one like it that isn't" {
  night = span("03:00-04:00")
  tab = open_hall(Hall {
    ..party_hall(),
    clips: heating_of([(:wednesday, night), (:thursday, night), (:saturday, span("06:00-20:00"))]),
  })

  show_day(tab, "Wed")
  tab.click("Clip 03:00–04:00")
  tab.click("Lock clip")
  cut(tab)
  expect cut_status(tab) == "Saved £12.36 a week, from £24.30 to £11.94"
  expect settings_and_cost(tab).contains("Wed / On 03:00, off 04:00 / Sat / On 09:45, off 16:00")
  tab.reload()
  expect clips_on(tab, "Wed") == ["03:00–04:00, locked"] and clips_on(tab, "Thu").is_empty()
}

test "with nothing to cut, the clips still follow the bookings and there's nothing to undo" {
  tab = open_hall(party_hall())
  cut(tab)
  expect cut_status(tab) == "Nothing to cut"
  expect tab.is_checked("Clips follow the bookings") and tab.is_disabled("Undo")
}

test "the saving shows on both screens until the next change, and doesn't come back" {
  tab = open_hall(party_with("06:00-20:00"))
  go_to(tab, "Timer")
  cut(tab)
  go_to(tab, "Timeline")
  tab.type("Playhead", "600")
  expect cut_status(tab).starts_with("Saved £10.78")
  tab.type("Day temperature", "8")
  expect cut_status(tab) == ""
  tab.click("Undo")
  expect cut_status(tab) == ""

  cut(tab)
  open_tab("/").type("Day temperature", "9")
  wait(1s)
  expect cut_status(tab) == ""
}

test "the printed card has no button, and doesn't say what was saved" {
  tab = open_hall(party_with("06:00-20:00"))
  go_to(tab, each("Timeline", "Timer"))
  cut(tab)
  shown = ["Cut the waste", "Degrees in hand", "Saved £10.78 a week, from £21.07 to £10.29"]
  expect shown.all(words => tab.is_visible(words))
  tab.set_printing(true)
  expect not shown.any(words => tab.is_visible(words))
  expect shown_cost(tab) == "£10.29"
}

test "a cut shows that it's working, and doesn't wipe out a change that's made meanwhile" {
  tab = open_hall(party_with("06:00-20:00"))
  tab.click("Cut the waste")
  expect cut_status(tab) == "Looking for waste…"
  tab.type("Degrees in hand", "2")
  wait(1s)
  expect cut_status(tab) == "The hall changed meanwhile, so nothing was cut. Try it again."
  expect clips_on(tab, "Sat") == ["06:00–20:00"] and tab.value("Degrees in hand") == "two"
}

test "a cut doesn't save over a change that its tab has missed" {
  tab = open_hall(party_with("06:00-20:00"))
  newer = party_with("05:00-20:00")
  save_elsewhere(tab, newer, is_heard: false)
  cut(tab)
  expect stored_text(tab) == json.encode(newer) and cut_status(tab) == ""
  expect tab.has_text(css("main > .alert"), "so your last change wasn't made")
}

import test_tabs { BrowserTab, css, open_tab, wait }
import ../pages {
  clips_on, open_hall, settings_and_cost, show_day, shown_clips, shown_cost, shown_settings, tab_to,
}
import ../pointers { drag, hold_track, track_x }
import ../rules/example
import ../rules/hall { Hall }
import ../rules/helpers { party_hall, read_day }

with test_tabs

fn open_saturday(hall: Hall) -> BrowserTab {
  tab = open_hall(hall)
  show_day(tab, "Sat")
  tab
}

fn open_with_lock(locked: Str, unlocked: [Str]) -> BrowserTab {
  open_saturday(Hall {
    ..party_hall(),
    clips: read_day(:saturday, unlocked),
    locked: read_day(:saturday, [locked]),
  })
}

test "a lock shows as a padlock, is saved, and stops the clips following the bookings" {
  tab = open_saturday(party_hall())
  before = settings_and_cost(tab)
  tab.click("Clip 09:50–16:00")
  expect tab.count(css(".padlock")) == 0
  tab.click("Lock clip")
  expect settings_and_cost(tab) == before and not tab.is_checked("Clips follow the bookings")
  tab.reload()
  expect clips_on(tab, "Sat") == ["09:50–16:00, locked"] and tab.count(css(".padlock svg")) == 1
}

test "the keyboard locks and unlocks a clip, and each is a step to undo" {
  tab = open_saturday(party_hall())
  tab.press_in("Clip 09:50–16:00", "enter")
  tab_to(tab, "Lock clip", is_backward: true)
  tab.press("enter")
  expect tab.is_visible("Clip 09:50–16:00, locked") and tab.is_focused("Unlock clip")
  tab.press("enter")
  expect tab.is_visible("Clip 09:50–16:00")
  tab.press("ctrl+z")
  expect tab.is_visible("Clip 09:50–16:00, locked")
  tab.press("ctrl+z")
  expect tab.is_visible("Clip 09:50–16:00") and tab.is_checked("Clips follow the bookings")
}

test "no drag, key or button changes a locked clip, or stops the others following" {
  tab = open_saturday(Hall { ..party_hall(), locked: read_day(:saturday, ["06:00-09:00"]) })
  for from in [6.1, 7.5, 8.9] { drag(tab, from, 2.0) }
  for key in ["left", "right", "delete", "backspace"] {
    tab.press_in("Clip 06:00–09:00, locked", key)
    expect tab.is_focused("Clip 06:00–09:00, locked")
  }

  for button in ["On earlier", "On later", "Off earlier", "Off later", "Delete clip"] {
    expect tab.is_disabled(button)
  }

  expect clips_on(tab, "Sat") == ["06:00–09:00, locked", "11:55–16:00"]
  expect tab.is_disabled("Undo") and tab.is_checked("Clips follow the bookings")
}

test "heat that's drawn or dragged across a locked clip is parted by it" {
  tab = open_with_lock("06:00-09:00", [])
  drag(tab, 4.0, 11.0)
  expect clips_on(tab, "Sat") == ["04:00–06:00", "06:00–09:00, locked", "09:00–11:00"]
  drag(tab, 10.0, 9.0)
  expect clips_on(tab, "Sat") == ["04:00–06:00", "06:00–09:00, locked", "09:00–10:00"]

  // Taking away the clips beside it takes nothing from it.
  for clip in ["Clip 09:00–10:00", "Clip 04:00–06:00"] { tab.press_in(clip, "delete") }
  expect clips_on(tab, "Sat") == ["06:00–09:00, locked"]
  expect shown_settings(tab) == "Mon–Fri, Sun / Nothing to set / Sat / On 06:00, off 09:00"
}

test "a clip that's moved into a locked one leaves it the focus, and a held key does no more" {
  tab = open_with_lock("06:00-09:00", ["09:00-09:10"])
  tab.focus("Clip 09:00–09:10")
  for _ in 0..4 { tab.press("left") }
  expect tab.is_focused("Clip 06:00–09:00, locked")
  expect clips_on(tab, "Sat") == ["06:00–09:00, locked"]
}

test "locked clips that touch are joined" {
  tab = open_with_lock("06:00-09:00", ["09:00-11:00"])
  tab.click("Clip 09:00–11:00")
  tab.click("Lock clip")
  expect clips_on(tab, "Sat") == ["06:00–11:00, locked"] and tab.is_visible("Unlock clip")
}

test "warming a booking up adds a clip beside a locked one" {
  tab = open_with_lock("13:00-16:00", [])
  tab.click("Warm up Party")
  expect clips_on(tab, "Sat") == ["09:50–13:00", "13:00–16:00, locked"]
}

test "the drafted clips go around a locked one, and are joined to it when it's unlocked" {
  tab = open_with_lock("13:00-15:00", [])
  tab.click("Clips follow the bookings")
  expect clips_on(tab, "Sat") == ["09:50–13:00", "13:00–15:00, locked", "15:00–16:00"]
  before = settings_and_cost(tab)
  tab.click("Clip 13:00–15:00, locked")
  tab.click("Unlock clip")
  expect clips_on(tab, "Sat") == ["09:50–16:00"] and settings_and_cost(tab) == before
  expect not tab.is_checked("Clips follow the bookings")
}

test "a saved hall opens alike whether or not its clips have the locked heat" {
  saved: List<Str> = each(["04:00-12:00"], ["04:00-06:00", "09:00-12:00"])
  tab = open_hall(Hall {
    ..example.village_hall,
    clips: read_day(:monday, saved),
    locked: read_day(:monday, ["06:00-09:00"]),
  })

  expect shown_clips(tab) == ["04:00–06:00", "06:00–09:00, locked", "09:00–12:00"]
  expect shown_cost(tab) == "£15.03"
  tab.click("Clip 06:00–09:00, locked")
  tab.click("Unlock clip")
  expect shown_clips(tab) == ["04:00–12:00"] and shown_cost(tab) == "£15.03"
}

test "a clip that another tab locks in the middle of a drag stays where it was" {
  tab = open_saturday(Hall { ..party_hall(), clips: read_day(:saturday, ["06:00-09:00"]) })
  other = open_tab("/")
  show_day(other, "Sat")
  other.press_in("Clip 06:00–09:00", "enter")

  hold_track(tab, :finger, 7.5, [(track_x(tab, 6.0), 0.0)])
  expect tab.is_visible("Clip 12:00–15:00")
  other.click("Lock clip")
  wait(1s)
  tab.finger_up()
  expect clips_on(tab, "Sat") == ["06:00–09:00, locked"]
}

test "starting over takes the locks away" {
  tab = open_with_lock("06:00-09:00", [])
  tab.click("Start over")
  tab.click("Load the example")
  expect not clips_on(tab, "Sat").any(clip => clip.contains("locked"))
}

test "selecting or locking a clip never moves the track, however wide the window is" {
  set_time_limit(120s)
  tab = open_saturday(party_hall())
  for width in [360, 461, 541, 861, 941, 1101, 1241, 1271] {
    tab.resize(width, 900)
    show_day(tab, "Fri")
    height = tab.bounding_box(css(".tools")).height
    show_day(tab, "Sat")
    tab.press_in(css(".clip button"), "enter")
    for button in ["Lock clip", "Unlock clip"] {
      tab.click(button)
      expect tab.bounding_box(css(".tools")).height == height
      expect not tab.overflows_horizontally(css(".tools"))
    }
  }
}

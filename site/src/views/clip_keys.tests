// Trimming by the keyboard, and which clip the keys act on once the clips change under the focus.
import test_tabs { BrowserTab, css, open_tab, wait }
import ../pages {
  open_hall, save_elsewhere, selected_clips, shown_clips, shown_cost, simple_hall, tab_to,
}
import ../pointers { drag, press_track }
import ../rules/hall { Hall }
import ../rules/helpers { heating_of, read_day, span }

with test_tabs

fn open_three_clips() -> BrowserTab {
  spans = ["09:00-11:00", "11:10-13:00", "18:00-20:00"]
  open_hall(Hall { ..simple_hall(), clips: read_day(:monday, spans) })
}

test "a day's second clip can be trimmed with the keyboard" {
  tab = open_three_clips()
  tab.press_in("Clip 11:10–13:00", "enter")
  tab_to(tab, "Off later", is_backward: true)
  tab.press("enter")
  expect shown_clips(tab) == ["09:00–11:00", "11:10–13:05", "18:00–20:00"]
}

test "each button does the same to each clip by the keyboard as by the mouse" {
  set_time_limit(120s)
  tab = open_three_clips()
  before = shown_clips(tab)
  for times in before {
    for button in ["On earlier", "On later", "Off earlier", "Off later", "Delete clip"] {
      tab.click("Clip {times}")
      tab.click(button)
      by_mouse = shown_clips(tab)
      tab.press("ctrl+z")
      expect shown_clips(tab) == before and before != by_mouse

      tab.press_in("Clip {times}", "enter")
      tab_to(tab, button, is_backward: true)
      tab.press("enter")
      expect shown_clips(tab) == by_mouse
      tab.press("ctrl+z")
    }
  }
}

test "Delete removes the clip that was just dragged past another" {
  tab = open_three_clips()
  drag(tab, 10.0, 15.0)
  tab.press("delete")
  expect shown_clips(tab) == ["11:10–13:00", "18:00–20:00"]
}

test "an arrow key goes on moving a clip that has joined the one before it" {
  tab = open_three_clips()
  tab.focus("Clip 11:10–13:00")
  for _ in 0..4 { tab.press("left") }
  expect shown_clips(tab) == ["08:50–12:40", "18:00–20:00"]
}

test "an arrow key stays with its clip while the week is playing" {
  clips_of_two_days = heating_of([(:monday, span("09:00-11:00")), (:tuesday, span("14:00-15:00"))])
  tab = open_hall(Hall { ..simple_hall(), clips: clips_of_two_days })
  tab.type("Playhead", "1380")
  tab.click("Play")
  tab.press_in("Clip 09:00–11:00", "right")
  wait(1s)
  tab.press("right")
  expect shown_clips(tab) == ["09:10–11:10"]
}

test "wherever a clip is moved, trimmed or drawn, it's the one that the next key goes to" {
  set_time_limit(120s)
  tab = open_three_clips()
  selected = css(".clip.selected button")

  // These are the middle of each clip, an end, and the empty track.
  for from in [10.0, 12.0, 19.0, 18.0, 15.0] {
    for to in [3.0, 10.5, 22.0] {
      drag(tab, from, to)
      expect tab.is_focused(selected)
      tab.click("Undo")
    }
  }

  for times in shown_clips(tab) {
    for key in ["left", "right"] {
      tab.focus("Clip {times}")
      for _ in 0..2 {
        tab.press(key)
        expect tab.is_focused(selected)
      }

      for _ in 0..2 { tab.press("ctrl+z") }
    }
  }
}

test "after a drag or a drawing is undone, the keys touch no other clip" {
  tab = open_tab("/")
  drag(tab, 20.0, 3.0)
  for key in ["ctrl+z", "delete"] { tab.press(key) }
  expect shown_clips(tab) == ["07:40–11:30", "18:25–21:30"]

  drag(tab, 2.0, 4.0)
  expect shown_clips(tab) == ["02:00–04:00", "07:40–11:30", "18:25–21:30"]
  for key in ["ctrl+z", "right", "delete"] { tab.press(key) }
  expect shown_clips(tab) == ["07:40–11:30", "18:25–21:30"]
  expect shown_cost(tab) == "£74.47"
}

fn hall_of(monday: [Str]) -> Hall {
  tuesday = read_day(:tuesday, ["02:00-03:00", "14:00-15:00"])
  Hall { ..simple_hall(), clips: read_day(:monday, monday).plus(tuesday) }
}

const usual: List<Str> = ["08:00-11:00", "14:00-15:00", "19:00-21:00"]

// Only the caretaker's own clip may be moved or deleted, and only if it's shown as selected.
fn expect_keys_keep_to(tab: BrowserTab, own: Str) {
  is_allowed = selected_clips(tab) == [own]
  others = shown_clips(tab).filter(clip => not (is_allowed and clip == own))
  for key in ["right", "delete", "left", "backspace"] {
    tab.press(key)
    expect others.all(clip => shown_clips(tab).has(clip))
  }
}

test "after any undo or redo, the keys act on the clip that he was working on, or on none" {
  set_time_limit(3m)

  // The middle clip goes past another, joins one, or vanishes into one. Or else one is drawn.
  (from, to, own) = each(
    (14.5, 3.5, "14:00–15:00"),
    (14.5, 22.5, "14:00–15:00"),
    (14.5, 11.0, "14:00–15:00"),
    (14.5, 9.5, "14:00–15:00"),
    (2.0, 4.0, "none"),
    (16.0, 20.0, "none"),
  )
  tab = open_hall(hall_of(usual))
  drag(tab, from, to)
  made = selected_clips(tab)[0]
  tab.press("ctrl+z")
  expect_keys_keep_to(tab, own)
  tab.press("ctrl+shift+z")
  expect_keys_keep_to(tab, made)
}

test "whatever else changes the clips, the keys act on the one that he chose, or on none" {
  set_time_limit(3m)
  tab = open_hall(hall_of(usual))
  tab.type("Playhead", "1435")
  if each(false, true) { tab.click("Clip 14:00–15:00") } else { tab.focus("Clip 14:00–15:00") }
  match each("one goes", "one comes", "his goes", "a cut", "a refusal", "midnight") {
    "one goes" => save_elsewhere(tab, hall_of(usual[1..]))
    "one comes" => save_elsewhere(tab, hall_of(usual + ["01:00-02:00"]))
    "his goes" => save_elsewhere(tab, hall_of([usual[0], usual[2]]))
    "a cut" => tab.fire_event("Cut the waste", "click")
    "a refusal" => {
      save_elsewhere(tab, hall_of(["13:00-17:00"]), is_heard: false)
      tab.press("right")
    }
    else => tab.fire_event("Play", "click")
  }

  wait(1s)
  expect shown_clips(tab) != ["08:00–11:00", "14:00–15:00", "19:00–21:00"]
  expect_keys_keep_to(tab, "14:00–15:00")
}

test "after any touch on the track, the keys act on the selected clip, or on none" {
  set_time_limit(3m)
  tab = open_hall(hall_of(usual))
  tab.resize(390, 800)
  tab.click("Clip 19:00–21:00")

  // Chromium takes each of these for a tap, though the last two are a swipe and a drag.
  (hour, across, down) = each((9.5, 0.0, 0.0), (4.0, 0.0, 0.0), (9.5, 0.0, 12.0), (14.5, 12.0, 0.0))
  press_track(tab, :finger, hour, [(across, down)])
  expect_keys_keep_to(tab, selected_clips(tab).join(""))
}

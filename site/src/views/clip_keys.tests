// Which clip the keys act on, once the clips have changed under the focus.
import test_tabs { BrowserTab, wait }
import ../pages { open_hall, save_elsewhere, selected_clips, shown_clips, simple_hall }
import ../pointers { drag, press_track }
import ../rules/hall { Hall }
import ../rules/helpers { read_day }

with test_tabs

fn hall_of(monday: [Str]) -> Hall {
  tuesday = read_day(:tuesday, ["02:00-03:00", "14:00-15:00"])
  Hall { ..simple_hall(), clips: read_day(:monday, monday).plus(tuesday) }
}

const usual: List<Str> = ["08:00-11:00", "14:00-15:00", "19:00-21:00"]

// Only his own clip may be moved or deleted, and only if it's shown as selected.
fn expect_keys_keep_to(tab: BrowserTab, own: Str) {
  is_allowed = selected_clips(tab) == [own]
  others = shown_clips(tab).filter(clip => not (is_allowed and clip == own))
  for key in ["right", "delete", "left", "backspace"] {
    tab.press(key)
    expect others.all(clip => shown_clips(tab).has(clip))
  }
}

test "after any undo or redo, the keys act on the clip that he was working on, or on none" {
  set_time_limit(3m)

  // The middle clip goes past another, joins one, or vanishes into one. Or else one is drawn.
  (from, to, own) = each(
    (14.5, 3.5, "14:00–15:00"),
    (14.5, 22.5, "14:00–15:00"),
    (14.5, 11.0, "14:00–15:00"),
    (14.5, 9.5, "14:00–15:00"),
    (2.0, 4.0, "none"),
    (16.0, 20.0, "none"),
  )
  tab = open_hall(hall_of(usual))
  drag(tab, from, to)
  made = selected_clips(tab)[0]
  tab.press("ctrl+z")
  expect_keys_keep_to(tab, own)
  tab.press("ctrl+shift+z")
  expect_keys_keep_to(tab, made)
}

test "whatever else changes the clips, the keys act on the one that he chose, or on none" {
  set_time_limit(3m)
  tab = open_hall(hall_of(usual))
  tab.type("Playhead", "1435")
  if each(false, true) { tab.click("Clip 14:00–15:00") } else { tab.focus("Clip 14:00–15:00") }
  match each("one goes", "one comes", "his goes", "a cut", "a refusal", "midnight") {
    "one goes" => save_elsewhere(tab, hall_of(usual[1..]))
    "one comes" => save_elsewhere(tab, hall_of(usual + ["01:00-02:00"]))
    "his goes" => save_elsewhere(tab, hall_of([usual[0], usual[2]]))
    "a cut" => tab.fire_event("Cut the waste", "click")
    "a refusal" => {
      save_elsewhere(tab, hall_of(["13:00-17:00"]), is_heard: false)
      tab.press("right")
    }
    else => tab.fire_event("Play", "click")
  }

  wait(1s)
  expect shown_clips(tab) != ["08:00–11:00", "14:00–15:00", "19:00–21:00"]
  expect_keys_keep_to(tab, "14:00–15:00")
}

test "after any touch on the track, the keys act on the selected clip, or on none" {
  set_time_limit(3m)
  tab = open_hall(hall_of(usual))
  tab.resize(390, 800)
  tab.click("Clip 19:00–21:00")

  // Chromium takes each of these for a tap, though the last two are a swipe and a drag.
  (hour, across, down) = each((9.5, 0.0, 0.0), (4.0, 0.0, 0.0), (9.5, 0.0, 12.0), (14.5, 12.0, 0.0))
  press_track(tab, :finger, hour, [(across, down)])
  expect_keys_keep_to(tab, selected_clips(tab).join(""))
}

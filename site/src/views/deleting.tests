// What the keys do once a booking or a warm-up has gone from under the focus.
import test_tabs { BrowserTab, css, open_tab }
import ../pages { go_to }

with test_tabs

fn names(tab: BrowserTab) -> List<Text> { tab.texts(css("tbody td:first-child")) }

fn hold(tab: BrowserTab, key: Str) {
  tab.key_down(key)
  for _ in 0..3 { tab.key_repeat(key) }
  tab.key_up(key)
}

test "after a booking is deleted, Space and Enter delete no other, even if they're held" {
  tab = open_tab("/")
  go_to(tab, "Bookings")
  all = names(tab)
  tab.click("Delete Yoga, Tue 18:30–20:00")
  for key in ["space", "enter"] { tab.press(key) }
  expect names(tab) == all.filter(name => name != "Yoga") and names(tab).size == 10
  tab.click("Undo")
  expect names(tab) == all

  tab.focus("Delete Yoga, Tue 18:30–20:00")
  hold(tab, "enter")
  expect names(tab) == all.filter(name => name != "Yoga")
}

test "after a warm-up is deleted, Space deletes no other" {
  tab = open_tab("/")
  go_to(tab, "Rooms")
  tab.click("Delete 8° to 13.5° in 30 min")
  tab.press("space")
  expect tab.texts(css("[aria-label='Main hall'] li b")) == ["6.5° to 18.5° in 3 h"]
}

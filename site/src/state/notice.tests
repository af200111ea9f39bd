// How long the page goes on saying what came of a cut, a copy or a price.
import test_tabs { open_tab }
import ../pages {
  copy_status, copy_to, cut, cut_status, give_price, go_to, is_price_refused, price_field,
  shown_clips, shown_cost,
}

with test_tabs

test "a refused price leaves a saving showing, and a copy and an undo each end what was said" {
  tab = open_tab("/")
  cut(tab)
  go_to(tab, "Rooms")
  give_price(tab, "abc")
  expect is_price_refused(tab)
  go_to(tab, "Timeline")
  expect cut_status(tab) == "Saved £1.66 a week, from £74.47 to £72.81"

  copy_to(tab, "Sun", ["Sat"])
  expect cut_status(tab) == "" and copy_status(tab) == "Copied Sunday to Sat."
  tab.click("Undo")
  expect shown_cost(tab) == "£72.81" and cut_status(tab) == "" and copy_status(tab) == ""
}

test "a copy and a cut can both be reported, until a button really changes a clip" {
  tab = open_tab("/")
  go_to(tab, "Rooms")
  give_price(tab, "0")
  go_to(tab, "Timeline")
  copy_to(tab, "Mon", ["Sun"])
  cut(tab)
  both = ("Copied Monday to Sun.", "Nothing to cut")
  expect (copy_status(tab), cut_status(tab)) == both and shown_cost(tab) == "£0.00"

  // The playhead is at 09:30, so the hour that's added is inside the morning clip.
  tab.click("Add a clip")
  expect shown_clips(tab) == ["07:40–11:30", "18:25–21:30"]
  expect (copy_status(tab), cut_status(tab)) == both
  tab.click("Off later")
  expect shown_clips(tab)[0] == "07:40–11:35" and copy_status(tab) == "" and cut_status(tab) == ""
}

test "a price's refusal goes on leaving Rooms, or on giving the price that's already set" {
  tab = open_tab("/")
  go_to(tab, "Rooms")
  give_price(tab, "250")
  expect is_price_refused(tab) and tab.value(price_field) == "7.00" and tab.is_disabled("Undo")
  for screen in ["Bookings", "Rooms"] { go_to(tab, screen) }
  expect not is_price_refused(tab)

  give_price(tab, "250")
  expect is_price_refused(tab)
  give_price(tab, "7")
  expect not is_price_refused(tab) and shown_cost(tab) == "£74.47" and tab.is_disabled("Undo")
}

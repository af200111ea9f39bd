// What the page tests share: halls to open, and ways to work the page and read it back.
import json
import test_tabs { BrowserTab, becomes_true, css, open_blank_tab, role }
import ./rules/fuel { Fuel }
import ./rules/hall { Booking, Hall, Room, Weather }
import ./rules/helpers { hall_with, heating_of, span }
import ./rules/warm_ups { WarmUp }

const storage_key = "village-hall"

// Opens the page in a browser that has this text as its save.
pub fn open_saved(text: Str) -> BrowserTab {
  tab = open_blank_tab()
  tab.store(:local, storage_key, text)
  tab.visit("/")
  tab
}

pub fn open_hall(hall: Hall) -> BrowserTab { open_saved(json.encode(hall)) }

// Saves a hall as another tab would. A tab that's asleep doesn't hear of it.
pub fn save_elsewhere(tab: BrowserTab, hall: Hall, is_heard: Bool = true) {
  tab.store(:local, storage_key, json.encode(hall), is_heard: is_heard)
}

pub fn stored_text(tab: BrowserTab) -> Text? { tab.stored(:local, storage_key) }

// The example hall, on a touch screen.
pub fn open_phone() -> BrowserTab {
  tab = open_blank_tab()
  tab.add_touch_screen()
  tab.resize(390, 800)
  tab.visit("/")
  tab
}

// A hall whose figures can be worked out by hand. It's 0° all week, and the only heat is on Monday
// from 09:00 to 11:00. The 18 kW of radiators add a degree in their first five minutes, and never
// reach the thermostat. Fuel is 10p a kWh and none is wasted, so an hour of heat costs £1.80.
pub fn simple_hall() -> Hall {
  toddlers = Booking { name: "Toddlers", day: :monday, span: span("10:00-11:00"), wanted: 9.0 }
  Hall {
    ..hall_with([toddlers]),
    weather: Weather { night: 0, day: 0 },
    fuel: Fuel { price: 10.0, efficiency: 100 },
    clips: heating_of([(:monday, span("09:00-11:00"))]),
  }
}

// The simple hall with a quicker room beside it, which reaches 15° in its first hour.
pub fn hall_with_stage() -> Hall {
  var hall = simple_hall()
  warm_up = WarmUp { outside: 0.0, from: 0.0, to: 15.0, minutes: 60 }
  hall.rooms.push(Room { ..hall.rooms[0], name: "Stage", warm_ups: [warm_up], bookings: [] })
  hall
}

pub fn go_to(tab: BrowserTab, screen: Str) { tab.click(role(:tab, screen)) }

// The simple hall, on its Rooms screen.
pub fn open_rooms() -> BrowserTab {
  tab = open_hall(simple_hall())
  go_to(tab, "Rooms")
  tab
}

pub fn show_day(tab: BrowserTab, day: Str) { tab.click(css("[role=tab]", text: day)) }

// Shows a day on the timeline, and reads its clips.
pub fn clips_on(tab: BrowserTab, day: Str) -> List<Text> {
  show_day(tab, day)
  shown_clips(tab)
}

pub fn shown_clips(tab: BrowserTab) -> List<Text> {
  List.filled_by(tab.count(css(".clip")), at => {
    label = tab.attribute(css(".clip:nth-of-type({at + 1}) button"), "aria-label") else "new"
    label.replace("Clip ", "")
  })
}

pub fn selected_clips(tab: BrowserTab) -> List<Text> {
  shown_clips(tab).filter(clip => tab.attribute("Clip {clip}", "aria-pressed") == "true")
}

pub fn shown_cost(tab: BrowserTab) -> Text { tab.texts(css(".figure strong")).join("") }

// The settings beside the timeline, as in "Mon / On 09:00, off 11:00 / Tue–Sun / Nothing to set".
pub fn shown_settings(tab: BrowserTab) -> Text {
  tab.texts(css(".settings :is(dt, dd)")).join(" / ")
}

pub fn settings_and_cost(tab: BrowserTab) -> Text { "{shown_settings(tab)} / {shown_cost(tab)}" }

// The night's and the day's temperatures, on which the slider and its label have to agree.
pub fn shown_weather(tab: BrowserTab) -> Text {
  words = tab.texts(css(".weather p span")).join("")
  (night, day) = (tab.value("Night temperature"), tab.value("Day temperature"))
  expect words == "{night}° at night, {day}° by day"
  "{night} to {day}"
}

pub fn shown_cold_list(tab: BrowserTab) -> List<Text> {
  tab.texts(css(".cold-list :is(h2, strong, small, li > p + p, .why)"))
}

// The settings on the Timer screen's card.
pub fn dial_captions(tab: BrowserTab) -> List<Text> { tab.texts(css("figcaption > *")) }

pub fn booking_names(tab: BrowserTab) -> List<Text> { tab.texts(css("tbody td:first-child")) }

// Moves the focus by Tab, or by Shift+Tab, until it's on the control that has this name.
pub fn tab_to(tab: BrowserTab, name: Str, is_backward: Bool = false) {
  for _ in 0..10 {
    tab.press(if is_backward { "shift+tab" } else { "tab" })
    if tab.is_focused(name) { return }
  }

  panic("the keyboard didn't reach {name}")
}

// Leaves one step to undo and one to redo, and returns the hall as it's saved.
pub fn make_history(tab: BrowserTab) -> Text? {
  for day in ["8", "9"] { tab.type("Day temperature", day) }
  tab.click("Undo")
  stored_text(tab)
}

// Expects that undo and redo still have just the steps that `make_history` left.
pub fn expect_same_history(tab: BrowserTab) {
  go_to(tab, "Timeline")
  expect shown_weather(tab) == "1 to 8"
  tab.click("Redo")
  expect shown_weather(tab) == "1 to 9" and tab.is_disabled("Redo")
  for _ in 0..2 { tab.click("Undo") }
  expect shown_weather(tab) == "1 to 7" and tab.is_disabled("Undo")
}

pub fn cut_status(tab: BrowserTab) -> Text { tab.texts(css(".savings [role=status]")).join("") }

pub fn cut(tab: BrowserTab) {
  tab.click("Cut the waste")
  expect becomes_true(10s, () => cut_status(tab) != "Looking for waste…")
}

pub fn tick_days(tab: BrowserTab, from: Str, days: [Str]) {
  show_day(tab, from)
  tab.click("Copy day")
  for day in days { tab.click(role(:checkbox, day)) }
}

pub fn copy_to(tab: BrowserTab, from: Str, days: [Str]) {
  tick_days(tab, from, days)
  tab.click("Copy")
}

pub fn copy_status(tab: BrowserTab) -> Text { tab.texts(css(".copied p")).join("") }

pub const price_field = "Price (pence a kWh)"

pub fn give_price(tab: BrowserTab, text: Str) {
  tab.type(price_field, text)
  tab.press("enter")
}

pub fn is_price_refused(tab: BrowserTab) -> Bool {
  tab.texts(css(".fuel [role=alert]"))
    .has("That wasn't saved. Give from 0 to 200 pence, with up to four decimals.")
}

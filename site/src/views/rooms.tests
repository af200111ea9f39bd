import json
import test_tabs { BrowserTab, css, open_blank_tab, open_tab }
import ../pages {
  give_price, go_to, is_price_refused, open_hall, open_saved, price_field, shown_cost, simple_hall,
  stored_text,
}

with test_tabs

fn open_rooms() -> BrowserTab {
  tab = open_hall(simple_hall())
  go_to(tab, "Rooms")
  tab
}

fn add_warm_up(tab: BrowserTab, from: Str, to: Str, minutes: Str, outside: Str) {
  tab.click("Add a warm-up to Main hall")
  tab.type("Room at the start (°C)", from)
  tab.type("Room at the end (°C)", to)
  tab.type("Minutes of heating", minutes)
  tab.type("Outside (°C)", outside)
  tab.click("Save")
}

fn trust_line(tab: BrowserTab) -> Text { tab.texts(css(".trust")).join("") }

test "a warm-up teaches the forecast how fast the room is" {
  tab = open_rooms()
  expect trust_line(tab) == "With no warm-up to go by, this room's forecast is only a guess."

  // That's just Monday's weather, and the hour from the start of its clip to the toddlers' arrival.
  add_warm_up(tab, "0", "15", "60", "0")
  expect tab.texts(css(".room li")) == ["0° to 15° in 1 h, with 0° outside"]
  expect trust_line(tab).starts_with("Add a much shorter or longer warm-up")
  expect tab.is_visible("Every booking is warm")

  // The chart runs from 0° up to 20°, and for an hour.
  expect tab.attribute(css(".room circle[r='4']"), "cy") == "40"
  curve = tab.attribute(css(".room polyline.air"), "points") else ""
  expect curve.starts_with("30,130 ") and curve.ends_with(" 330,40")

  go_to(tab, "Timeline")
  tab.type("Playhead", "600")
  expect tab.texts(css(".reading.air")) == ["15.0° air"]
}

test "the page says how well the warm-ups agree" {
  tab = open_rooms()
  add_warm_up(tab, "8", "13.5", "30", "3")
  add_warm_up(tab, "6.5", "18.5", "180", "1")
  expect trust_line(tab) == "The forecast matches these to within 0.1°."
  add_warm_up(tab, "8", "9", "120", "-2")
  expect trust_line(tab).ends_with("Check for a wrong reading.")

  tab.click("Delete 8° to 9° in 2 h")
  expect trust_line(tab) == "The forecast matches these to within 0.1°."
  add_warm_up(tab, "8", "20", "180", "3")
  expect trust_line(tab).starts_with("A warm-up ends at or above the thermostat.")
}

test "a warm-up that's unfinished or that cools is refused" {
  tab = open_rooms()
  add_warm_up(tab, "8", "15", "", "3")
  expect tab.is_visible("Fill in all four numbers.")
  tab.click("Cancel")
  add_warm_up(tab, "15", "15", "60", "3")
  expect tab.is_visible("The room has to end warmer than it started.")
  tab.click("Cancel")
  expect tab.is_disabled("Undo")
}

test "rooms can be added up to the fourth, and each adds to the cost" {
  tab = open_rooms()
  for name in ["Stage", "Loft", "Porch"] {
    tab.click("Add a room")
    tab.type("Name", name)
    tab.type("Radiators (kW)", "5")
    tab.click("Save")
  }

  // That's 33 kW for two hours.
  expect shown_cost(tab) == "£6.60" and not tab.is_visible("Add a room")
}

test "editing a room keeps its bookings, and the only room can't be removed" {
  tab = open_rooms()
  tab.click("Edit Main hall")
  expect tab.count(css("dialog .danger")) == 0
  tab.type("Thermostat (°C)", "8")
  tab.type("Walls", "Timber")
  tab.click("Save")
  expect tab.is_visible("18.0 kW of radiators · thermostat at 8° · timber walls")
  expect tab.is_visible("The room's thermostat stops at 8°.")
}

test "removing a room takes its bookings, and leaves the others in their own rooms" {
  tab = open_tab("/")
  go_to(tab, "Rooms")
  tab.click("Edit Main hall")
  tab.click("Remove this room and its 7 bookings")
  go_to(tab, "Bookings")
  expect tab.texts(css("tbody td:nth-child(3)"))
    == ["Committee room", "Committee room", "Kitchen", "Committee room"]
}

test "the cost follows the fuel, and a price that isn't one changes nothing" {
  tab = open_rooms()
  tab.type(price_field, "12.5")
  tab.type("Boiler efficiency (%)", "90")
  tab.press("enter")
  expect shown_cost(tab) == "£5.00"
  tab.type("Boiler efficiency (%)", "0")
  tab.type(price_field, "")
  tab.press("enter")
  expect shown_cost(tab) == "£5.00"
}

test "a price can have four decimals, and a refusal says what's allowed" {
  tab = open_tab("/")
  go_to(tab, "Rooms")
  give_price(tab, "6.294")
  expect shown_cost(tab) == "£66.96"
  tab.reload()
  go_to(tab, "Rooms")
  expect tab.value(price_field) == "6.294"

  for (text, cost) in [("6.29", "£66.92"), ("6.2945", "£66.96")] {
    give_price(tab, text)
    expect shown_cost(tab) == cost and not is_price_refused(tab)
  }

  for text in ["6.29451", "250", "abc"] {
    give_price(tab, text)
    expect is_price_refused(tab)
      and tab.value(price_field) == "6.2945"
      and shown_cost(tab) == "£66.96"
  }

  tab.click("Undo")
  expect tab.value(price_field) == "6.29" and not is_price_refused(tab)
}

type TenThousandths = Int where 0 <= it <= 2_000_000

fn four_decimals(units: Int) -> Text { "{units / 10_000}.{(units % 10_000).zero_pad(4)}" }

test "any allowed price is kept, and is billed to the nearest penny" (units: TenThousandths) {
  tab = open_rooms()
  give_price(tab, four_decimals(units))
  tab.reload()
  go_to(tab, "Rooms")
  expect tab.value(price_field) == four_decimals(units).trim_suffix("0").trim_suffix("0")

  // The simple hall uses 36 kWh.
  pence = shown_cost(tab).trim_prefix("£").replace(".", "").to_int() else panic("no cost")
  expect (10_000 * pence - 36 * units).abs() <= 5_000
}

test "a price is taken just if it's from 0 to 200, with up to four decimals" {
  tab = open_rooms()
  for (text, shown) in [
    ("0.0000", "0.00"), ("0.0001", "0.0001"), (" .5 ", "0.50"), ("200", "200.00"),
  ] {
    give_price(tab, text)
    expect tab.value(price_field) == shown and not is_price_refused(tab)
  }

  before = stored_text(tab)
  for text in ["200.0001", "-0.0001", "0.00001", "", "6.2.9", "1,000", "7p", "9".repeat(40)] {
    give_price(tab, text)
    expect is_price_refused(tab) and stored_text(tab) == before
    give_price(tab, "200")
    expect not is_price_refused(tab)
  }
}

test "a price can have the decimal comma of a browser's language" {
  tab = open_blank_tab()
  tab.set_language("de")
  tab.visit("/")
  go_to(tab, "Rooms")
  give_price(tab, each("6,294", "6.294"))
  expect shown_cost(tab) == "£66.96"
}

test "a hall that was saved with two decimals opens with the same price and cost" {
  fuel = `"fuel":{"stet_version":2,"price":10.0000,`
  saved_text = json.encode(simple_hall())
  expect saved_text.contains(fuel)
  tab = open_saved(saved_text.replace(fuel, `"fuel":{"price":6.29,`))
  go_to(tab, "Rooms")
  expect tab.value(price_field) == "6.29" and shown_cost(tab) == "£2.26"
}

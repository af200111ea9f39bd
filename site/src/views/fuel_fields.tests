import json
import test_tabs { open_blank_tab, open_tab }
import ../pages {
  give_price, go_to, is_price_refused, open_rooms, open_saved, price_field, shown_cost, simple_hall,
  stored_text,
}

with test_tabs

test "the cost follows the fuel, and a price that isn't one changes nothing" {
  tab = open_rooms()
  tab.type(price_field, "12.5")
  tab.type("Boiler efficiency (%)", "90")
  tab.press("enter")
  expect shown_cost(tab) == "£5.00"
  tab.type("Boiler efficiency (%)", "0")
  tab.type(price_field, "")
  tab.press("enter")
  expect shown_cost(tab) == "£5.00"
}

test "a price can have four decimals, and a refusal says what's allowed" {
  tab = open_tab("/")
  go_to(tab, "Rooms")
  give_price(tab, "6.294")
  expect shown_cost(tab) == "£66.96"
  tab.reload()
  go_to(tab, "Rooms")
  expect tab.value(price_field) == "6.294"

  for (text, cost) in [("6.29", "£66.92"), ("6.2945", "£66.96")] {
    give_price(tab, text)
    expect shown_cost(tab) == cost and not is_price_refused(tab)
  }

  for text in ["6.29451", "250", "abc"] {
    give_price(tab, text)
    expect is_price_refused(tab)
      and tab.value(price_field) == "6.2945"
      and shown_cost(tab) == "£66.96"
  }

  tab.click("Undo")
  expect tab.value(price_field) == "6.29" and not is_price_refused(tab)
}

type TenThousandths = Int where 0 <= it <= 2_000_000

fn four_decimals(units: Int) -> Text { "{units / 10_000}.{(units % 10_000).zero_pad(4)}" }

test "any allowed price is kept, and is billed to the nearest penny" (units: TenThousandths) {
  tab = open_rooms()
  give_price(tab, four_decimals(units))
  tab.reload()
  go_to(tab, "Rooms")
  expect tab.value(price_field) == four_decimals(units).trim_suffix("0").trim_suffix("0")

  // The simple hall uses 36 kWh.
  pence = shown_cost(tab).trim_prefix("£").replace(".", "").to_int() else panic("no cost")
  expect (10_000 * pence - 36 * units).abs() <= 5_000
}

test "a price is taken just if it's from 0 to 200, with up to four decimals" {
  tab = open_rooms()
  for (text, shown) in [
    ("0.0000", "0.00"), ("0.0001", "0.0001"), (" .5 ", "0.50"), ("200", "200.00"),
  ] {
    give_price(tab, text)
    expect tab.value(price_field) == shown and not is_price_refused(tab)
  }

  before = stored_text(tab)
  for text in ["200.0001", "-0.0001", "0.00001", "", "6.2.9", "1,000", "7p", "9".repeat(40)] {
    give_price(tab, text)
    expect is_price_refused(tab) and stored_text(tab) == before
    give_price(tab, "200")
    expect not is_price_refused(tab)
  }
}

test "a price can have the decimal comma of a browser's language" {
  tab = open_blank_tab()
  tab.set_language("de")
  tab.visit("/")
  go_to(tab, "Rooms")
  give_price(tab, each("6,294", "6.294"))
  expect shown_cost(tab) == "£66.96"
}

test "a hall that was saved with two decimals opens with the same price and cost" {
  fuel = `"fuel":{"stet_version":2,"price":10.0000,`
  saved_text = json.encode(simple_hall())
  expect saved_text.contains(fuel)
  tab = open_saved(saved_text.replace(fuel, `"fuel":{"price":6.29,`))
  go_to(tab, "Rooms")
  expect tab.value(price_field) == "6.29" and shown_cost(tab) == "£2.26"
}

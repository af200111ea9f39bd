import test_tabs { css }
import ../pages {
  expect_same_history, make_history, open_hall, open_phone, shown_cold_list, shown_cost,
  shown_weather, simple_hall, stored_text,
}
import ../pointers { swipe, weather_slider }

with test_tabs

test "the weather changes who's cold, and an undo puts its slider back" {
  tab = open_hall(simple_hall())
  tab.type("Day temperature", "5")
  tab.type("Night temperature", "5")
  expect tab.is_visible("5° at night, 5° by day")
    and shown_cold_list(tab) == ["Every booking is warm"]
  tab.click("Undo")
  expect tab.is_visible("0° at night, 5° by day") and tab.value("Night temperature") == "0"
}

test "one pull of the weather's slider is one step to undo" {
  tab = open_hall(simple_hall())
  slider = weather_slider()
  box = tab.bounding_box(slider)

  // Both thumbs are at 0°, which is 15 of the slider's 35 degrees along, and each is 16px wide.
  degree = (box.width - 32.0) / 35.0
  tab.point_at(slider, 24.0 + 15.0 * degree, box.height / 2.0)
  tab.pointer_down()
  for along in [18.0, 21.0, 24.0] {
    tab.point_at(slider, 24.0 + along * degree, box.height / 2.0)
  }

  tab.pointer_up()
  expect tab.is_visible("0° at night, 9° by day")
  tab.click("Undo")
  expect tab.is_visible("0° at night, 0° by day") and tab.is_disabled("Undo")
}

test "a swipe up from the slider's line leaves the weather, and a tap there sets it" {
  tab = open_phone()
  x = 329.0 - tab.bounding_box(weather_slider()).x
  expect swipe(tab, weather_slider(), x, 0.0, -150.0) > 100.0
  for _ in 0..2 {
    expect shown_weather(tab) == "1 to 7" and shown_cost(tab) == "£74.47"
    expect tab.is_visible("Warm up Toddler group") and tab.is_disabled("Undo")
    tab.reload()
  }

  expect swipe(tab, weather_slider(), x, 0.0, 0.0) == 0.0
  expect shown_weather(tab) == "1 to 17" and shown_cost(tab) == "£49.29"
}

test "a finger that sets off upward leaves the weather, however far sideways it then goes" {
  tab = open_phone()
  slider = weather_slider()
  x = 329.0 - tab.bounding_box(slider).x
  tab.finger_down(slider, x, 8.0)
  tab.finger_move(slider, x, -12.0)
  tab.finger_move(slider, x - 129.0, -12.0)
  tab.finger_up()
  expect shown_weather(tab) == "1 to 7" and tab.is_disabled("Undo")
}

test "after a swipe, the slider follows the keys, and a sideways finger as one step to undo" {
  tab = open_phone()
  _ = swipe(tab, weather_slider(), 300.0, 0.0, -40.0)
  tab.press_in("Night temperature", "left")
  expect shown_weather(tab) == "0 to 7"

  // Each thumb is 16px wide, and the slider has 35 degrees.
  degree = (tab.bounding_box(weather_slider()).width - 32.0) / 35.0
  tab.finger_down(weather_slider(), 24.0 + 22.0 * degree, 8.0)
  for day in [10, 13] {
    tab.finger_move(weather_slider(), 24.0 + F64(15 + day) * degree, 8.0)
    expect shown_weather(tab) == "0 to {day}"
  }

  tab.finger_up()
  tab.click("Undo")
  expect shown_weather(tab) == "0 to 7"
}

test "a finger that lands on the slider while another is scrolling changes nothing" {
  tab = open_phone()
  hall = make_history(tab)
  tab.finger_down(css(".weather strong"), 5.0, 5.0)
  tab.finger_move(css(".weather strong"), 5.0, -60.0)
  tab.finger_down(weather_slider(), 300.0, 8.0, finger: 2)
  for finger in [1, 2] { tab.finger_up(finger: finger) }
  expect stored_text(tab) == hall
  expect_same_history(tab)
}

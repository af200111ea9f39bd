import test_tabs { css, open_tab, wait }
import ../pages { hall_with_stage, open_hall, simple_hall }

with test_tabs

test "the picture shows the air, the walls and the people at the playhead" {
  tab = open_hall(simple_hall())
  tab.type("Playhead", "535")
  expect tab.texts(css(".moment > *")) == ["Monday 08:55", "0.0° outside · heating off"]
  expect tab.texts(css(".scene text")) == ["0.0°", "walls 0.0°", "Main hall"]
  expect tab.count(css(".radiator.hot")) == 0 and tab.count(css(".visitors")) == 0

  tab.type("Playhead", "545")
  expect tab.texts(css(".scene text")) == ["1.0°", "walls 0.0°", "Main hall"]
  expect tab.count(css(".radiator.hot")) == 1
  expect tab.attribute(css(".scene .air"), "fill") == "rgb(119 158 211)"
  expect tab.attribute(css(".scene .walls"), "fill") == "rgb(112 152 208)"

  // The toddlers want 9°, which comes between their arrival and their leaving.
  tab.type("Playhead", "600")
  expect tab.count(css(".visitors.shivering")) == 1
  tab.type("Playhead", "655")
  expect tab.count(css(".visitors")) == 1 and tab.count(css(".visitors.shivering")) == 0
}

test "playing runs on past midnight, until it's paused or scrubbed" {
  tab = open_tab("/")
  tab.type("Playhead", "1380")
  tab.click("Play")
  wait(1040ms)
  tab.click("Pause")
  wait(1s)
  expect tab.texts(css(".moment strong")) == ["Tuesday 01:00"]

  tab.click("Play")
  tab.type("Playhead", "600")
  wait(1s)
  expect tab.texts(css(".moment strong")) == ["Tuesday 10:00"]
}

test "each room of the picture has its own temperature" {
  tab = open_hall(hall_with_stage())
  tab.type("Playhead", "600")
  expect tab.texts(css(".air-reading, .scene .name")) == ["7.2°", "Main hall", "15.0°", "Stage"]
}

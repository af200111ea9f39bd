expect round_down(17.96) == 17.9 and round_down(19.3) == 19.3 and round_down(-0.01) == -0.1
expect degrees_text(18.0) == "18°" and degrees_text(-2.5) == "-2.5°"

const hall = Model { lift: 12.0, soak: 1.0, walls: :stone }

test "the air gives heat to the walls and the outdoors" {
  // In a twelfth of an hour, the air loses (10 + 0.2 × 20) / 12 and the walls gain (10 / 12 − 0.25)
  // / 12.
  after = hall.drift(State { air: 20.0, wall: 10.0 }, 0.0, 1.0 / 12.0)
  expect after.air.is_near(18.8333, 0.0001) and after.wall.is_near(10.0486, 0.0001)
}

test "the air warms long before the walls do" {
  after = hall.warm_up(5.0, 5.0, 60)
  expect 12.0 < after.air < 12.5 and 5.0 < after.wall < 5.5
}

test "a room that's left on settles where its losses equal its heat" {
  // The walls and their leak in series pass 1 / (1 + 1 / 0.3) of the lead, and draughts take 0.2.
  expect hall.warm_up(0.0, 0.0, 60 * 24 * 30).air.is_near(12.0 / (0.3 / 1.3 + 0.2), 0.01)
}

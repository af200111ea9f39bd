import ./heat { round_down }

fn watch(room: Model, outside: Reading, from: Reading, minutes: Length) -> WarmUp {
  end = room.warm_up(to_float(from), to_float(outside), minutes).air
  WarmUp { outside, from, to: round_down(end + 0.05), minutes }
}

test "a short and a long warm-up give back the room that made them" {
  for (lift, soak) in [(8.0, 0.5), (12.0, 1.0), (22.0, 2.5)] {
    room = Model { lift, soak, walls: :brick }
    seen = [watch(room, 2.0, 7.0, 30), watch(room, 5.0, 8.0, 180)]
    found = fit(seen, :brick)
    expect found.lift.is_near(lift, lift * 0.05) and found.soak.is_near(soak, soak * 0.1)
    expect worst_miss(seen, found) < 0.1
  }
}

test "one warm-up is matched exactly, with the usual walls" {
  seen = [WarmUp { outside: 3.0, from: 8.0, to: 15.0, minutes: 47 }]
  found = fit(seen, :stone)
  expect found.soak == usual_soak and worst_miss(seen, found) < 0.001
}

test "warm-ups that disagree are split down the middle" {
  seen = [
    WarmUp { outside: 3.0, from: 8.0, to: 14.0, minutes: 60 },
    WarmUp { outside: 3.0, from: 8.0, to: 18.0, minutes: 60 },
  ]
  expect worst_miss(seen, fit(seen, :stone)).is_near(2.0, 0.001)
}

test "any warm-ups give a model that can be followed" (seen: List<WarmUp>, walls: Walls) {
  found = fit(seen[..min(seen.size, 4)], walls)
  expect 0.5 <= found.lift < 1000.0 and 0.2 <= found.soak <= 5.0
}

import ./helpers { off, on }

fn heated(switches: [Switch], began_on: Bool) -> List<Text> {
  run_day(switches, began_on).spans.map(span => span.label())
}

test "a day carries on as it began until its first switch" {
  expect heated([], false) == [] and heated([], true) == ["00:00–24:00"]
  expect heated([off(1), on(19)], false) == ["19:00–24:00"]
  expect heated([off(1), on(19)], true) == ["00:00–01:00", "19:00–24:00"]
  expect heated([off(0)], true) == [] and heated([on(0)], false) == ["00:00–24:00"]
}

test "a switch that finds the timer already that way changes nothing" {
  expect heated([on(6), on(8), off(12), off(14)], true) == ["00:00–12:00"]
}

expect lines([off(1), on(9), off(12), on(18)]) == ["Off 01:00", "On 09:00, off 12:00", "On 18:00"]

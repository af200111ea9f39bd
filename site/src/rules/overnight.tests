import ./helpers { read_clips }

fn notes_for(spans: [(Day, Str)]) -> List<Text> { overnight_notes(read_clips(spans)) }

test "heat that stops short of midnight, or only starts at it, needs no note" {
  expect notes_for([(:monday, "19:00-23:55"), (:tuesday, "00:00-01:00")]) == []
}

test "a night is named for the day that it follows" {
  expect notes_for([(:sunday, "23:55-00:00"), (:monday, "00:00-00:05")])
    == ["The heat stays on through Sunday night."]
}

test "heat that's ended by an off at 00:00 isn't said to last through the night" {
  spans: List<(Day, Str)> = [
    (:monday, "19:00-00:00"), (:wednesday, "19:00-00:00"), (:thursday, "00:00-00:00"),
    (:friday, "00:00-00:00"), (:saturday, "00:00-01:00"),
  ]
  expect notes_for(spans) == [
    "The heat stays on through Wednesday night, Thursday night and Friday night.",
    "On Monday night, the heat stays on until the next day's off at 00:00.",
  ]
}

test "seven nights are every night" {
  expect notes_for(Day.all.map(day => (day, "19:00-00:00")))
    == ["Every night, the heat stays on until the next day's off at 00:00."]
}

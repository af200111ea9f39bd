import ./helpers { off, on, read_clips }
import ./squeeze { propose }
import ./timer { Timer }
import ./week { Day }

const hourly = Timer { capacity: 8, step: :hour, blocks: :any_days }

// Heat costs a penny for so many minutes, and all of what's needed has to stay.
fn shaved(clips: [(Day, Str)], needed: [(Day, Str)], minutes_a_penny: Int = 1) -> Heating {
  program = propose(read_clips(clips), hourly)
  card = shave(
    Priced { program, pence: program.heating().minutes() / minutes_a_penny },
    heating => {
      is_allowed = read_clips(needed).without(heating) == Heating {}
      if is_allowed { heating.minutes() / minutes_a_penny } else { none }
    },
  )

  expect card.pence == card.program.heating().minutes() / minutes_a_penny
  card.program.heating()
}

test "ons are made later, offs earlier, and an on that nothing needs is dropped" {
  expect shaved([(:monday, "01:00-23:00"), (:friday, "03:00-04:00")], [(:monday, "12:30-14:00")])
    == read_clips([(:monday, "12:00-14:00")])
}

test "a group's times only move as far as all of its days allow" {
  needed: List<(Day, Str)> = [(:monday, "08:00-09:00"), (:friday, "11:00-12:00")]
  expect shaved([(:monday, "06:00-20:00"), (:friday, "06:00-20:00")], needed)
    == read_clips([(:monday, "08:00-12:00"), (:friday, "08:00-12:00")])
}

test "several steps are taken together where one saves less than a penny" {
  left = shaved([(:monday, "01:00-12:00")], [(:monday, "08:00-12:00")], minutes_a_penny: 240)
  expect left.minutes() / 240 == 1
}

expect moved([on(6), off(9)], on(6), 60) == [on(7), off(9)]
expect moved([on(6), off(7)], on(6), 60) == [off(7)]
expect moved([off(1), on(6), off(7), on(9)], off(7), 60) == [off(1), off(6), on(9)]
expect moved([off(0), on(23)], each(off(0), on(23)), 60) is none

test "an off at 00:00 is a step earlier on the night before" {
  expect shave_midnights(propose(read_clips([(:sunday, "19:00-00:00")]), hourly))
    == [read_clips([(:sunday, "19:00-23:00")])]
}

test "an on at the day's last step is a step later on the morning after" {
  program = propose(read_clips([(:sunday, "23:00-00:00"), (:monday, "00:00-05:00")]), hourly)
  expect shave_midnights(program) == [read_clips([(:monday, "00:00-05:00")])]
}

import ./helpers { heating_of, party_hall, span, varied_hall }
import ./week { Span }

test "a ticked day keeps its locked clip, and loses the others" {
  (pipes, morning) = (span("03:00-04:00"), span("05:00-12:00"))
  hall = Hall {
    ..party_hall(),
    clips: heating_of([(:monday, morning), (:tuesday, span("18:00-21:00"))]),
    locked: heating_of([(:tuesday, pipes)]),
  }

  after = copy_day(hall, :monday, [:tuesday]) else panic("nothing was copied")
  expect clips_of(after).on(:tuesday).spans == [pipes, morning] and after.locked == hall.locked
  expect copy_day(after, :monday, [:tuesday]) is none
}

test "a copy that only locks a clip is a change" {
  pipes = span("03:00-04:00")
  both = heating_of([(:monday, pipes), (:tuesday, pipes)])
  hall = Hall { ..party_hall(), clips: both, locked: heating_of([(:monday, pipes)]) }
  expect copy_day(hall, :monday, [:tuesday]) == Hall { ..hall, locked: both }
  expect copy_day(hall, :tuesday, [:monday]) is none
}

type Tick = bare | unlocked | locked

// What the timeline shows for each five minutes of a day.
fn ticks_of(hall: Hall, day: Day) -> List<Tick> {
  clips = clips_of(hall)
  List.filled_by(288, tick => {
    if hall.locked.on(day).is_on(5 * tick) { return :locked }
    if clips.on(day).is_on(5 * tick) { :unlocked } else { :bare }
  })
}

test "a copy matches one that's made five minutes at a time" (
  seed: u8,
  clips: List<(Day, Span)>?,
  locks: List<(Day, Span)>,
  from: Day,
  ticked: List<Day>,
) {
  hall = Hall {
    ..varied_hall(seed),
    clips: clips.map(it => heating_of(it)),
    locked: heating_of(locks),
  }

  before = Day.all.map(day => ticks_of(hall, day))
  var expected = copy before
  for day in ticked {
    for at, tick in before[Int(from)] {
      if before[Int(day)][at] != :locked { expected[Int(day)][at] = tick }
    }
  }

  copied = copy_day(hall, from, ticked)
  expect (copied is none) == (expected == before)
  after = copied else return
  expect Day.all.map(day => ticks_of(after, day)) == expected
  expect copy_day(after, from, ticked) is none
}

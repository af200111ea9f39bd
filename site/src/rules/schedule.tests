fn hours(start: Int, end: Int) -> Span { Span { start: start * 60, end: end * 60 } }

test "spans that touch are joined, and the others stay in order" {
  var schedule = Schedule()
  for span in [hours(18, 20), hours(6, 8), hours(12, 13), hours(8, 9)] { schedule.add(span) }
  expect schedule.spans == [hours(6, 9), hours(12, 13), hours(18, 20)]
  schedule.add(hours(12, 19))
  expect schedule.spans == [hours(6, 9), hours(12, 20)] and schedule.minutes() == 660
  schedule.remove(hours(6, 9))
  expect schedule.spans == [hours(12, 20)]
}

test "the heating is on at just the minutes that were added" (spans: List<Span>) {
  var schedule = Schedule()
  for span in spans { schedule.add(span) }
  for minute in 0..day_minutes by 5 {
    expect schedule.is_on(minute) == spans.any(span => span.start <= minute < span.end)
  }
}

test "two schedules are put together and taken apart minute by minute" (
  first: List<Span>,
  second: List<Span>,
) {
  var one = Schedule(), other = Schedule()
  for span in first { one.add(span) }
  for span in second { other.add(span) }
  (both, rest) = (one.plus(other), one.without(other))
  for minute in 0..day_minutes by 5 {
    expect both.is_on(minute) == (one.is_on(minute) or other.is_on(minute))
    expect rest.is_on(minute) == (one.is_on(minute) and not other.is_on(minute))
  }
}

expect Step.half.widen(Span { start: 595, end: 665 }) == Span { start: 570, end: 690 }
expect Step.hour.widen(hours(23, 24)) == hours(23, 24)

// The claims go by a step's minutes, and the caretaker goes by its label.
expect Step.all.map(step => (step.label, step.minutes))
  == [("5 minutes", 5), ("10 minutes", 10), ("15 minutes", 15), ("30 minutes", 30), ("1 hour", 60)]

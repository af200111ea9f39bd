expect Day.monday.previous() == :sunday and Day.sunday.previous() == :saturday
expect Day.sunday.next() == :monday and Day.monday.next() == :tuesday
expect tick_at(:tuesday, 60) == 300 and tick_at(:sunday, 1440) == week_ticks
expect Span { start: 425, end: 1440 }.label() == "07:05–24:00"
expect [45, 120, 135].map(length_text) == ["45 min", "2 h", "2 h 15 min"]

expect read_span("19:30", "21:00") == Span { start: 1170, end: 1260 }
expect read_span("00:00", "00:00") == Span { start: 0, end: 1440 }
expect read_span("", "21:00") fails SpanError.missing
expect read_span("19:30", "25:00") fails SpanError.missing
expect read_span("19:32", "21:00") fails SpanError.off_tick
expect read_span("19:30", "19:30") fails SpanError.backward
expect read_span("22:00", "01:00") fails SpanError.backward

test "a span reads back from its fields" (span: Span) {
  expect read_span(field_text(span.start), field_text(span.end)) == span
}

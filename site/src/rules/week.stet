// The days of a week that repeats, and the times within a day.
import json { Json }

pub table Day | label: Str  | short: Str {
  monday      | "Monday"    | "Mon"
  tuesday     | "Tuesday"   | "Tue"
  wednesday   | "Wednesday" | "Wed"
  thursday    | "Thursday"  | "Thu"
  friday      | "Friday"    | "Fri"
  saturday    | "Saturday"  | "Sat"
  sunday      | "Sunday"    | "Sun"
}

pub Day is Json

pub fn Day.previous(self) -> Day { Day.all[(Int(self) + 6) % 7] }

pub fn Day.next(self) -> Day { Day.all[(Int(self) + 1) % 7] }

// Everything happens on a tick of five minutes, which is also how often temperatures are forecast.
pub const tick_minutes = 5
pub const day_minutes = 24 * 60
pub const week_minutes = 7 * day_minutes
pub const day_ticks = day_minutes / tick_minutes
pub const week_ticks = 7 * day_ticks

// Minutes since midnight. The last one, 24:00, is the midnight that ends the day.
pub type Minute = Int where 0 <= it <= day_minutes and it % tick_minutes == 0

// How long some days are heated for in a week.
pub type WeekMinutes = Int where 0 <= it <= week_minutes

// Counts the ticks from the start of Monday.
pub fn tick_at(day: Day, minute: Minute) -> Int { Int(day) * day_ticks + minute / tick_minutes }

// A part of one day, which includes its start and not its end.
pub data Span { start: Minute, end: Minute } where start < end
pub Span is Json

pub fn Span.has(self, minute: Int) -> Bool { @start <= minute < @end }

// Spans that only touch don't meet.
pub fn Span.meets(self, other: Span) -> Bool { @start < other.end and other.start < @end }

pub fn Span.minutes(self) -> Int { @end - @start }

pub fn Span.label(self) -> Text { "{clock_text(@start)}–{clock_text(@end)}" }

pub fn clock_text(minute: Int) -> Text { "{(minute / 60).zero_pad(2)}:{(minute % 60).zero_pad(2)}" }

pub fn length_text(minutes: Int) -> Text {
  match (minutes / 60, minutes % 60) {
    (0, rest) => "{rest} min"
    (hours, 0) => "{hours} h"
    (hours, rest) => "{hours} h {rest} min"
  }
}

pub type SpanError = missing | off_tick | backward

pub table explain(error: SpanError) -> Str {
  :missing  => "Give both times, such as 19:30."
  :off_tick => "Use times whose minutes end in 0 or 5."
  :backward => "The end has to be after the start. To go past midnight, add the rest to the next day."
}

// Reads two times as a browser's time fields give them, where an end of 00:00 stands for 24:00.
pub fn read_span(start_text: Str, end_text: Str) -> Span {
  start = read_minute(start_text)
  typed_end = read_minute(end_text)
  end = if typed_end == 0 { day_minutes } else { typed_end }
  if end <= start { fail SpanError.backward }
  Span { start, end }
}

fn read_minute(text: Str) -> Minute {
  (hours_text, some(minutes_text)) = text.cut(':') else fail SpanError.missing
  hours = hours_text.parse_digits(10) else fail SpanError.missing
  minutes = minutes_text.parse_digits(10) else fail SpanError.missing
  if hours > 23 or minutes > 59 { fail SpanError.missing }
  Minute.of(hours * 60 + minutes) else fail SpanError.off_tick
}

// Writes a time for a browser's time field, which has no 24:00.
pub fn field_text(minute: Minute) -> Text { clock_text(minute % day_minutes) }

// When the heating is on. The caretaker's clips and the timer's settings are both kept this way.
import json { Json }
import ./week { Day, Minute, Span, day_minutes }

// How far apart the times are that a timer can be set to.
pub table Step | minutes: Int | label: Str {
  five         | 5            | "5 minutes"
  ten          | 10           | "10 minutes"
  quarter      | 15           | "15 minutes"
  half         | 30           | "30 minutes"
  hour         | 60           | "1 hour"
}

pub Step is Json

pub fn Step.suits(self, span: Span) -> Bool {
  span.start % @minutes == 0 and span.end % @minutes == 0
}

// Moves each end outward to the nearest step.
pub fn Step.widen(self, span: Span) -> Span {
  claim @suits(result)
  claim span.start - @minutes < result.start <= span.start
  claim span.end <= result.end < span.end + @minutes

  Span { start: span.start / @minutes * @minutes, end: span.end.ceil_div(@minutes) * @minutes }
}

// One day's heating.
pub type Schedule { pub readonly spans: List<Span> = [] }
  // The spans are in order and never touch, so on and off times take turns.
  // allow(slow-guard): A day has room for only 144 spans that don't touch.
  claim every later in 0..@spans.size {
    every earlier in 0..later { @spans[earlier].end < @spans[later].start }
  }

pub Schedule is Json

pub fn Schedule.new() -> Schedule { Schedule {} }

pub fn Schedule.is_on(self, minute: Int) -> Bool { @spans.any(span => span.has(minute)) }

pub fn Schedule.minutes(self) -> Int {
  claim result == @spans.sum(span => span.end - span.start) and 0 <= result <= day_minutes

  proof fits_in_a_day(self)
  @spans.sum(span => span.minutes())
}

// This is why no sum over a schedule can overflow.
pub proof fn fits_in_a_day(schedule: Schedule) {
  claim schedule.spans.size <= day_minutes
  claim 0 <= schedule.spans.sum(span => span.end - span.start) <= day_minutes

  prove every at, span in schedule.spans { at <= span.start }
  prove every at, next in schedule.spans {
    0 <= schedule.spans[..at].sum(span => span.end - span.start) <= next.start
  }
}

// Heating that's only on between two times lasts no longer than the time between them.
pub proof fn fits_between(schedule: Schedule, from: Int, to: Int) {
  require from <= to
  require every minute in 0..day_minutes {
    if schedule.is_on(minute) { from <= minute < to }
  }

  claim schedule.minutes() <= to - from

  prove every span in schedule.spans { schedule.is_on(span.start) and schedule.is_on(span.end - 1) }
  prove every at, next in schedule.spans {
    schedule.spans[..at].sum(span => span.end - span.start) <= next.start - from
  }
}

// Whether the heating is on from the start of a span to its end.
pub fn Schedule.covers(self, span: Span) -> Bool {
  @spans.any(own => own.start <= span.start and span.end <= own.end)
}

// Adds a span, and joins it to any that it touches.
pub fn Schedule.add(edit self, span: Span) {
  claim every minute: Int {
    @is_on(minute) == (old @is_on(minute) or span.start <= minute < span.end)
  }

  // Neither the span nor any heat that was unbroken ends up in pieces.
  claim @covers(span)
  claim every kept: Span {
    if old @covers(kept) { @covers(kept) }
  }

  var first = 0
  while first < @spans.size and @spans[first].end < span.start { first += 1 }
  var past = first
  while past < @spans.size and @spans[past].start <= span.end { past += 1 }

  joined = if first == past {
    span
  } else {
    Span { start: min(span.start, @spans[first].start), end: max(span.end, @spans[past - 1].end) }
  }

  @spans.replace_range(first, past, [joined])
}

pub fn Schedule.remove(edit self, span: Span) {
  claim every minute: Int {
    @is_on(minute)
      == (old @is_on(minute) and not (old @spans.has(span) and span.start <= minute < span.end))
  }

  at = @spans.find(span) else return
  @spans.remove(at)
}

// On whenever either of the two is.
pub fn Schedule.plus(self, other: Schedule) -> Schedule {
  claim every minute: Int {
    result.is_on(minute) == (@is_on(minute) or other.is_on(minute))
  }

  var both = copy self
  for span in other.spans { both.add(span) }
  both
}

// On whenever this one is and the other isn't.
pub fn Schedule.without(self, other: Schedule) -> Schedule {
  claim every minute: Int {
    result.is_on(minute) == (@is_on(minute) and not other.is_on(minute))
  }

  var rest = Schedule()
  for span in @spans {
    spec before = rest
    var start = span.start
    for next, hole in other.spans {
      invariant span.start <= start
      invariant every passed in other.spans[..next] {
        passed.end <= start or span.end <= passed.start
      }

      invariant every minute: Int {
        rest.is_on(minute)
          == (before.is_on(minute)
            or (span.has(minute) and minute < start and not other.is_on(minute)))
      }

      if hole.end <= start or span.end <= hole.start { continue }
      if start < hole.start { rest.add(Span { start, end: hole.start }) }
      start = hole.end
    }

    if start < span.end { rest.add(Span { start, end: span.end }) }
  }

  rest
}

// A schedule for each day, from Monday.
pub data Heating { days: [Schedule; 7] = [Schedule(); 7] }
pub Heating is Json

pub fn Heating.on(self, day: Day) -> edit Schedule { @days[Int(day)] }

pub fn Heating.minutes(self) -> Int { @days.sum(schedule => schedule.minutes()) }

pub fn Heating.plus(self, other: Heating) -> Heating {
  claim every day: Day {
    every minute: Int {
      result.on(day).is_on(minute) == (@on(day).is_on(minute) or other.on(day).is_on(minute))
    }
  }

  var both = Heating {}
  for at, schedule in @days { both.days[at] = schedule.plus(other.days[at]) }
  both
}

pub fn Heating.without(self, other: Heating) -> Heating {
  claim every day: Day {
    every minute: Int {
      result.on(day).is_on(minute) == (@on(day).is_on(minute) and not other.on(day).is_on(minute))
    }
  }

  var rest = Heating {}
  for at, schedule in @days { rest.days[at] = schedule.without(other.days[at]) }
  rest
}

pub fn Heating.within(self, other: Heating) -> Heating { @without(@without(other)) }

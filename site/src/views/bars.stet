// Boxes that are placed by time, in a parent whose width stands for a day.
import ../rules/schedule { Schedule }
import ../rules/week { Minute, Span, day_minutes, day_ticks, tick_minutes }

pub fn percent(minutes: Int) -> F64 { F64(minutes) * 100.0 / F64(day_minutes) }

// The minute that's under the pointer, when the handler's element stands for a day.
pub fn minute_under(event: PointerEvent) -> Minute {
  ticks = (event.x / max(event.width, 1.0) * F64(day_ticks)).round()
  ticks.to_int_clamped(0, day_ticks) * tick_minutes
}

pub view Bar(span: Span, children: view(), ...div) {
  <div class="bar" style.left="{percent(span.start)}%" style.width="{percent(span.minutes())}%" ...>
    children()
  </div>
}

// The clips are drawn over the timer's stripes, so that only its extra heat shows.
pub view HeatStrip(clips: Schedule, timer: Schedule) {
  <div class="strip">
    for at, span in timer.spans key at { <Bar span={span} class="extra"/> }
    for at, span in clips.spans key at { <Bar span={span} class="asked"/> }
  </div>
}

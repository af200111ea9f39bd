// Choosing, dragging and nudging clips. A drag saves nothing until it's let go.
import ../rules/schedule { Heating }
import ../rules/trim { Grip, trim }
import ../rules/week { Day, Minute, Span, day_minutes, tick_minutes }
import ./saved

pub data Hold { clip: Span, grip: Grip }

// `hold` is none while a new clip is being drawn. `before` is all the clips as the drag found them.
pub data Drag { day: Day, hold: Hold?, from: Minute, to: Minute, before: Heating }

pub fn Drag.span(self) -> Span? {
  if @hold is some(hold) {
    return trim(hold.clip, hold.grip, (@to - @from) / tick_minutes)
  }

  if @from == @to { none } else { Span { start: min(@from, @to), end: max(@from, @to) } }
}

var begun: Drag? = none
var chosen: (Day, Span)? = none

// A drag is over if the clips change under it, as by an undo or in another tab.
pub live drag: Drag? = if @begun is some(it) and it.before == saved.clips { it } else { none }

// The clips as they'd be if the drag were let go now.
pub live clips = if @drag is some(it) and it.span() is some(span) {
  replaced(it.before, it.day, it.hold?.clip, span)
} else {
  saved.clips
}

fn replaced(take heating: Heating, day: Day, clip: Span?, replacement: Span) -> Heating {
  if clip is some(span) { heating.on(day).remove(span) }
  heating.on(day).add(replacement)
  heating
}

pub fn selected_on(day: Day) -> Span? {
  (chosen_day, clip) = try @chosen
  if chosen_day == day and saved.clips.on(day).spans.has(clip) { clip } else { none }
}

pub fn select(day: Day, clip: Span) { @chosen = (day, clip) }

pub fn begin(day: Day, hold: Hold?, minute: Minute) {
  @chosen = hold.map(it => (day, it.clip))
  @begun = Drag { day, hold, from: minute, to: minute, before: saved.clips }
}

pub fn move_to(minute: Minute) {
  if edit @begun is some(it) and it.to != minute { it.to = minute }
}

pub fn cancel() { @begun = none }

pub fn let_go() {
  finished = copy @drag
  cancel()
  if finished is some(it) and it.span() is some(span) { put(it.day, it.hold?.clip, span) }
}

pub fn nudge(day: Day, clip: Span, grip: Grip, ticks: Int) {
  put(day, clip, trim(clip, grip, ticks))
}

// Adds an hour of heat from this minute, or the day's last hour.
pub fn add_at(day: Day, minute: Minute) {
  start = min(minute, day_minutes - 60)
  put(day, none, Span { start, end: start + 60 })
}

pub fn delete(day: Day, clip: Span) {
  var changed = copy saved.clips
  changed.on(day).remove(clip)
  saved.set_clips(changed)
}

// The new span may be joined to others, so what's selected is whichever clip it ends up in.
fn put(day: Day, clip: Span?, replacement: Span) {
  changed = replaced(saved.clips, day, clip, replacement)
  @chosen = changed.on(day).span_at(replacement.start).map(span => (day, span))
  if changed != saved.clips { saved.set_clips(changed) }
}

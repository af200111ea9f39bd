// Choosing, dragging, nudging and locking clips. A drag saves nothing until it's let go.
import ../rules/schedule { Heating }
import ../rules/trim { Grip, trim }
import ../rules/week { Day, Minute, Span, day_minutes, tick_minutes }
import ./saved

pub data Hold { clip: Span, grip: Grip }

// `hold` is none while a new clip is being drawn. `before` is the unlocked clips as the drag found
// them.
pub data Drag { day: Day, hold: Hold?, from: Minute, to: Minute, before: Heating }

pub fn Drag.span(self) -> Span? {
  if @hold is some(hold) {
    return trim(hold.clip, hold.grip, (@to - @from) / tick_minutes)
  }

  if @from == @to { none } else { Span { start: min(@from, @to), end: max(@from, @to) } }
}

var begun: Drag? = none
var chosen: (Day, Span)? = none
var chosen_before_press: (Day, Span)? = none

// A drag is over if the clips change under it, as by an undo or in another tab.
pub live drag: Drag? = if @begun is some(it) and it.before == saved.unlocked { it } else { none }

// The unlocked clips with the drag so far, which may have taken one over a locked clip.
pub live unlocked = if @drag is some(it) and it.span() is some(span) {
  replaced(it.before, it.day, it.hold?.clip, span)
} else {
  saved.unlocked
}

fn replaced(take heating: Heating, day: Day, clip: Span?, replacement: Span) -> Heating {
  if clip is some(span) { heating.on(day).remove(span) }
  heating.on(day).add(replacement)
  heating
}

// All of a day's clips in order, as its track shows them. Unlike `saved.clips`, this keeps a locked
// clip apart from an unlocked one that touches it.
pub fn clips_on(day: Day) -> List<Span> {
  (saved.unlocked.on(day).spans + saved.hall.locked.on(day).spans).sorted_by(clip => clip.start)
}

pub fn is_locked(day: Day, clip: Span) -> Bool { saved.hall.locked.on(day).spans.has(clip) }

pub fn selected_on(day: Day) -> Span? {
  (chosen_day, clip) = try @chosen
  if chosen_day == day and clips_on(day).has(clip) { clip } else { none }
}

pub fn select(day: Day, clip: Span) { @chosen = (day, clip) }

pub fn begin(day: Day, hold: Hold?, minute: Minute) {
  @chosen_before_press = @chosen
  @chosen = hold.map(it => (day, it.clip))
  if hold is some(it) and is_locked(day, it.clip) { return }
  @begun = Drag { day, hold, from: minute, to: minute, before: saved.unlocked }
}

pub fn move_to(minute: Minute) {
  if edit @begun is some(it) and it.to != minute { it.to = minute }
}

pub fn cancel() { @begun = none }

// A press that turns out to be a scroll hasn't chosen anything.
pub fn take_back() {
  cancel()
  @chosen = @chosen_before_press
}

pub fn let_go() {
  finished = copy @drag
  cancel()
  if finished is some(it) and it.span() is some(span) { put(it.day, it.hold?.clip, span) }
}

pub fn nudge(day: Day, clip: Span, grip: Grip, ticks: Int) {
  if is_locked(day, clip) { select(day, clip) } else { put(day, clip, trim(clip, grip, ticks)) }
}

// Adds an hour of heat from this minute, or the day's last hour.
pub fn add_at(day: Day, minute: Minute) {
  start = min(minute, day_minutes - 60)
  put(day, none, Span { start, end: start + 60 })
}

pub fn delete(day: Day, clip: Span) {
  var changed = copy saved.unlocked
  changed.on(day).remove(clip)
  saved.set_unlocked(changed)
}

pub fn toggle_lock(day: Day, clip: Span) {
  saved.set_lock(day, clip, not is_locked(day, clip))
  select_at(day, clip)
}

fn put(day: Day, clip: Span?, replacement: Span) {
  is_made = saved.set_unlocked(replaced(saved.unlocked, day, clip, replacement))

  // After a refusal, what's at that time may be a clip of another tab's.
  if is_made { select_at(day, replacement) } else { @chosen = clip.map(it => (day, it)) }
}

// A span may be joined to other clips or parted by a locked one. What's selected is the first
// unlocked clip that it ends up in, or else the locked one that has all of it.
fn select_at(day: Day, span: Span) {
  met = clips_on(day).filter(clip => clip.meets(span))
  @chosen = met.min_by(clip => is_locked(day, clip)).map(clip => (day, clip))
}

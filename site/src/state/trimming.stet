// Which clip is selected, and the changes that a key, a button or a finished drag makes to a clip.
import ../rules/schedule { Heating }
import ../rules/trim { Grip, trim }
import ../rules/week { Day, Minute, Span, day_minutes }
import ./saved

// The clip that was last selected. It may have gone since, which `selected_on` allows for.
pub var selection: (Day, Span)? = none

// Takes out a clip, if there is one, and adds its replacement.
pub fn replaced(take heating: Heating, day: Day, clip: Span?, replacement: Span) -> Heating {
  if clip is some(span) { heating.on(day).remove(span) }
  heating.on(day).add(replacement)
  heating
}

// All of a day's clips in order, as its track shows them. Unlike `saved.clips`, this keeps a locked
// clip apart from an unlocked one that touches it.
pub fn clips_on(day: Day) -> List<Span> {
  (saved.unlocked.on(day).spans + saved.hall.locked.on(day).spans).sorted_by(clip => clip.start)
}

pub fn is_locked(day: Day, clip: Span) -> Bool { saved.hall.locked.on(day).spans.has(clip) }

pub fn selected_on(day: Day) -> Span? {
  (its_day, clip) = try @selection
  if its_day == day and clips_on(day).has(clip) { clip } else { none }
}

pub fn select(day: Day, clip: Span) { @selection = (day, clip) }

pub fn set_selection(selection: (Day, Span)?) { @selection = selection }

pub fn nudge(day: Day, clip: Span, grip: Grip, ticks: Int) {
  if is_locked(day, clip) { select(day, clip) } else { put(day, clip, trim(clip, grip, ticks)) }
}

// Adds an hour of heat from this minute, or the day's last hour.
pub fn add_at(day: Day, minute: Minute) {
  start = min(minute, day_minutes - 60)
  put(day, none, Span { start, end: start + 60 })
}

pub fn delete(day: Day, clip: Span) {
  var changed = copy saved.unlocked
  changed.on(day).remove(clip)
  saved.set_unlocked(changed)
}

pub fn toggle_lock(day: Day, clip: Span) {
  saved.set_lock(day, clip, not is_locked(day, clip))
  select_at(day, clip)
}

// Saves a clip's replacement, or a new clip, and selects it.
pub fn put(day: Day, clip: Span?, replacement: Span) {
  is_made = saved.set_unlocked(replaced(saved.unlocked, day, clip, replacement))

  // After a refusal, what's at that time may be a clip of another tab's.
  if is_made { select_at(day, replacement) } else { @selection = clip.map(it => (day, it)) }
}

// A span may be joined to other clips or parted by a locked one. What's selected is the first
// unlocked clip that it ends up in, or else the locked one that has all of it.
fn select_at(day: Day, span: Span) {
  met = clips_on(day).filter(clip => clip.meets(span))
  @selection = met.min_by(clip => is_locked(day, clip)).map(clip => (day, clip))
}

// The hall as it's saved in the browser. Every change goes through here, so that it can be undone.
import storage
import extra/undo
import ../rules/cold { ColdBooking }
import ../rules/draft { clips_of, warm }
import ../rules/example
import ../rules/hall { Hall }
import ../rules/schedule { Heating }
import ../rules/week { Day, Span }

// Start over promises that it can be undone until the page is left, so no step is forgotten.
var history = undo.History<Hall>.new(max_steps: Int(u32.max_value()))
var is_sliding = false

// Whether the latest change was refused, because another tab had saved one that this hadn't heard
// of.
pub var was_refused = false

// This goes up with every change, including an undo and another tab's.
pub var version = 0

pub const refusal =
  "The hall had been changed in another tab, so your last change wasn't made. Try it again."

live store = storage.slot("village-hall", example.village_hall, on.outside_change: hear_other_tab())

// An undo after another tab's change would wipe that change out.
fn hear_other_tab() {
  @history.clear()
  @version += 1
}

pub live hall = @store.value
pub live is_unreadable = @store.is_unreadable
pub live can_undo = @history.can_undo()
pub live can_redo = @history.can_redo()

// All the clips, locked or not, and the part of them that can be trimmed.
pub live clips = clips_of(@hall)
pub live unlocked = @clips.without(@hall.locked)

// A change goes by the positions in the hall that's shown, so it can't be made to a newer one.
fn save(next: Hall) -> Bool {
  shown = copy @hall
  is_current = @store.change(it => {
    if it != shown { return false }
    it = copy next
    true
  })

  @was_refused = not is_current
  @version += 1
  is_current
}

// Returns false if the change is refused.
pub fn change(make_change: fn(edit Hall)) -> ignorable Bool {
  settle()
  is_made = slide(make_change)
  settle()
  is_made
}

// All of a slider's changes are one step to undo, until it's let go and `settle` is called.
pub fn slide(make_change: fn(edit Hall)) -> Bool {
  before = copy @hall
  var changed = copy before
  make_change(edit changed)
  if changed == before { return true }
  if not save(changed) { return false }
  if not @is_sliding { @history.record(before) }
  @is_sliding = true
  true
}

pub fn settle() { @is_sliding = false }

// From now on the clips are the caretaker's own, and stop following the bookings.
fn set_clips(clips: Heating) -> ignorable Bool { change(it => it.clips = copy clips) }

// Returns false if the change is refused. If the clips come out the same with the locked ones put
// back, nothing is saved, and any that follow the bookings still do.
pub fn set_unlocked(unlocked: Heating) -> ignorable Bool {
  with_locked = unlocked.plus(@hall.locked)
  with_locked == @clips or set_clips(with_locked)
}

// All the heat stays where it is, so the card doesn't change. That takes saving the clips too,
// since heat that's only in `locked` would go with its lock.
pub fn set_lock(day: Day, clip: Span, is_locked: Bool) {
  shown = copy @clips
  change(it => {
    it.clips = copy shown
    if is_locked { it.locked.on(day).add(clip) } else { it.locked.on(day).remove(clip) }
  })
}

pub fn follow_bookings(is_following: Bool) {
  if is_following { change(it => it.clips = none) } else { set_clips(@clips) }
}

pub fn warm_up(cold: ColdBooking) {
  room = @hall.rooms[cold.place.room]
  var warmer = copy @clips
  warm(edit warmer, cold.booking, room, room.model(), @hall)
  set_clips(warmer)
}

pub fn undo() {
  settle()
  var shown = copy @hall
  if @history.undo(edit shown) { _ = save(shown) }
}

pub fn redo() {
  settle()
  var shown = copy @hall
  if @history.redo(edit shown) { _ = save(shown) }
}

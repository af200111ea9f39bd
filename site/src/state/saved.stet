// The hall as it's saved in the browser. Every change goes through here, so that it can be undone.
import storage
import extra/undo
import ../rules/cold { ColdBooking }
import ../rules/draft { draft, warm }
import ../rules/example
import ../rules/hall { Hall }
import ../rules/schedule { Heating }

var history = undo.History<Hall>.new(max_steps: 200)
var is_sliding = false

live store = storage.slot("village-hall", example.village_hall, on.outside_change: hear_other_tab())

// An undo after another tab's change would wipe that change out.
fn hear_other_tab() { @history.clear() }

pub live hall = @store.value
pub live clips = @hall.clips else draft(@hall)
pub live is_unreadable = @store.is_unreadable
pub live can_undo = @history.can_undo()
pub live can_redo = @history.can_redo()

pub fn change(make_change: fn(edit Hall)) {
  settle()
  slide(make_change)
  settle()
}

// All of a slider's changes are one step to undo, until it's let go and `settle` is called.
pub fn slide(make_change: fn(edit Hall)) {
  var changed = copy @hall
  make_change(edit changed)
  if changed == @hall { return }
  if not @is_sliding { @history.record(@hall) }
  @is_sliding = true
  @store.set(changed)
}

pub fn settle() { @is_sliding = false }

// From now on the clips are the caretaker's own, and stop following the bookings.
pub fn set_clips(clips: Heating) { change(it => it.clips = copy clips) }

pub fn follow_bookings(is_following: Bool) {
  if is_following { change(it => it.clips = none) } else { set_clips(@clips) }
}

pub fn warm_up(cold: ColdBooking) {
  room = @hall.rooms[cold.place.room]
  var warmer = copy @clips
  warm(edit warmer, cold.booking, room, room.model(), @hall.weather)
  set_clips(warmer)
}

pub fn undo() {
  settle()
  var shown = copy @hall
  if @history.undo(edit shown) { @store.set(shown) }
}

pub fn redo() {
  settle()
  var shown = copy @hall
  if @history.redo(edit shown) { @store.set(shown) }
}

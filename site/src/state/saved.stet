// The hall as it's saved in the browser. Every change goes through here, so that it can be undone.
import storage
import extra/undo
import ../rules/draft { draft }
import ../rules/example
import ../rules/hall { Hall }
import ../rules/schedule { Heating }

var history = undo.History<Hall>.new(max_steps: 200)

// An undo after another tab's change would wipe that change out.
live store =
  storage.slot("village-hall", example.village_hall(), on.outside_change: @history.clear())

pub live hall = @store.value
pub live clips = @hall.clips else draft(@hall)
pub live can_undo = @history.can_undo()
pub live can_redo = @history.can_redo()

pub fn change(make_change: fn(edit Hall)) {
  var changed = copy @hall
  make_change(edit changed)
  if changed == @hall { return }
  @history.record(@hall)
  @store.set(changed)
}

// From now on the clips are the caretaker's own, and stop following the bookings.
pub fn set_clips(clips: Heating) { change(it => it.clips = copy clips) }

pub fn follow_bookings(is_following: Bool) {
  if is_following { change(it => it.clips = none) } else { set_clips(@clips) }
}

pub fn undo() {
  var shown = copy @hall
  if @history.undo(edit shown) { @store.set(shown) }
}

pub fn redo() {
  var shown = copy @hall
  if @history.redo(edit shown) { @store.set(shown) }
}

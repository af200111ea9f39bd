// Follows one press on the clips' track, from when the pointer lands until it's lifted. A press
// selects a clip at once, but a drag saves nothing until it's let go.
import ../rules/gesture { Gesture }
import ../rules/schedule { Heating }
import ../rules/trim { Grip, trim }
import ../rules/week { Day, Minute, Span, tick_minutes }
import ./saved
import ./trimming

pub data Hold { clip: Span, grip: Grip }

// `hold` is none while a new clip is being drawn. `before` is the unlocked clips as the drag found
// them.
pub data Drag { day: Day, hold: Hold?, from: Minute, to: Minute, before: Heating }

pub fn Drag.span(self) -> Span? {
  if @hold is some(hold) {
    return trim(hold.clip, hold.grip, (@to - @from) / tick_minutes)
  }

  if @from == @to { none } else { Span { start: min(@from, @to), end: max(@from, @to) } }
}

// `drag` is none if the press can't change a clip, as on a locked one or after Escape.
data Press { gesture: Gesture, selection_before: (Day, Span)?, drag: Drag? }

var press: Press? = none

// A pointerdown reaches the part of a clip that it's on, and then the track, which knows the time
// there. This carries the part from the one handler to the other, and is otherwise none.
var landed_on: Hold? = none

// A drag is over if the clips change under it, as by an undo or in another tab.
pub live drag: Drag? = if @press?.drag is some(it) and it.before == saved.unlocked {
  it
} else {
  none
}

// The unlocked clips with the drag so far, which may have taken one over a locked clip.
pub live unlocked = if @drag is some(it) and it.span() is some(span) {
  trimming.replaced(it.before, it.day, it.hold?.clip, span)
} else {
  saved.unlocked
}

pub fn land_on(clip: Span, grip: Grip) { @landed_on = Hold { clip, grip } }

// Returns false for any button but the main one, which begins nothing.
pub fn begin(event: PointerEvent, day: Day, minute: Minute) -> Bool {
  hold = @landed_on.take()
  if event.button != 0 { return false }

  // A locked clip starts no drag, so a second finger that lands on one takes over the first's.
  dragged = if hold is some(it) and trimming.is_locked(day, it.clip) {
    @press?.drag
  } else {
    Drag { day, hold, from: minute, to: minute, before: saved.unlocked }
  }

  @press = Press { gesture: :press(event), selection_before: trimming.selection, drag: dragged }
  trimming.set_selection(hold.map(it => (day, it.clip)))
  true
}

pub fn follow(event: PointerEvent, minute: Minute) {
  if edit @press is some(it) and it.gesture.is_by(event) {
    it.gesture.follow(event)
    match it.gesture {
      :press(_) => {}
      :drag(_) => if edit it.drag is some(dragged) and dragged.to != minute { dragged.to = minute }
      :swipe => take_back()
    }
  }
}

// Returns false if this pointer isn't the one that's pressing.
pub fn let_go(event: PointerEvent) -> Bool {
  if @press?.gesture.is_by(event) != true { return false }
  finished = copy @drag
  @press = none
  if finished is some(it) and it.span() is some(span) { trimming.put(it.day, it.hold?.clip, span) }
  true
}

// A press that turns out to be a scroll hasn't selected anything.
pub fn take_back() {
  if @press.take() is some(it) { trimming.set_selection(it.selection_before) }
}

// The pointer is still down, so lifting it goes on to give the selected clip the focus.
pub fn cancel_drag() {
  if edit @press is some(it) { it.drag = none }
}

// For a press that will never hear that it was let go. What it selected stays selected.
pub fn abandon() { @press = none }

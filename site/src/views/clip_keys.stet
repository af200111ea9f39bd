// What the keys do to the clip that has the focus, and where the focus goes afterward.
import ../rules/week { Span }
import ../state/playhead
import ../state/trimming

pub fn use_key(event: KeyEvent, clip: Span) {
  match event.key {
    "ArrowLeft" => move(clip, -1)
    "ArrowRight" => move(clip, 1)
    "Delete" | "Backspace" => delete(clip)
    "Enter" | " " => trimming.select(playhead.day, clip)
    else => return
  }

  // At midnight, playing would put the next day's clip under the keys.
  playhead.pause()
  event.prevent_default()
}

fn move(clip: Span, ticks: Int) {
  trimming.nudge(playhead.day, clip, :whole, ticks)
  focus_selected()
}

pub fn focus_selected() {
  Window.focus(if trimming.selected_on(playhead.day) is none { "clips" } else { "selected-clip" })
}

// The focus stays near, but on no clip, so that a key that's held deletes no more.
pub fn delete(clip: Span) {
  if trimming.is_locked(playhead.day, clip) { return trimming.select(playhead.day, clip) }
  trimming.delete(playhead.day, clip)
  Window.focus("clips")
}

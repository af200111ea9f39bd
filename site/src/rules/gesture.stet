// What a pointer that's down is doing, going by where it has been.

// How many pixels a press may slip by.
const mouse_leeway = 4.0
const finger_leeway = 10.0

// It's a press until it goes further than that. Then it's a drag, or else a swipe, which is for
// scrolling the page and is left to the browser.
pub type Gesture = press(first: PointerEvent) | drag(pointer_id: Int) | swipe

pub fn can_scroll(pointer: PointerEvent) -> Bool { pointer.touch or pointer.pen }

pub fn Gesture.is_by(self, event: PointerEvent) -> Bool {
  match self {
    :press(first) => event.id == first.id
    :drag(pointer_id) => event.id == pointer_id
    :swipe => false
  }
}

// The way that a press sets off decides what it is, wherever it goes afterward.
pub fn Gesture.follow(edit self, event: PointerEvent) {
  :press(first) = self else return
  if not @is_by(event) { return }

  (across, down) = (event.client_x - first.client_x, event.client_y - first.client_y)
  leeway = if first.touch { finger_leeway } else { mouse_leeway }

  // A browser's positions are inexact, so a slip of just the leeway can come out a hair over it.
  if across.hypot(down).round_to(2) <= leeway { return }

  // Chromium scrolls for an exact diagonal too.
  is_steep = (down.abs() - across.abs()).round_to(2) >= 0.0
  self = if can_scroll(first) and is_steep { :swipe } else { :drag(first.id) }
}

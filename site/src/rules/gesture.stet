// What a pointer that's down is doing, going by where it has been.

// How many pixels a press may slip by.
const mouse_leeway = 4.0
const finger_leeway = 10.0

// A swipe is for scrolling the page.
pub type Kind = press | drag | swipe

pub fn can_scroll(pointer: PointerEvent) -> Bool { pointer.touch or pointer.pen }

pub type Gesture { first: PointerEvent, pub readonly kind: Kind = :press }

pub fn Gesture.new(first: PointerEvent) -> Gesture { Gesture { first } }

pub fn Gesture.is_by(self, event: PointerEvent) -> Bool { event.id == @first.id }

// The way that a press sets off decides what it is, wherever it goes afterward.
pub fn Gesture.follow(edit self, event: PointerEvent) {
  if @kind != :press or not @is_by(event) { return }

  (across, down) = (event.client_x - @first.client_x, event.client_y - @first.client_y)
  leeway = if @first.touch { finger_leeway } else { mouse_leeway }

  // A browser's positions are inexact, so a slip of just the leeway can come out a hair over it.
  if across.hypot(down).round_to(2) <= leeway { return }

  // Chromium scrolls for an exact diagonal too.
  is_steep = (down.abs() - across.abs()).round_to(2) >= 0.0
  @kind = if can_scroll(@first) and is_steep { :swipe } else { :drag }
}

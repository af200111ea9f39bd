// What a pointer that's down is doing, going by where it has been.

// How many pixels a press may slip by.
const mouse_leeway = 4.0
const finger_leeway = 10.0

pub type Kind = press | drag

pub type Gesture { first: PointerEvent, pub readonly kind: Kind = :press }

pub fn Gesture.new(first: PointerEvent) -> Gesture { Gesture { first } }

pub fn Gesture.is_by(self, event: PointerEvent) -> Bool { event.id == @first.id }

// Once a press has gone too far it's never a press again, even if it comes back.
pub fn Gesture.follow(edit self, event: PointerEvent) {
  (across, down) = (event.client_x - @first.client_x, event.client_y - @first.client_y)
  leeway = if @first.touch { finger_leeway } else { mouse_leeway }

  // A browser's positions are inexact, so a slip of just the leeway can come out a hair over it.
  if across.hypot(down).round_to(2) > leeway { @kind = :drag }
}

// What dragging does to a clip.
import ./week { Span, day_minutes, tick_minutes }

// The part of a clip that's held.
pub type Grip = start | end | whole

// Moves that part by some ticks, or as far as it can go and leave a clip within the day.
pub fn trim(clip: Span, grip: Grip, ticks: Int) -> Span {
  require ticks.abs() <= day_minutes
  claim match grip {
    :start => result.end == clip.end
    :end => result.start == clip.start
    :whole => result.minutes() == clip.minutes()
  }

  // The part that's held never moves the wrong way or too far.
  spec moved = if grip == :end { result.end - clip.end } else { result.start - clip.start }
  claim min(0, 5 * ticks) <= moved <= max(0, 5 * ticks)

  // It only stops short at a midnight, or where the clip is as short as it can be.
  claim moved == 5 * ticks or match grip {
    :start => if ticks < 0 { result.start == 0 } else { result.minutes() == 5 }
    :end => if ticks < 0 { result.minutes() == 5 } else { result.end == 1440 }
    :whole => if ticks < 0 { result.start == 0 } else { result.end == 1440 }
  }

  minutes = ticks * tick_minutes
  match grip {
    :start => Span { ..clip, start: (clip.start + minutes).clamp(0, clip.end - tick_minutes) }
    :end => Span { ..clip, end: (clip.end + minutes).clamp(clip.start + tick_minutes, day_minutes) }
    :whole => {
      shift = minutes.clamp(-clip.start, day_minutes - clip.end)
      Span { start: clip.start + shift, end: clip.end + shift }
    }
  }
}

const morning = Span { start: 540, end: 660 }

expect trim(morning, :start, -3) == Span { start: 525, end: 660 }
expect trim(morning, :start, 100) == Span { start: 655, end: 660 }
expect trim(morning, :end, -100) == Span { start: 540, end: 545 }
expect trim(morning, :end, 288) == Span { start: 540, end: 1440 }
expect trim(morning, :whole, -288) == Span { start: 0, end: 120 }

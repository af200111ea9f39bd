// The moment of the week that the timeline is showing.
import ../rules/hall { Booking }
import ../rules/week { Day, Minute, day_minutes, day_ticks, tick_at, tick_minutes, week_ticks }
import ./plan

// Two hours pass in a second.
const milliseconds_a_tick = 1000.0 / 24.0

// The temperatures can be those of the clips as they're drawn, or of the timer that covers them.
pub table Source | label: Str {
  clips          | "My clips"
  timer          | "The timer"
}

pub var day = Day.monday
pub var minute: Minute = 9 * 60 + 30
pub var source = Source.clips
pub var is_playing = false

pub live tick = tick_at(@day, @minute)
pub live outlook = if @source == :clips { plan.by_clips } else { plan.by_timer }

// A day's 24:00 is the next day's 00:00.
pub live is_heating = if @minute == day_minutes {
  @outlook.heating.on(@day.next()).is_on(0)
} else {
  @outlook.heating.on(@day).is_on(@minute)
}

pub fn show_day(chosen: Day) { @day = chosen }

pub fn show_source(chosen: Source) { @source = chosen }

pub fn scrub_to(chosen: Int) {
  @is_playing = false
  @minute = chosen.clamp(0, day_minutes) / tick_minutes * tick_minutes
}

// Goes to a booking's start, as the timer would heat it.
pub fn show_booking(booking: Booking) {
  (@day, @source) = (booking.day, :timer)
  scrub_to(booking.span.start)
}

pub fn toggle_playing() { @is_playing = not @is_playing }

pub fn pause() { @is_playing = false }

task play {
  run while @is_playing

  var last_frame = await Window.next_frame()
  var unspent = 0.0
  loop {
    now = await Window.next_frame()

    // A hidden tab gets no frames, and shouldn't leap ahead when it's shown again.
    unspent += min(now - last_frame, 250.0)
    last_frame = now
    while unspent >= milliseconds_a_tick {
      unspent -= milliseconds_a_tick
      step_forward()
    }
  }
}

fn step_forward() {
  next = (@tick + 1) % week_ticks
  @day = Day.all[next / day_ticks]
  @minute = next % day_ticks * tick_minutes
}

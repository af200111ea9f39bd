// A day's switch times. The timer does whatever the last of them said, even if that was yesterday.
import ./schedule { Schedule }
import ./week { Span, clock_text, day_minutes, tick_minutes }

// The timer has no 24:00.
pub type SwitchTime = Int where 0 <= it < day_minutes and it % tick_minutes == 0

pub data Switch { minute: SwitchTime, is_on: Bool }

// They're in the order of the day, and no two are at the same time.
pub spec fn are_in_order(switches: [Switch]) -> Bool {
  every later in 0..switches.size {
    every earlier in 0..later { switches[earlier].minute < switches[later].minute }
  }
}

// Whether the timer is on at this minute of a day that began with it on, or with it off.
pub spec fn leave_on(switches: [Switch], began_on: Bool, minute: Int) -> Bool {
  switches.last_where(switch => switch.minute <= minute)?.is_on else began_on
}

// When the heat is on, on a day that has these switch times.
pub fn run_day(switches: [Switch], began_on: Bool) -> Schedule {
  proved require are_in_order(switches)
  claim every minute in 0..day_minutes {
    result.is_on(minute) == leave_on(switches, began_on, minute)
  }

  var heated = Schedule(), since: SwitchTime = 0, is_on = began_on
  for at, switch in switches {
    invariant since == (if at == 0 { 0 } else { switches[at - 1].minute })
    invariant is_on == (if at == 0 { began_on } else { switches[at - 1].is_on })
    invariant every minute in 0..day_minutes {
      heated.is_on(minute) == (minute < since and leave_on(switches, began_on, minute))
    }

    if is_on and since < switch.minute { heated.add(Span { start: since, end: switch.minute }) }
    (since, is_on) = (switch.minute, switch.is_on)
  }

  if is_on { heated.add(Span { start: since, end: day_minutes }) }
  heated
}

// The lines to read the settings from. An off shares its line with the on before it.
pub fn lines(switches: [Switch]) -> List<Text> {
  if switches.is_empty() { return ["Nothing to set"] }
  var written = List<Text>()
  for at, switch in switches {
    time = clock_text(switch.minute)
    if switch.is_on {
      written.push("On {time}")
    } else if at > 0 and switches[at - 1].is_on {
      written[written.size - 1].add(", off {time}")
    } else {
      written.push("Off {time}")
    }
  }

  written
}

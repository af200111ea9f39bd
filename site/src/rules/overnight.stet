// Says after which days the heat stays on, so that an on with no off doesn't look like a slip.
import ./schedule { Heating }
import ./week { Day, day_minutes }

pub fn overnight_notes(heating: Heating) -> List<Text> {
  left_on = Day.all.filter(day => heating.on(day).is_on(day_minutes - 1))
  through = left_on.filter(day => heating.on(day.next()).is_on(0))
  until_midnight = left_on.filter(day => not through.has(day))

  var notes = List<Text>()
  if not through.is_empty() {
    notes.push("The heat stays on through {name_nights(through)}.")
  }

  if not until_midnight.is_empty() {
    when = if until_midnight.size == 7 { "Every night" } else { "On {name_nights(until_midnight)}" }
    notes.push("{when}, the heat stays on until the next day's off at 00:00.")
  }

  notes
}

fn name_nights(days: [Day]) -> Text {
  if days.size == Day.all.size { return "every night" }
  var names = days.map(day => "{day.label} night")
  last = names.pop() else panic("there are no nights to name")
  if names.is_empty() { last } else { "{names.join(", ")} and {last}" }
}

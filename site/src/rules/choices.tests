import ./helpers { heating_of, span }
import ./switches { lines }

const saturday = 0b0100000
const sunday = 0b1000000

fn dance() -> Choices {
  clips = heating_of([(:saturday, span("19:00-00:00")), (:sunday, span("00:00-01:00"))])
  Choices(clips, Timer { capacity: 4, step: :hour, blocks: :any_days })
}

// Each choice's settings, and its hours in a week.
fn listed(days: DaySet, left_on: DaySet) -> List<(Text, Int)> {
  choices = dance()
  choices.for_group(days, left_on)
    .map(choice => (lines(choices.switches(choice, left_on)).join("; "), choice.minutes / 60))
}

test "a day whose clip runs until 24:00 always leaves the timer on" {
  expect dance().nights.size == 64 and dance().nights.all(left_on => (left_on & saturday) != 0)
}

test "a group's choices go by how its days begin and end" {
  expect listed(sunday, saturday) == [("Off 01:00", 1)]
  expect listed(sunday, saturday | sunday)
    == [("Nothing to set", 24), ("On 23:00", 24), ("Off 01:00; On 23:00", 2)]
  expect listed(saturday | sunday, saturday | sunday)
    == [("On 19:00", 29), ("Off 01:00; On 19:00", 11)]
}

test "days that end differently can only share a group that has nothing to set" {
  expect listed(saturday | sunday, saturday) == []
  expect listed(0b0100001, 0b0110000) == [("Nothing to set", 24)]
}

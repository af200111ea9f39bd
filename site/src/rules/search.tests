import ./grouping { Blocks }
import ./helpers { dance, read_clips }
import ./switches { lines }
import ./timer { Capacity }

// The steps are an hour.
fn found(clips: [(Day, Str)], capacity: Capacity, blocks: Blocks) -> List<Text> {
  groups = search(read_clips(clips), Timer { capacity, step: :hour, blocks }) else return []
  groups.map(group => "{grouping.label(group.days)}: {lines(group.switches).join("; ")}")
}

test "heat through midnight takes one on and one off" {
  expect found(dance, 2, :any_days) == ["Mon–Fri, Sun: Off 01:00", "Sat: On 19:00"]
}

test "an odd switch time can be used" {
  expect found(dance, 2, :five_and_two) == ["Mon–Fri: Off 00:00", "Sat, Sun: On 19:00"]
  expect found(dance, 3, :five_and_two) == ["Mon–Fri: Off 00:00", "Sat, Sun: Off 01:00; On 19:00"]
}

test "days that stay on and days that stay off share a group with nothing to set" {
  clips: List<(Day, Str)> = [
    (:friday, "09:00-12:00"), (:friday, "18:00-00:00"), (:saturday, "00:00-00:00"),
    (:sunday, "00:00-10:00"),
  ]
  expect found(clips, 4, :any_days)
    == ["Mon–Thu, Sat: Nothing to set", "Fri: On 09:00, off 12:00; On 18:00", "Sun: Off 10:00"]
}

test "of two programs that tie, the earlier days go together" {
  clips: List<(Day, Str)> = [
    (:monday, "09:00-10:00"), (:tuesday, "10:00-11:00"), (:wednesday, "11:00-12:00"),
  ]
  expect found(clips, 4, :any_days)
    == ["Mon, Tue: On 09:00, off 11:00", "Wed: On 11:00, off 12:00", "Thu–Sun: Nothing to set"]
}

test "nothing is found for clips that fill the week" {
  expect found(Day.all.map(day => (day, "00:00-00:00")), 20, :any_days) == []
}

import ./grouping { Blocks }
import ./helpers { heating_of, span }
import ./timer { Capacity }

fn settings(
  clips: Heating,
  capacity: Capacity,
  step: Step = :quarter,
  blocks: Blocks = :any_days,
) -> List<Text> {
  propose(clips, Timer { capacity, step, blocks }).groups.map(group => {
    "{grouping.label(group.days)}: {group.schedule.spans.map(span => span.label()).join(" ")}".trim()
  })
}

fn small_week() -> Heating {
  heating_of([
    (:monday, span("08:00-10:00")),
    (:monday, span("18:00-20:00")),
    (:wednesday, span("08:20-10:05")),
    (:saturday, span("13:00-17:00")),
  ])
}

test "a roomy timer follows the clips, to its nearest steps outside them" {
  expect settings(small_week(), 8) == [
    "Mon: 08:00–10:00 18:00–20:00",
    "Tue, Thu, Fri, Sun:",
    "Wed: 08:15–10:15",
    "Sat: 13:00–17:00",
  ]
}

test "days share their times when that's cheaper than heating through a gap" {
  // Sharing adds 2 h 30 min, and heating through Monday would add 8 h.
  expect settings(small_week(), 6)
    == ["Mon, Wed: 08:00–10:15 18:00–20:00", "Tue, Thu, Fri, Sun:", "Sat: 13:00–17:00"]

  // An odd switch time is no use without another.
  expect settings(small_week(), 7) == settings(small_week(), 6)
}

test "one on and one off time stretch over every clip, and idle days stay off" {
  expect settings(small_week(), 2) == ["Mon, Wed, Sat: 08:00–20:00", "Tue, Thu, Fri, Sun:"]
}

test "a timer with fixed blocks heats idle days too" {
  expect settings(small_week(), 6, step: :hour, blocks: :five_and_two)
    == ["Mon–Fri: 08:00–11:00 18:00–20:00", "Sat, Sun: 13:00–17:00"]
}

expect settings(Heating {}, 2) == ["Every day:"]

// The tests write some days as one bit for each, with Monday's the lowest.
fn bits_of(days: [Day]) -> Int { days.sum(day => 1 << Int(day)) }

// This shares nothing with `allows`, which is what the search asks.
fn can_make(blocks: Blocks, days: Int) -> Bool {
  match blocks {
    :any_days => true
    :days_in_a_row => Day.all.count(day => starts_run(days, Int(day))) == 1
    :five_and_two => days is 0b0011111 | 0b1100000 | 0b1111111
  }
}

fn has_bit(bits: Int, at: Int) -> Bool { at >= 0 and (bits >> at) % 2 == 1 }

fn starts_run(bits: Int, at: Int) -> Bool { has_bit(bits, at) and not has_bit(bits, at - 1) }

test "a program fits its timer and covers each clip" (clips: List<(Day, Span)>, timer: Timer) {
  program = propose(heating_of(clips), timer)
  heating = program.heating()
  expect program.switch_times() <= timer.capacity
  expect program.groups.all(group => can_make(timer.blocks, bits_of(group.days)))
  for (day, clip) in clips { expect heating.on(day).covers(clip) }
}

// The model below cuts a day into six slots, and writes a day's heating as one bit for each.
const slots = 6
const slot_minutes = 240

type Pattern = Int where 0 <= it < 64
type SmallCapacity = Int where 2 <= it <= 10

// Tries every pattern for the first day that's left, and gives it to every set of the other days
// that it covers. It knows nothing of gaps or groupings.
fn fewest_slots(needs: [Int], switch_times: Int, edit known: Map<(List<Int>, Int), Int>) -> Int {
  if needs.is_empty() { return 0 }
  if known.get((needs.map(need => need), switch_times)) is some(fewest) { return fewest }
  var fewest = 1000
  for pattern in 0..64 {
    all_slots = List.filled_by(slots, slot => slot)
    used = 2 * all_slots.count(slot => starts_run(pattern, slot))
    if used > switch_times or (needs[0] & ~pattern) != 0 { continue }
    for others in 0..(1 << (needs.size - 1)) {
      var left = List<Int>()
      for at, need in needs[1..] {
        if not has_bit(others, at) or (need & ~pattern) != 0 { left.push(need) }
      }

      heated = (needs.size - left.size) * all_slots.count(slot => has_bit(pattern, slot))
      fewest = min(fewest, heated + fewest_slots(left, switch_times - used, edit known))
    }
  }

  known[(needs.map(need => need), switch_times)] = fewest
  fewest
}

test "no program heats for less time" (needs: [Pattern; 7], capacity: SmallCapacity) {
  set_time_limit(120s)
  var clips = Heating {}
  for day in Day.all {
    for slot in 0..slots {
      if not has_bit(needs[Int(day)], slot) { continue }
      clips.on(day).add(Span { start: slot * slot_minutes, end: (slot + 1) * slot_minutes })
    }
  }

  program = propose(clips, Timer { capacity, step: :hour, blocks: :any_days })
  var known = Map<(List<Int>, Int), Int>()
  expect program.heating().minutes()
    == slot_minutes * fewest_slots(needs.map(need => Int(need)), capacity, edit known)
}

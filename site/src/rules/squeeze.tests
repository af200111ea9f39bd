import random
import ./grouping { Blocks }
import ./helpers { heating_of, span }
import ./timer { Capacity, most_switch_times }
import ./week { day_minutes }

fn settings(
  clips: Heating,
  capacity: Capacity,
  step: Step = :quarter,
  blocks: Blocks = :any_days,
) -> List<Text> {
  propose(clips, Timer { capacity, step, blocks }).groups.map(group => {
    "{grouping.label(group.days)}: {group.schedule.spans.map(span => span.label()).join(" ")}".trim()
  })
}

fn small_week() -> Heating {
  heating_of([
    (:monday, span("08:00-10:00")),
    (:monday, span("18:00-20:00")),
    (:wednesday, span("08:20-10:05")),
    (:saturday, span("13:00-17:00")),
  ])
}

test "a roomy timer follows the clips, to its nearest steps outside them" {
  expect settings(small_week(), 8) == [
    "Mon: 08:00–10:00 18:00–20:00",
    "Tue, Thu, Fri, Sun:",
    "Wed: 08:15–10:15",
    "Sat: 13:00–17:00",
  ]
}

test "days share their times when that's cheaper than heating through a gap" {
  // Sharing adds 2 h 30 min, and heating through Monday would add 8 h.
  expect settings(small_week(), 6)
    == ["Mon, Wed: 08:00–10:15 18:00–20:00", "Tue, Thu, Fri, Sun:", "Sat: 13:00–17:00"]

  // An odd switch time is no use without another.
  expect settings(small_week(), 7) == settings(small_week(), 6)
}

test "the shortest gap is the one to heat through, even by five minutes" {
  middle = each("09:25-10:00", "09:30-10:05")
  clips = heating_of(["08:00-09:00", middle, "10:30-11:00"].map(clip => (Day.monday, span(clip))))
  expect settings(clips, 4, step: :five)[0]
    == if middle == "09:25-10:00" {
      "Mon: 08:00–10:00 10:30–11:00"
    } else {
      "Mon: 08:00–09:00 09:30–11:00"
    }
}

test "one on and one off time stretch over every clip, and idle days stay off" {
  expect settings(small_week(), 2) == ["Mon, Wed, Sat: 08:00–20:00", "Tue, Thu, Fri, Sun:"]
}

test "a timer with fixed blocks heats idle days too" {
  expect settings(small_week(), 6, step: :hour, blocks: :five_and_two)
    == ["Mon–Fri: 08:00–11:00 18:00–20:00", "Sat, Sun: 13:00–17:00"]
}

expect settings(Heating {}, 2) == ["Every day:"]

test "a week with as many clips as there's room for fits the smallest timer" {
  var clips = Heating {}
  for day in Day.all {
    for start in 0..day_minutes by 10 { clips.on(day).add(Span { start, end: start + 5 }) }
  }

  expect settings(clips, 2, step: :five, blocks: :days_in_a_row) == ["Every day: 00:00–23:55"]
}

// The tests write some days as one bit for each, with Monday's the lowest.
fn bits_of(days: [Day]) -> Int { days.sum(day => 1 << Int(day)) }

// This shares nothing with `allows`, which is what the search asks.
fn can_make(blocks: Blocks, days: Int) -> Bool {
  match blocks {
    :any_days => true
    :days_in_a_row => Day.all.count(day => starts_run(days, Int(day))) == 1
    :five_and_two => days is 0b0011111 | 0b1100000 | 0b1111111
  }
}

fn has_bit(bits: Int, at: Int) -> Bool { at >= 0 and (bits >> at) % 2 == 1 }

fn starts_run(bits: Int, at: Int) -> Bool { has_bit(bits, at) and not has_bit(bits, at - 1) }

test "a program fits its timer and covers each clip" (clips: List<(Day, Span)>, timer: Timer) {
  program = propose(heating_of(clips), timer)
  heating = program.heating()
  expect program.switch_times() <= timer.capacity
  expect program.groups.all(group => can_make(timer.blocks, bits_of(group.days)))
  for (day, clip) in clips { expect heating.on(day).covers(clip) }
}

// The model below cuts a day into six slots, and writes a day's heating as one bit for each.
const slots = 6
const slot_minutes = 240

type Pattern = Int where 0 <= it < 64
type SmallCapacity = Int where 2 <= it <= 10

// Tries every pattern for the first day that's left, and gives it to every set of the other days
// that it covers. It knows nothing of gaps or groupings.
fn fewest_slots(needs: [Int], switch_times: Int, edit known: Map<(List<Int>, Int), Int>) -> Int {
  if needs.is_empty() { return 0 }
  if known.get((needs.map(need => need), switch_times)) is some(fewest) { return fewest }
  var fewest = 1000
  for pattern in 0..64 {
    all_slots = List.filled_by(slots, slot => slot)
    used = 2 * all_slots.count(slot => starts_run(pattern, slot))
    if used > switch_times or (needs[0] & ~pattern) != 0 { continue }
    for others in 0..(1 << (needs.size - 1)) {
      var left = List<Int>()
      for at, need in needs[1..] {
        if not has_bit(others, at) or (need & ~pattern) != 0 { left.push(need) }
      }

      heated = (needs.size - left.size) * all_slots.count(slot => has_bit(pattern, slot))
      fewest = min(fewest, heated + fewest_slots(left, switch_times - used, edit known))
    }
  }

  known[(needs.map(need => need), switch_times)] = fewest
  fewest
}

test "no program heats for less time" (needs: [Pattern; 7], capacity: SmallCapacity) {
  set_time_limit(120s)
  var clips = Heating {}
  for day in Day.all {
    for slot in 0..slots {
      if not has_bit(needs[Int(day)], slot) { continue }
      clips.on(day).add(Span { start: slot * slot_minutes, end: (slot + 1) * slot_minutes })
    }
  }

  program = propose(clips, Timer { capacity, step: :hour, blocks: :any_days })
  var known = Map<(List<Int>, Int), Int>()
  expect program.heating().minutes()
    == slot_minutes * fewest_slots(needs.map(need => Int(need)), capacity, edit known)
}

// The second model takes any clips and any timer. It knows nothing of gaps or groupings either.
// Each of its lists has the fewest minutes that 0 spans can do with, then at most 1, and so on.
const most_spans = most_switch_times / 2
const impossible = 1_000_000

// Goes through the day a step at a time, and tries both on and off wherever no clip needs heat.
fn fewest_for_group(clips: [(Day, Span)], days: Int, step: Int) -> List<Int> {
  own = clips.filter(((day, _)) => has_bit(days, Int(day)))
  var ending_off = List.filled(most_spans + 1, 0)
  var ending_on = List.filled(most_spans + 1, impossible)
  for start in 0..day_minutes by step {
    is_needed = own.any(((_, clip)) => clip.start < start + step and start < clip.end)
    for spans in reverse 0..=most_spans {
      ending_off[spans] = if is_needed {
        impossible
      } else {
        min(ending_off[spans], ending_on[spans])
      }

      if spans > 0 {
        ending_on[spans] = min(ending_on[spans], ending_off[spans - 1]) + step
      }
    }
  }

  day_count = Day.all.count(day => has_bit(days, Int(day)))
  List.filled_by(most_spans + 1, spans => min(ending_off[spans], ending_on[spans]) * day_count)
}

// Solves every set of days from the smaller ones, by trying each group that can be taken out of it,
// with each share of the spans.
fn fewest_minutes(clips: [(Day, Span)], step: Step, blocks: Blocks) -> List<Int> {
  alone = List.filled_by(128, days => fewest_for_group(clips, days, step.minutes))
  var fewest: List<List<Int>> = [List.filled(most_spans + 1, 0)]
  for days in 1..128 {
    var best = List.filled(most_spans + 1, impossible)
    for group in 1..=days {
      if (group & ~days) != 0 or not can_make(blocks, group) { continue }
      for spans in 0..=most_spans {
        for share in 0..=spans {
          best[spans] = min(best[spans], alone[group][share] + fewest[days - group][spans - share])
        }
      }
    }

    fewest.push(best)
  }

  fewest[127]
}

fn expect_fewest_minutes(clips: [(Day, Span)], step: Step, blocks: Blocks, capacities: [Capacity]) {
  fewest = fewest_minutes(clips, step, blocks)
  for capacity in capacities {
    program = propose(heating_of(clips), Timer { capacity, step, blocks })
    minutes = program.heating().minutes()
    expect minutes == fewest[capacity / 2]

    // No program with fewer switch times is as good.
    expect program.switch_times() == 2 * fewest.count(other => other > minutes)
  }
}

test "no program heats for less time, whatever the clips and the timer" (
  clips: List<(Day, Span)>,
  timer: Timer,
) {
  set_time_limit(120s)
  expect_fewest_minutes(clips, timer.step, timer.blocks, [timer.capacity])
}

// Generated spans are mostly long, and run together. These are short, so they leave many gaps.
fn busy_week(seed: Int) -> List<(Day, Span)> {
  var rng = random.new(seed)
  var clips = List<(Day, Span)>()
  for _ in 0..4 + rng.below(24) {
    start = 5 * rng.below(288)
    clips.push(
      (Day.all[rng.below(7)], Span { start, end: min(start + 5 + 5 * rng.below(30), 1440) })
    )
  }

  clips
}

test "no program heats a busy week for less time, on each kind of timer" {
  set_time_limit(120s)
  (step, blocks) = (each(Step.all), each(Blocks.all))
  for week in 0..10 {
    clips = busy_week(100 * step.minutes + 10 * Int(blocks) + week)
    expect_fewest_minutes(clips, step, blocks, [2, 3, 4, 7, 10, 14, 19, 20])
  }
}

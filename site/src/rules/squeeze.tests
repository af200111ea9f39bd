import random
import ./grouping { Blocks }
import ./helpers { heating_of, read_day, span }
import ./switches { lines }
import ./timer { Capacity, most_switch_times }
import ./week { day_minutes }

fn settings(
  clips: Heating,
  capacity: Capacity,
  step: Step = :quarter,
  blocks: Blocks = :any_days,
) -> List<Text> {
  propose(clips, Timer { capacity, step, blocks }).groups.map(group => {
    "{grouping.label(group.days)}: {lines(group.switches).join("; ")}"
  })
}

fn small_week() -> Heating {
  heating_of([
    (:monday, span("08:00-10:00")),
    (:monday, span("18:00-20:00")),
    (:wednesday, span("08:20-10:05")),
    (:saturday, span("13:00-17:00")),
  ])
}

test "a roomy timer follows the clips, to its nearest steps outside them" {
  expect settings(small_week(), 8) == [
    "Mon: On 08:00, off 10:00; On 18:00, off 20:00",
    "Tue, Thu, Fri, Sun: Nothing to set",
    "Wed: On 08:15, off 10:15",
    "Sat: On 13:00, off 17:00",
  ]
}

test "days share their times when that's cheaper than heating through a gap" {
  // Sharing adds 2 h 30 min, and heating through Monday would add 8 h.
  expect settings(small_week(), 6) == [
    "Mon, Wed: On 08:00, off 10:15; On 18:00, off 20:00",
    "Tue, Thu, Fri, Sun: Nothing to set",
    "Sat: On 13:00, off 17:00",
  ]

  // One more switch time would save nothing in this week, so it isn't used.
  expect settings(small_week(), 7) == settings(small_week(), 6)
}

test "the shortest gap is the one to heat through, even by five minutes" {
  middle = each("09:25-10:00", "09:30-10:05")
  clips = read_day(:monday, ["08:00-09:00", middle, "10:30-11:00"])
  expect settings(clips, 4, step: :five)[0]
    == if middle == "09:25-10:00" {
      "Mon: On 08:00, off 10:00; On 10:30, off 11:00"
    } else {
      "Mon: On 08:00, off 09:00; On 09:30, off 11:00"
    }
}

test "one on and one off time stretch over every clip, and idle days stay off" {
  expect settings(small_week(), 2)
    == ["Mon, Wed, Sat: On 08:00, off 20:00", "Tue, Thu, Fri, Sun: Nothing to set"]
}

test "a timer with fixed blocks heats idle days too" {
  expect settings(small_week(), 6, step: :hour, blocks: :five_and_two)
    == ["Mon–Fri: On 08:00, off 11:00; On 18:00, off 20:00", "Sat, Sun: On 13:00, off 17:00"]
}

expect settings(Heating {}, 2) == ["Every day: Nothing to set"]

test "a week with as many clips as there's room for fits the smallest timer" {
  var clips = Heating {}
  for day in Day.all {
    for start in 0..day_minutes by 10 { clips.on(day).add(Span { start, end: start + 5 }) }
  }

  expect settings(clips, 2, step: :five, blocks: :days_in_a_row)
    == ["Every day: On 00:00, off 23:55"]
}

// The tests write some days as one bit for each, with Monday's the lowest.
fn bits_of(days: [Day]) -> Int { days.sum(day => 1 << Int(day)) }

// This shares nothing with `Blocks.can_make`, which is what the search asks.
fn can_make(blocks: Blocks, days: Int) -> Bool {
  match blocks {
    :any_days => true
    :days_in_a_row => Day.all.count(day => starts_run(days, Int(day))) == 1
    :five_and_two => days is 0b0011111 | 0b1100000 | 0b1111111
  }
}

fn has_bit(bits: Int, at: Int) -> Bool { at >= 0 and (bits >> at) % 2 == 1 }

fn starts_run(bits: Int, at: Int) -> Bool { has_bit(bits, at) and not has_bit(bits, at - 1) }

test "a program fits its timer and covers each clip" (clips: List<(Day, Span)>, timer: Timer) {
  program = propose(heating_of(clips), timer)
  heating = program.heating()
  expect program.switch_times() <= timer.capacity
  expect program.groups.all(group => can_make(timer.blocks, bits_of(group.days)))
  for (day, clip) in clips { expect heating.on(day).covers(clip) }
}

// Both models rank a program by its minutes, then its switch times, and then its groups.
type Rank = (Int, Int, Int)

fn rank_proposed(clips: [(Day, Span)], timer: Timer) -> Rank {
  program = propose(heating_of(clips), timer)
  (program.heating().minutes(), program.switch_times(), program.groups.size)
}

// The first model takes any clips and any timer, and knows nothing of gaps. Each of its lists has
// the least cost with no switch times, then with one, and so on. A cost is 8 for each minute and 1
// for each group.
const impossible = 1_000_000

fn no_costs() -> List<Int> { List.filled(most_switch_times + 1, impossible) }

// What a group costs if its last switch is an off, if that's an on, and if it has none.
data GroupCosts { off: List<Int>, on: List<Int>, unswitched: Int }

// Goes through the day a step at a time, and tries an on, an off and no switch at each. `needs` has
// the days that need heat in each step, and `found_on` those that begin with the timer on.
fn cost_group(needs: [Int], days: Int, found_on: Int) -> GroupCosts {
  step_cost = 8 * day_minutes / needs.size
  all_on = step_cost * days.count_ones()
  var off = no_costs(), on = no_costs(), unswitched = 1
  for need in needs {
    for count in reverse 1..=most_switch_times {
      switched = if count == 1 { unswitched } else { min(off[count - 1], on[count - 1]) }
      off[count] = if (need & days) == 0 { min(off[count], switched) } else { impossible }
      on[count] = min(on[count], switched) + all_on
    }

    unswitched += step_cost * found_on.count_ones()
    if (need & days & ~found_on) != 0 { unswitched = impossible }
  }

  GroupCosts { off, on, unswitched }
}

// Tries every choice of the days that leave the timer on. For each, it solves every set of days
// from the smaller ones, by trying each group for the set's first day, with each share of the
// switches.
fn least_costs(clips: [(Day, Span)], step: Int, blocks: Blocks) -> List<Int> {
  needs = List.filled_by(day_minutes / step, at => {
    bits_of(Day.all.filter(day => {
      clips.any(
        ((own, clip)) => own == day and clip.start < (at + 1) * step and at * step < clip.end
      )
    }))
  })

  groups = List.filled_by(127, at => at + 1).filter(group => can_make(blocks, group))
  var known = Map<(Int, Int), GroupCosts>(), least = no_costs()
  for left_on in 0..128 {
    found_on = (2 * left_on) % 128 + left_on / 64
    var costs = List.filled(128, no_costs())
    costs[0][0] = 0
    for group in groups.sorted_by(group => -group.trailing_zeros()) {
      (found, left) = (found_on & group, left_on & group)
      if left != found and left != 0 and left != group { continue }
      if not known.has((group, found)) { known[(group, found)] = cost_group(needs, group, found) }
      own = known.get((group, found)) else panic("it was just put there")
      for share in 0..=most_switch_times {
        cost = if share == 0 {
          if left == found { own.unswitched } else { impossible }
        } else if left == group {
          own.on[share]
        } else if left == 0 {
          own.off[share]
        } else {
          impossible
        }

        if cost >= impossible { continue }
        for later in 0..128 by 2 << group.trailing_zeros() {
          if (later & group) != 0 { continue }
          for count in share..=most_switch_times {
            costs[later + group][count] =
              min(costs[later + group][count], costs[later][count - share] + cost)
          }
        }
      }
    }

    // A timer with no switch times at all is off.
    for count in (if left_on == 0 { 0 } else { 1 })..=most_switch_times {
      least[count] = min(least[count], costs[127][count])
    }
  }

  least
}

fn expect_fewest_minutes(clips: [(Day, Span)], step: Step, blocks: Blocks, capacities: [Capacity]) {
  costs = least_costs(clips, step.minutes, blocks)
  ranks = List.filled_by(costs.size, count => (costs[count] / 8, count, costs[count] % 8))
  for capacity in capacities {
    expect rank_proposed(clips, Timer { capacity, step, blocks }) == ranks[..=capacity].min()
  }
}

test "no program heats for less time, whatever the clips and the timer" (
  clips: List<(Day, Span)>,
  timer: Timer,
) {
  set_time_limit(120s)
  expect_fewest_minutes(clips, timer.step, timer.blocks, [timer.capacity])
}

// These days have six slots, with a bit for each. Many of them run into each other, and many tie.
type Pattern = Int where 0 <= it < 64
type SmallCapacity = Int where 2 <= it <= 10

fn slot_clips(needs: [Pattern; 7]) -> List<(Day, Span)> {
  var clips = List<(Day, Span)>()
  for day in Day.all {
    for slot in 0..6 {
      if has_bit(needs[Int(day)], slot) {
        clips.push((day, Span { start: slot * 240, end: (slot + 1) * 240 }))
      }
    }
  }

  clips
}

test "no program heats for less time" (needs: [Pattern; 7], capacity: SmallCapacity) {
  set_time_limit(120s)
  expect_fewest_minutes(slot_clips(needs), :hour, :any_days, [capacity])
}

// The second model doesn't choose the nights beforehand. It tries every program whose switches are
// at the start of a slot or at 23:00, and runs the timer. Here a day has a bit for each hour.
data Hours { switched: Int, heated: Int, switch_times: Int }

fn all_settings(capacity: Int) -> List<Hours> {
  var all: List<Hours> = [Hours { switched: 0, heated: 0, switch_times: 0 }]
  for hour in [0, 4, 8, 12, 16, 20, 23] {
    rest = (1 << 24) - (1 << hour)
    for before in all.filter(it => it.switch_times < capacity) {
      for heated in [before.heated | rest, before.heated & ~rest] {
        all.push(Hours {
          switched: before.switched | rest,
          heated,
          switch_times: before.switch_times + 1,
        })
      }
    }
  }

  all.sorted_by(it => it.switch_times)
}

// A week that has been run up to some day.
data Run { day: Int, began_on: Bool, is_on: Bool, minutes: Int, groups: List<Hours> }

fn run_rest(run: Run, needs: [Int], settings: [Hours], capacity: Int, edit best: Rank) {
  used = run.groups.sum(group => group.switch_times)
  at_best =
    (run.minutes + 60 * needs[run.day..].sum(hours => hours.count_ones()), used, run.groups.size)
  if at_best >= best { return }
  if run.day == 7 {
    if run.is_on == run.began_on and (used > 0 or not run.is_on) { best = at_best }
    return
  }

  // The day either joins one of the groups so far, or starts its own.
  need = needs[run.day]
  affordable = settings[..settings.partition_point(it => used + it.switch_times <= capacity)]
  for at, hours in run.groups + affordable {
    heated = if run.is_on { hours.heated | ((1 << 24) - 1 - hours.switched) } else { hours.heated }
    if (need & ~heated) != 0 { continue }
    var next = Run { ..run, day: run.day + 1, is_on: has_bit(heated, 23) }
    next.minutes += 60 * heated.count_ones()
    if at >= run.groups.size { next.groups.push(hours) }
    run_rest(next, needs, settings, capacity, edit best)
  }
}

test "no program of up to four switch times does better when it's run" (needs: [Pattern; 7]) {
  set_time_limit(120s)
  hours = needs.map(need => [0, 1, 2, 3, 4, 5].sum(slot => if has_bit(need, slot) {
    15 << (4 * slot)
  } else {
    0
  }))

  var best: Rank = (impossible, 0, 0)
  for capacity in 2..=4 {
    for is_on in [false, true] {
      monday = Run { day: 0, began_on: is_on, is_on, minutes: 0, groups: [] }
      run_rest(monday, hours, all_settings(capacity), capacity, edit best)
    }

    expect rank_proposed(slot_clips(needs), Timer { capacity, step: :hour, blocks: :any_days })
      == best
  }
}

// Generated spans are mostly long, and run together. These are short, so they leave many gaps.
fn busy_week(seed: Int) -> List<(Day, Span)> {
  var rng = random.new(seed)
  var clips = List<(Day, Span)>()
  for _ in 0..4 + rng.below(24) {
    start = 5 * rng.below(288)
    clips.push(
      (Day.all[rng.below(7)], Span { start, end: min(start + 5 + 5 * rng.below(30), 1440) })
    )
  }

  // Some nights have heat that runs through midnight, or that only reaches it from one side.
  for _ in 0..rng.below(4) {
    (day, evening, morning) = (Day.all[rng.below(7)], 5 * rng.below(40), 5 * rng.below(40))
    sides = rng.below(4)
    if sides != 0 {
      clips.push((day.previous(), Span { start: 1435 - evening, end: 1440 }))
    }

    if sides != 1 { clips.push((day, Span { start: 0, end: 5 + morning })) }
  }

  clips
}

test "no program heats a busy week for less time, on each kind of timer" {
  set_time_limit(120s)
  (step, blocks) = (each(Step.all), each(Blocks.all))
  for week in 0..10 {
    clips = busy_week(100 * step.minutes + 10 * Int(blocks) + week)
    expect_fewest_minutes(clips, step, blocks, [2, 3, 4, 5, 7, 10, 14, 19, 20])
  }
}

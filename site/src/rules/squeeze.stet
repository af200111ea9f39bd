// Squeezes a week of heating clips into the few switch times that a timer holds.
//
// The timer has to be on whenever a clip is, so the only way to save switch times is to heat more:
// by giving several days the same times, or by staying on through a gap between two clips. For one
// grouping of the days it's best to close the cheapest gaps first, and every grouping is tried.
import ./grouping { Grouping, can_group }
import ./schedule { Heating, Schedule, Step }
import ./timer { Group, Program, Timer, count_switch_times }
import ./week { Day, Span }

// No clip is cut short or left out, on any day of its group.
pub spec fn serves(groups: [Group], clips: Heating) -> Bool {
  every group in groups {
    every day in group.days {
      every clip in clips.on(day).spans { group.schedule.covers(clip) }
    }
  }
}

// The timer only comes on for a clip of one of the group's days, less than a step before it starts,
// and it goes off less than a step after one ends. So a group that has no clips stays off.
spec fn hugs(schedule: Schedule, days: [Day], clips: Heating, step: Step) -> Bool {
  every span in schedule.spans {
    starts_for_a_clip(span.start, days, clips, step)
      and ends_for_a_clip(span.end, days, clips, step)
  }
}

spec fn starts_for_a_clip(on: Int, days: [Day], clips: Heating, step: Step) -> Bool {
  any day in days {
    any clip in clips.on(day).spans { on <= clip.start < on + step.minutes }
  }
}

spec fn ends_for_a_clip(off: Int, days: [Day], clips: Heating, step: Step) -> Bool {
  any day in days {
    any clip in clips.on(day).spans { off - step.minutes < clip.end <= off }
  }
}

spec fn is_thrifty(groups: [Group], clips: Heating, step: Step) -> Bool {
  every group in groups { hugs(group.schedule, group.days, clips, step) }
}

// Finds the program that covers every clip with the fewest minutes of heating.
pub fn propose(clips: Heating, timer: Timer) -> Program {
  claim result.timer == timer
  claim serves(result.groups, clips)
  claim is_thrifty(result.groups, clips, timer.step)

  // There's always a proposal, however many clips there are and however small the timer is.
  claim never panics
  claim terminates

  var best = fit(grouping.whole_week(), clips, timer) else panic("one group always fits")
  for candidate in grouping.all {
    if not timer.blocks.allows(candidate) { continue }
    program = fit(candidate, clips, timer) else continue
    if rank(program) < rank(best) { best = program }
  }

  best
}

// The squeeze never takes heat away: at any minute when a clip is on, so is the timer.
pub proof fn keeps_the_heat_on(clips: Heating, timer: Timer, day: Day, minute: Int) {
  claim if clips.on(day).is_on(minute) { propose(clips, timer).heating().on(day).is_on(minute) }
}

// Of two programs that heat for as long, the better is the one that's less trouble to set.
fn rank(program: Program) -> (Int, Int, Int) {
  // The sum can't overflow, which `propose` relies on.
  prove every group in program.groups {
    0 <= group.days.size * group.schedule.minutes() <= 7 * 1440
  }

  minutes = program.groups.sum(group => group.days.size * group.schedule.minutes())
  (minutes, program.switch_times(), program.groups.size)
}

// Returns none if the timer can't give even one span to each group that needs heat.
fn fit(candidate: Grouping, clips: Heating, timer: Timer) -> Program? {
  proved require every days in candidate.groups { can_group(timer.blocks, days) }
  claim if result is some(program) { program.timer == timer and serves(program.groups, clips) }
  claim if result is some(program) { is_thrifty(program.groups, clips, timer.step) }
  claim if candidate.groups.size == 1 { result is not none }

  var groups =
    candidate.groups.map(days => Group { days, schedule: combine(days, clips, timer.step) })
  while count_switch_times(groups) > timer.capacity {
    invariant groups.map(group => group.days) == candidate.groups
    invariant every group in groups { group.schedule.is_on_steps(timer.step) }
    invariant serves(groups, clips) and is_thrifty(groups, clips, timer.step)
    decreases groups.sum(group => group.schedule.spans.size)

    gap = try cheapest_gap(groups)
    groups[gap.group].schedule.add(gap.span)
  }

  Program(timer, groups)
}

// Lays these days' clips over each other, on the timer's steps.
fn combine(days: [Day], clips: Heating, step: Step) -> Schedule {
  claim result.is_on_steps(step) and hugs(result, days, clips, step)
  claim every day in days {
    every clip in clips.on(day).spans { result.covers(clip) }
  }

  var combined = Schedule()
  for day in days {
    for clip in clips.on(day).spans { combined.add(step.widen(clip)) }
  }

  combined
}

// The time between two of a group's spans, and the minutes a week that it would add to heat
// through.
data Gap { group: Size, span: Span, extra_minutes: Int }

fn cheapest_gap(groups: [Group]) -> Gap? {
  claim if result is none {
    every group in groups { group.schedule.spans.size <= 1 }
  }

  claim if result is some(gap) {
    gap.group < groups.size and every step: Step {
      if groups[gap.group].schedule.is_on_steps(step) { step.suits(gap.span) }
    }
  }

  claim if result is some(gap) { groups[gap.group].schedule.has_gap(gap.span) }

  var cheapest: Gap? = none
  for at, group in groups {
    spans = group.schedule.spans
    for next in 1..spans.size {
      span = Span { start: spans[next - 1].end, end: spans[next].start }
      extra_minutes = span.minutes() * group.days.size
      if cheapest is some(known) and known.extra_minutes <= extra_minutes { continue }
      cheapest = Gap { group: at, span, extra_minutes }
    }
  }

  cheapest
}

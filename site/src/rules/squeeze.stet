// Squeezes a week of heating clips into the few switch times that a timer holds.
//
// The timer has to be on whenever a clip is, so the only way to save switch times is to heat more:
// by giving several days the same times, or by staying on through a gap or a night. `search` finds
// the best way, and nothing that's claimed here relies on it, since its answer is checked.
import ./schedule { Heating, Step, fits_between }
import ./search { search }
import ./switches { Switch }
import ./timer { Group, Program, Timer }
import ./week { Day, Span, day_minutes }

// No clip is cut short or left out.
pub spec fn serves(heating: Heating, clips: Heating) -> Bool {
  every day: Day {
    every minute: Int {
      if clips.on(day).is_on(minute) { heating.on(day).is_on(minute) }
    }
  }
}

// The timer only comes on for a clip of one of the group's days, less than a step before it starts,
// or else at the day's last step. It goes off less than a step after one ends, or else at 00:00.
spec fn is_thrifty(groups: [Group], clips: Heating, step: Step) -> Bool {
  every group in groups {
    every switch in group.switches {
      if switch.is_on {
        switch.minute == 1440 - step.minutes
          or starts_for_a_clip(switch.minute, group.days, clips, step)
      } else {
        switch.minute == 0 or ends_for_a_clip(switch.minute, group.days, clips, step)
      }
    }
  }
}

spec fn starts_for_a_clip(on: Int, days: [Day], clips: Heating, step: Step) -> Bool {
  any day in days {
    any clip in clips.on(day).spans { on <= clip.start < on + step.minutes }
  }
}

spec fn ends_for_a_clip(off: Int, days: [Day], clips: Heating, step: Step) -> Bool {
  any day in days {
    any clip in clips.on(day).spans { off - step.minutes < clip.end <= off }
  }
}

spec fn has_no_clips(clips: Heating) -> Bool {
  every day: Day { clips.on(day).spans.is_empty() }
}

// Every day's clips are within this time of day.
spec fn holds_all(span: Span, clips: Heating) -> Bool {
  every day: Day {
    every clip in clips.on(day).spans { span.start <= clip.start and clip.end <= span.end }
  }
}

// An on with no off never leaves the heat running away. With no clips there's no heat, and
// otherwise there are no more minutes than from heating every day between any two steps that have
// all the clips.
spec fn is_within_one_span(heating: Heating, clips: Heating, step: Step) -> Bool {
  (not has_no_clips(clips) or heating.minutes() == 0) and every span: Span {
    if step.suits(span) and holds_all(span, clips) { heating.minutes() <= 7 * span.minutes() }
  }
}

// Finds the program that covers every clip with the fewest minutes of heating.
pub fn propose(clips: Heating, timer: Timer) -> Program {
  claim result.timer == timer
  claim serves(result.heating(), clips)
  claim is_thrifty(result.groups, clips, timer.step)
  claim is_within_one_span(result.heating(), clips, timer.step)

  // There's always a proposal, however many clips there are and however small the timer is.
  claim never panics
  claim terminates

  // The plain program is the best there is when the timer has to be on all week.
  plain = treat_days_alike(clips, timer)
  to_beat = rank(plain)
  groups = search(clips, timer) else return plain
  found = Program.checked(timer, groups) else return plain
  if follows_clips(found, clips) and rank(found) < to_beat { found } else { plain }
}

// The squeeze never takes heat away: at any minute when a clip is on, so is the timer.
pub proof fn keeps_the_heat_on(clips: Heating, timer: Timer, day: Day, minute: Int) {
  claim if clips.on(day).is_on(minute) { propose(clips, timer).heating().on(day).is_on(minute) }
}

// Of two programs that heat for as long, the better is the one that's less trouble to set.
fn rank(program: Program) -> (Int, Int, Int) {
  (program.heating().minutes(), program.switch_times(), program.groups.size)
}

// Heats every day from the earliest start of any clip to the latest end, which any timer can do.
fn treat_days_alike(clips: Heating, timer: Timer) -> Program {
  claim result.timer == timer and is_thrifty(result.groups, clips, timer.step)
  claim if result.heating() returns heating {
    serves(heating, clips) and is_within_one_span(heating, clips, timer.step)
  }

  outer = outer_span(clips, timer.step)
  switches: List<Switch> = match outer {
    none => []
    some(span) => {
      on = Switch { minute: span.start, is_on: true }
      if span.end < day_minutes {
        [on, Switch { minute: span.end, is_on: false }]
      } else if span.start > 0 {
        [Switch { minute: 0, is_on: false }, on]
      } else {
        [on]
      }
    }
  }

  program = Program(timer, [Group { days: Day.all, switches }])
  spec (from, to) = (outer?.start else 0, outer?.end else 0)
  proof if program.heating() returns heating {
    prove every day: Day {
      every minute in 0..day_minutes { heating.on(day).is_on(minute) == (from <= minute < to) }
    }

    prove every day: Day { heating.on(day).minutes() <= to - from } by {
      fits_between(heating.on(day), from, to)
    }
  }

  program
}

// The least time of day, on the timer's steps, that has every day's clips in it.
fn outer_span(clips: Heating, step: Step) -> Span? {
  claim (result is none) == has_no_clips(clips)
  claim if result is some(span) { step.suits(span) and holds_all(span, clips) }
  claim if result is some(span) {
    starts_for_a_clip(span.start, Day.all, clips, step)
      and ends_for_a_clip(span.end, Day.all, clips, step)
  }

  all = clips.days.flat_map(schedule => copy schedule.spans)
  first = try all.min_by(clip => clip.start)
  last = try all.max_by(clip => clip.end)
  step.widen(Span { start: first.start, end: last.end })
}

fn follows_clips(program: Program, clips: Heating) -> Bool {
  claim if result { serves(program.heating(), clips) }
  claim if result { is_thrifty(program.groups, clips, program.timer.step) }

  heating = program.heating()
  Day.all.all(day => clips.on(day).spans.all(clip => heating.on(day).covers(clip)))
    and program.groups.all(group => {
      group.switches.all(switch => has_a_reason(switch, group.days, clips, program.timer.step))
    })
}

fn has_a_reason(switch: Switch, days: [Day], clips: Heating, step: Step) -> Bool {
  at_midnight = if switch.is_on { day_minutes - step.minutes } else { 0 }
  switch.minute == at_midnight or days.any(day => clips.on(day).spans.any(clip => {
    switch.minute == if switch.is_on { step.widen(clip).start } else { step.widen(clip).end }
  }))
}

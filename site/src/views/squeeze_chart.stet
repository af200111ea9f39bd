// The week's days, gathered into their groups. They slide to their new places as the groups change.
import ../rules/timer { Program }
import ../rules/week { Day, clock_text, length_text }
import ../state/plan
import ./bars { HeatStrip }

// These are in rems. The rows and the gaps between groups share the chart's height.
const height = 16.0
const gap = 0.55

fn row_height(program: Program) -> F64 { (height - gap * F64(program.groups.size - 1)) / 7.0 }

fn row_top(program: Program, day: Day) -> F64 {
  group = program.group_of(day)
  rows_above = program.groups[..group].sum(earlier => earlier.days.size)
    + program.groups[group].days.count(other => Int(other) < Int(day))
  F64(rows_above) * row_height(program) + F64(group) * gap
}

pub view SqueezeChart() {
  live extra = plan.by_timer.heating.minutes() - plan.clips.minutes()

  <h2>"The squeeze"</h2>
  <p class="summary">
    "Your clips ask for " <b class="asked">{length_text(plan.clips.minutes())}</b> " of heat. "
    if @extra == 0 {
      "The timer can follow them exactly."
    } else {
      "To cover them all, the timer has to stay on for another "
      <b class="extra">{length_text(@extra)}</b> "."
    }
  </p>
  <div class="hours" aria-hidden="true">
    for hour in 0..24 by 3 { <span>{clock_text(hour * 60)}</span> }
  </div>
  <div class="rows" style.height="{height}rem">
    for day in Day.all key day {
      <div
        class="day-row"
        style.top="{row_top(plan.program, day)}rem"
        style.height="{row_height(plan.program)}rem"
      >
        <span>{day.short}</span>
        <HeatStrip clips={plan.clips.on(day)} timer={plan.by_timer.heating.on(day)}/>
      </div>
    }
  </div>
}

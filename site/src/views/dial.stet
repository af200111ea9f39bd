// One group's settings, as a clockwork timer's dial and as times to read off.
import math { tau }
import ../rules/grouping
import ../rules/schedule { Heating }
import ../rules/switches { lines }
import ../rules/timer { Group }
import ../rules/week { Span, day_minutes }

pub view Dial(group: Group, heating: Heating) {
  // Days that begin with the timer on get more heat than the others, which is drawn fainter.
  schedules = group.days.map(day => heating.on(day))
  least = schedules.min_by(schedule => schedule.minutes()) else return
  most = schedules.max_by(schedule => schedule.minutes()) else return

  <figure class="dial" class.idle={group.switches.is_empty()}>
    <svg viewBox="-64 -64 128 128" aria-hidden="true">
      <circle class="case" r="62"/>
      <g class="ring">
        <circle class="unset" r="52"/>
        if most != least and most.spans.first() is some(span) { <Arc span={span} is_faint={true}/> }
        for at, span in least.spans key at { <Arc span={span} is_faint={false}/> }
        <circle class="slots" r="52" pathLength="96"/>
      </g>
      <circle class="face" r="44"/>
      for hour in 0..24 by 3 {
        angle = tau * F64(hour) / 24.0
        <text x={34.0 * angle.sin()} y={3.5 - 34.0 * angle.cos()}>"{hour}"</text>
      }
      <circle class="knob" r="19"/>
      <rect class="grip" x="-3.5" y="-19" width="7" height="38" rx="3"/>
    </svg>
    <figcaption>
      <strong>{grouping.label(group.days)}</strong>
      for at, line in lines(group.switches) key at { <span>{line}</span> }
    </figcaption>
  </figure>
}

view Arc(span: Span, is_faint: Bool) {
  <circle
    class={if is_faint { "sometimes" } else { "set" }}
    r="52"
    pathLength={day_minutes}
    stroke-dasharray="{span.minutes()} {day_minutes}"
    stroke-dashoffset={-span.start}
  />
}

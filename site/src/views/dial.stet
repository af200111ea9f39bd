// One group's settings, as a clockwork timer's dial and as times to read off.
import math { tau }
import ../rules/grouping
import ../rules/schedule { Heating }
import ../rules/switches { lines }
import ../rules/timer { Group }
import ../rules/week { day_minutes }

pub view Dial(group: Group, heating: Heating) {
  // The ring has the heat that all of the group's days get.
  shared = group.days.map(day => heating.on(day)).min_by(schedule => schedule.minutes()) else return

  <figure class="dial" class.idle={group.switches.is_empty()}>
    <svg viewBox="-64 -64 128 128" aria-hidden="true">
      <circle class="case" r="62"/>
      <g class="ring">
        <circle class="unset" r="52"/>
        for at, span in shared.spans key at {
          <circle
            class="set"
            r="52"
            pathLength={day_minutes}
            stroke-dasharray="{span.minutes()} {day_minutes}"
            stroke-dashoffset={-span.start}
          />
        }
        <circle class="slots" r="52" pathLength="96"/>
      </g>
      <circle class="face" r="44"/>
      for hour in 0..24 by 3 {
        angle = tau * F64(hour) / 24.0
        <text x={34.0 * angle.sin()} y={3.5 - 34.0 * angle.cos()}>"{hour}"</text>
      }
      <circle class="knob" r="19"/>
      <rect class="grip" x="-3.5" y="-19" width="7" height="38" rx="3"/>
    </svg>
    <figcaption>
      <strong>{grouping.label(group.days)}</strong>
      for at, line in lines(group.switches) key at { <span>{line}</span> }
    </figcaption>
  </figure>
}

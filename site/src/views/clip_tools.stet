// The buttons above the clips' track, most of which are for the clip that's selected.
import icons { Icon }
import ../rules/trim { Grip }
import ../rules/week { Minute, Span, clock_text }
import ../state/playhead
import ../state/pressing
import ../state/saved
import ../state/trimming
import ./clip_keys { delete }
import ./copy_day { CopyDay, CopyStatus }

pub view ClipTools() {
  <div class="tools">
    <div class="day-tools">
      <button class="small" on.click={trimming.add_at(playhead.day, playhead.minute)}>
        <Icon name={icons.plus}/>"Add a clip"
      </button>
      <CopyDay/>
    </div>
    if trimming.selected_on(playhead.day) is some(clip) {
      shown = pressing.drag?.span() else clip
      is_locked = trimming.is_locked(playhead.day, clip)
      <button class="ghost small" on.click={trimming.toggle_lock(playhead.day, clip)}>
        <Icon name={if is_locked { icons.lock_open } else { icons.lock }}/>
        <span class="words">
          if is_locked { "Unlock clip" } else { "Lock clip" }
        </span>
      </button>
      <Nudger label="On" clip={clip} grip={:start} minute={shown.start}/>
      <Nudger label="Off" clip={clip} grip={:end} minute={shown.end}/>
      <button class="ghost small" disabled={is_locked} on.click={delete(clip)}>
        <Icon name={icons.trash}/><span class="words">"Delete clip"</span>
      </button>
    } else {
      <p class="muted">"Drag a clip's ends to trim it, or drag on its track to draw another."</p>
    }
    <label class="follow">
      <input
        type="checkbox"
        role="switch"
        checked={saved.hall.clips is none}
        on.change={saved.follow_bookings(checked)}
      />
      "Clips follow the bookings"
    </label>
  </div>
  <CopyStatus/>
}

view Nudger(label: Str, clip: Span, grip: Grip, minute: Minute) {
  is_locked = trimming.is_locked(playhead.day, clip)

  <div class="nudger">
    <span class="muted">{label}</span>
    <button
      class="ghost icon small"
      aria-label="{label} earlier"
      disabled={is_locked}
      on.click={trimming.nudge(playhead.day, clip, grip, -1)}
    >
      <Icon name={icons.chevron_left}/>
    </button>
    <output>{clock_text(minute)}</output>
    <button
      class="ghost icon small"
      aria-label="{label} later"
      disabled={is_locked}
      on.click={trimming.nudge(playhead.day, clip, grip, 1)}
    >
      <Icon name={icons.chevron_right}/>
    </button>
  </div>
}

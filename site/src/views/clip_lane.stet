// The track of heating clips, and the controls for the one that's selected.
import icons { Icon }
import ../rules/gesture { Gesture }
import ../rules/trim { Grip }
import ../rules/week { Minute, Span, clock_text }
import ../state/playhead
import ../state/saved
import ../state/trimming { Hold }
import ./bars { Bar, minute_under }
import ./copy_day { CopyDay, CopyStatus }

pub view ClipLane() {
  // A press reaches the part of a clip that it's on, and then the lane, which knows the time there.
  var pressed: Hold? = none
  var gesture: Gesture? = none
  live drag = if trimming.drag is some(it) and it.day == playhead.day { some(it) } else { none }

  // Any change to these replaces all the clips' buttons, which leaves the focus on the lane. So it
  // can never pass to a clip that wasn't chosen.
  live day_clips =
    (playhead.day, saved.unlocked.on(playhead.day), saved.hall.locked.on(playhead.day))

  fn press(event: PointerEvent) {
    hold = @pressed.take()
    if event.button != 0 { return }

    // After a tap, the browser would give the focus to whatever is nearest, selected or not.
    if event.touch { event.prevent_default() }
    @gesture = Gesture(event)
    playhead.pause()
    trimming.begin(playhead.day, hold, minute_under(event))
  }

  fn follow(event: PointerEvent) {
    if edit @gesture is some(it) and it.is_by(event) {
      it.follow(event)
      match it.kind {
        :press => {}
        :drag => trimming.move_to(minute_under(event))
        :swipe => take_back()
      }
    }
  }

  fn take_back() {
    if @gesture.take() is not none { trimming.take_back() }
  }

  fn let_go(event: PointerEvent) {
    if @gesture?.is_by(event) != true { return }
    @gesture = none
    trimming.let_go()
    focus_selected()
  }

  <div
    class="clip-lane"
    id="clips"
    tabindex="-1"
    on.pointerdown={press(event)}
    on.pointermove={follow(event)}
    on.pointerup={let_go(event)}
    on.pointercancel={take_back()}
  >
    for at, clip in trimming.clips_on(playhead.day) key at {
      shown = if @drag is some(it) and it.hold?.clip == clip { it.span() else clip } else { clip }
      <Clip
        key={@day_clips}
        clip={clip}
        shown={shown}
        on.press={@pressed = Hold { clip, grip: value }}
      />
    }
    if @drag is some(it) and it.hold is none and it.span() is some(span) {
      <Bar span={span} class="clip selected">
        <span class="body"><span>{span.label()}</span></span>
      </Bar>
    }
  </div>
}

// The focus doesn't select a clip, since it passes the earlier ones on its way to the buttons.
view Clip(clip: Span, shown: Span, on.press: Grip) {
  live is_selected = trimming.selected_on(playhead.day) == clip
  live is_locked = trimming.is_locked(playhead.day, clip)

  <Bar span={shown} class="clip" class.selected={@is_selected} class.locked={@is_locked}>
    <button
      class="plain body"
      id={if @is_selected { "selected-clip" } else { none }}
      aria-label={if @is_locked { "Clip {shown.label()}, locked" } else { "Clip {shown.label()}" }}
      aria-pressed={@is_selected}
      on.pointerdown={on.press(:whole)}
      on.keydown={use_key(event, clip)}
    >
      <span>{shown.label()}</span>
    </button>
    if @is_locked {
      <span class="padlock"><Icon name={icons.lock}/></span>
    } else {
      <span class="handle start" on.pointerdown={on.press(:start)}></span>
      <span class="handle finish" on.pointerdown={on.press(:end)}></span>
    }
  </Bar>
}

fn use_key(event: KeyEvent, clip: Span) {
  match event.key {
    "ArrowLeft" => move(clip, -1)
    "ArrowRight" => move(clip, 1)
    "Delete" | "Backspace" => delete(clip)
    "Enter" | " " => trimming.select(playhead.day, clip)
    else => return
  }

  // At midnight, playing would put the next day's clip under the keys.
  playhead.pause()
  event.prevent_default()
}

fn move(clip: Span, ticks: Int) {
  trimming.nudge(playhead.day, clip, :whole, ticks)
  focus_selected()
}

fn focus_selected() {
  Window.focus(if trimming.selected_on(playhead.day) is none { "clips" } else { "selected-clip" })
}

// The focus stays near, but on no clip, so that a key that's held deletes no more.
fn delete(clip: Span) {
  if trimming.is_locked(playhead.day, clip) { return trimming.select(playhead.day, clip) }
  trimming.delete(playhead.day, clip)
  Window.focus("clips")
}

pub view ClipTools() {
  <div class="tools">
    <div class="day-tools">
      <button class="small" on.click={trimming.add_at(playhead.day, playhead.minute)}>
        <Icon name={icons.plus}/>"Add a clip"
      </button>
      <CopyDay/>
    </div>
    if trimming.selected_on(playhead.day) is some(clip) {
      shown = trimming.drag?.span() else clip
      is_locked = trimming.is_locked(playhead.day, clip)
      <button class="ghost small" on.click={trimming.toggle_lock(playhead.day, clip)}>
        <Icon name={if is_locked { icons.lock_open } else { icons.lock }}/>
        <span class="words">
          if is_locked { "Unlock clip" } else { "Lock clip" }
        </span>
      </button>
      <Nudger label="On" clip={clip} grip={:start} minute={shown.start}/>
      <Nudger label="Off" clip={clip} grip={:end} minute={shown.end}/>
      <button class="ghost small" disabled={is_locked} on.click={delete(clip)}>
        <Icon name={icons.trash}/><span class="words">"Delete clip"</span>
      </button>
    } else {
      <p class="muted">"Drag a clip's ends to trim it, or drag on its track to draw another."</p>
    }
    <label class="follow">
      <input
        type="checkbox"
        role="switch"
        checked={saved.hall.clips is none}
        on.change={saved.follow_bookings(checked)}
      />
      "Clips follow the bookings"
    </label>
  </div>
  <CopyStatus/>
}

view Nudger(label: Str, clip: Span, grip: Grip, minute: Minute) {
  is_locked = trimming.is_locked(playhead.day, clip)

  <div class="nudger">
    <span class="muted">{label}</span>
    <button
      class="ghost icon small"
      aria-label="{label} earlier"
      disabled={is_locked}
      on.click={trimming.nudge(playhead.day, clip, grip, -1)}
    >
      <Icon name={icons.chevron_left}/>
    </button>
    <output>{clock_text(minute)}</output>
    <button
      class="ghost icon small"
      aria-label="{label} later"
      disabled={is_locked}
      on.click={trimming.nudge(playhead.day, clip, grip, 1)}
    >
      <Icon name={icons.chevron_right}/>
    </button>
  </div>
}

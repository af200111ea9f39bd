// The track of heating clips.
import icons { Icon }
import ../rules/week { Span }
import ../state/playhead
import ../state/pressing
import ../state/saved
import ../state/trimming
import ./bars { Bar, minute_under }
import ./clip_keys { focus_selected, use_key }

pub view ClipLane() {
  live drag = if pressing.drag is some(it) and it.day == playhead.day { some(it) } else { none }

  // Any change to the shown clips replaces all their buttons, which leaves the focus on the lane.
  // So it can never pass to a clip that wasn't chosen.
  live buttons_key =
    (playhead.day, saved.unlocked.on(playhead.day), saved.hall.locked.on(playhead.day))

  fn press(event: PointerEvent) {
    if not pressing.begin(event, playhead.day, minute_under(event)) { return }
    playhead.pause()

    // After a tap, the browser would give the focus to whatever is nearest, selected or not.
    if event.touch { event.prevent_default() }
  }

  <div
    class="clip-lane"
    id="clips"
    tabindex="-1"
    on.pointerdown={press(event)}
    on.pointermove={pressing.follow(event, minute_under(event))}
    on.pointerup={if pressing.let_go(event) { focus_selected() }}
    on.pointercancel={pressing.take_back()}
  >
    for at, clip in trimming.clips_on(playhead.day) key at {
      shown = if @drag is some(it) and it.hold?.clip == clip { it.span() else clip } else { clip }
      <Clip key={@buttons_key} clip={clip} shown={shown}/>
    }
    if @drag is some(it) and it.hold is none and it.span() is some(span) {
      <Bar span={span} class="clip selected">
        <span class="body"><span>{span.label()}</span></span>
      </Bar>
    }
  </div>
}

// The focus doesn't select a clip, since it passes the earlier ones on its way to the buttons.
view Clip(clip: Span, shown: Span) {
  live is_selected = trimming.selected_on(playhead.day) == clip
  live is_locked = trimming.is_locked(playhead.day, clip)

  <Bar span={shown} class="clip" class.selected={@is_selected} class.locked={@is_locked}>
    <button
      class="plain body"
      id={if @is_selected { "selected-clip" } else { none }}
      aria-label={if @is_locked { "Clip {shown.label()}, locked" } else { "Clip {shown.label()}" }}
      aria-pressed={@is_selected}
      on.pointerdown={pressing.land_on(clip, :whole)}
      on.keydown={use_key(event, clip)}
    >
      <span>{shown.label()}</span>
    </button>
    if @is_locked {
      <span class="padlock"><Icon name={icons.lock}/></span>
    } else {
      <span class="handle start" on.pointerdown={pressing.land_on(clip, :start)}></span>
      <span class="handle finish" on.pointerdown={pressing.land_on(clip, :end)}></span>
    }
  </Bar>
}

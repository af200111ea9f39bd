// The track of heating clips.
import icons { Icon }
import ../rules/gesture { Gesture }
import ../rules/trim { Grip }
import ../rules/week { Span }
import ../state/playhead
import ../state/saved
import ../state/trimming { Hold }
import ./bars { Bar, minute_under }
import ./clip_keys { focus_selected, use_key }

pub view ClipLane() {
  // A press reaches the part of a clip that it's on, and then the lane, which knows the time there.
  var pressed: Hold? = none
  var gesture: Gesture? = none
  live drag = if trimming.drag is some(it) and it.day == playhead.day { some(it) } else { none }

  // Any change to the shown clips replaces all their buttons, which leaves the focus on the lane.
  // So it can never pass to a clip that wasn't chosen.
  live buttons_key =
    (playhead.day, saved.unlocked.on(playhead.day), saved.hall.locked.on(playhead.day))

  fn press(event: PointerEvent) {
    hold = @pressed.take()
    if event.button != 0 { return }

    // After a tap, the browser would give the focus to whatever is nearest, selected or not.
    if event.touch { event.prevent_default() }
    @gesture = :press(event)
    playhead.pause()
    trimming.begin(playhead.day, hold, minute_under(event))
  }

  fn follow(event: PointerEvent) {
    if edit @gesture is some(it) and it.is_by(event) {
      it.follow(event)
      match it {
        :press(_) => {}
        :drag(_) => trimming.move_to(minute_under(event))
        :swipe => take_back()
      }
    }
  }

  fn take_back() {
    if @gesture.take() is not none { trimming.take_back() }
  }

  fn let_go(event: PointerEvent) {
    if @gesture?.is_by(event) != true { return }
    @gesture = none
    trimming.let_go()
    focus_selected()
  }

  <div
    class="clip-lane"
    id="clips"
    tabindex="-1"
    on.pointerdown={press(event)}
    on.pointermove={follow(event)}
    on.pointerup={let_go(event)}
    on.pointercancel={take_back()}
  >
    for at, clip in trimming.clips_on(playhead.day) key at {
      shown = if @drag is some(it) and it.hold?.clip == clip { it.span() else clip } else { clip }
      <Clip
        key={@buttons_key}
        clip={clip}
        shown={shown}
        on.press={@pressed = Hold { clip, grip: value }}
      />
    }
    if @drag is some(it) and it.hold is none and it.span() is some(span) {
      <Bar span={span} class="clip selected">
        <span class="body"><span>{span.label()}</span></span>
      </Bar>
    }
  </div>
}

// The focus doesn't select a clip, since it passes the earlier ones on its way to the buttons.
view Clip(clip: Span, shown: Span, on.press: Grip) {
  live is_selected = trimming.selected_on(playhead.day) == clip
  live is_locked = trimming.is_locked(playhead.day, clip)

  <Bar span={shown} class="clip" class.selected={@is_selected} class.locked={@is_locked}>
    <button
      class="plain body"
      id={if @is_selected { "selected-clip" } else { none }}
      aria-label={if @is_locked { "Clip {shown.label()}, locked" } else { "Clip {shown.label()}" }}
      aria-pressed={@is_selected}
      on.pointerdown={on.press(:whole)}
      on.keydown={use_key(event, clip)}
    >
      <span>{shown.label()}</span>
    </button>
    if @is_locked {
      <span class="padlock"><Icon name={icons.lock}/></span>
    } else {
      <span class="handle start" on.pointerdown={on.press(:start)}></span>
      <span class="handle finish" on.pointerdown={on.press(:end)}></span>
    }
  </Bar>
}

import widgets/range_slider { Range }
import ../rules/gesture { Gesture, can_scroll }
import ../rules/hall { Weather, coldest_weather, mildest_weather }
import ../state/saved

pub view WeatherSlider() {
  live weather = saved.hall.weather
  var range = Range { low: @weather.night, high: @weather.day }

  // The browser moves a thumb as soon as a finger or a pen lands, before it knows whether that's to
  // scroll. So its thumb only counts in a drag, or once it's lifted. For a mouse this is none.
  var finger: Gesture? = none

  // An undo changes the weather without the slider.
  task follow_weather {
    restart on @weather

    show_weather()
  }

  fn show_weather() { @range = Range { low: @weather.night, high: @weather.day } }

  fn use_range() {
    chosen = Weather { night: @range.low, day: @range.high }
    if not saved.slide(it => it.weather = chosen) { show_weather() }
  }

  fn hear_thumb() {
    match @finger {
      none | some(:drag(_)) => use_range()
      some(:press(_)) => {}
      some(:swipe) => show_weather()
    }
  }

  fn follow(event: PointerEvent) {
    if edit @finger is some(gesture) and gesture.is_by(event) {
      gesture.follow(event)
      if gesture is :swipe { show_weather() }
    }
  }

  fn scroll() {
    @finger = :swipe
    show_weather()
  }

  fn lift() {
    if @finger is some(:press(_) | :drag(_)) { use_range() }
    @finger = none
    saved.settle()
  }

  <section class="weather">
    <p>
      <strong>"Outside"</strong> <span>"{@weather.night}° at night, {@weather.day}° by day"</span>
    </p>
    // Once the page is scrolling, fingers send only touch events, and they can still move a thumb.
    // So a touchstart with no pointerdown before it is a finger that has joined a scroll. And after
    // a pointercancel there's no pointerup, so only a touchend or a touchcancel says that the
    // finger has gone. The pointer events are still needed, since a pen may send no touch events.
    <range_slider.Slider
      aria-label="Weather"
      low_label="Night temperature"
      high_label="Day temperature"
      min={coldest_weather}
      max={mildest_weather}
      value={edit @range}
      on.input={hear_thumb()}
      on.change={saved.settle()}
      on.pointerdown={@finger = if can_scroll(event) { :press(event) } else { none }}
      on.pointermove={follow(event)}
      on.pointerup={if can_scroll(event) { lift() }}
      on.pointercancel={if can_scroll(event) { scroll() }}
      on.touchstart={if @finger is none { scroll() }}
      on.touchend={lift()}
      on.touchcancel={lift()}
    />
  </section>
}

import widgets/range_slider { Range }
import ../rules/gesture { Gesture, can_scroll }
import ../rules/hall { Weather, coldest_weather, mildest_weather }
import ../state/saved

// The browser moves a thumb as soon as a finger lands, before it knows whether that's to scroll.
// Once the page is scrolling, fingers send only touch events, and they can still move a thumb.
type Finger = off | down(Gesture) | scrolling

pub view WeatherSlider() {
  live weather = saved.hall.weather
  var range = Range { low: @weather.night, high: @weather.day }
  var finger = Finger.off

  // An undo changes the weather without the slider.
  task follow_weather {
    restart on @weather

    show_weather()
  }

  fn show_weather() { @range = Range { low: @weather.night, high: @weather.day } }

  fn use_range() {
    chosen = Weather { night: @range.low, day: @range.high }
    if not saved.slide(it => it.weather = chosen) { show_weather() }
  }

  fn hear_thumb() {
    match @finger {
      :off => use_range()
      :down(gesture) => if gesture.kind == :drag { use_range() }
      :scrolling => show_weather()
    }
  }

  fn follow(event: PointerEvent) {
    if edit @finger is :down(gesture) {
      gesture.follow(event)
      if gesture.kind == :swipe { scroll() }
    }
  }

  fn scroll() {
    @finger = :scrolling
    show_weather()
  }

  fn lift() {
    if @finger is :down(_) { use_range() }
    @finger = :off
    saved.settle()
  }

  <section class="weather">
    <p>
      <strong>"Outside"</strong> <span>"{@weather.night}° at night, {@weather.day}° by day"</span>
    </p>
    <range_slider.Slider
      aria-label="Weather"
      low_label="Night temperature"
      high_label="Day temperature"
      min={coldest_weather}
      max={mildest_weather}
      value={edit @range}
      on.input={hear_thumb()}
      on.change={saved.settle()}
      on.pointerdown={@finger = if can_scroll(event) { :down(Gesture(event)) } else { :off }}
      on.pointermove={follow(event)}
      on.pointerup={if can_scroll(event) { lift() }}
      on.pointercancel={if can_scroll(event) { scroll() }}
      on.touchstart={if @finger is :off { scroll() }}
      on.touchend={lift()}
      on.touchcancel={lift()}
    />
  </section>
}

import widgets/range_slider { Range }
import ../rules/hall { Weather, coldest_weather, mildest_weather }
import ../state/saved

pub view WeatherSlider() {
  live weather = saved.hall.weather
  var range = Range { low: @weather.night, high: @weather.day }

  // An undo changes the weather without the slider.
  task follow_weather {
    restart on @weather

    show_weather()
  }

  fn show_weather() { @range = Range { low: @weather.night, high: @weather.day } }

  fn use_range() {
    chosen = Weather { night: @range.low, day: @range.high }
    if not saved.slide(it => it.weather = chosen) { show_weather() }
  }

  <section class="weather">
    <p>
      <strong>"Outside"</strong> <span>"{@weather.night}° at night, {@weather.day}° by day"</span>
    </p>
    <range_slider.Slider
      aria-label="Weather"
      low_label="Night temperature"
      high_label="Day temperature"
      min={coldest_weather}
      max={mildest_weather}
      value={edit @range}
      on.input={use_range()}
      on.change={saved.settle()}
    />
  </section>
}

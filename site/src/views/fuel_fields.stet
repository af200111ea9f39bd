// The price of fuel and the boiler's efficiency, at the foot of the Rooms screen.
import browser
import unicode
import ../rules/fuel { price_text, read_price }
import ../state/notice { Notice }
import ../state/saved

const bad_price = "That wasn't saved. Give from 0 to 200 pence, with up to four decimals."

pub view FuelFields() {
  // This is the view's own, so it also goes on leaving Rooms.
  var refusal = Notice<Text>()

  fn set_price(typed: Str) {
    price = read_price(with_point(unicode.trim(typed))) else return @refusal.post(bad_price)
    @refusal.clear()
    saved.change(it => it.fuel.price = price)
  }

  fuel = saved.hall.fuel

  <section class="fuel padded">
    <h3>"Fuel"</h3>
    <div class="pair">
      <label>
        "Price (pence a kWh)"
        <input inputmode="decimal" value={price_text(fuel.price)} on.change={set_price(value)}/>
      </label>
      <label>
        "Boiler efficiency (%)"
        <input
          inputmode="numeric"
          value={fuel.efficiency}
          on.change={saved.change(it => it.fuel.efficiency = value)}
        />
      </label>
    </div>
    <div class="refusal">
      if @refusal.current() is some(words) { <p class="danger" role="alert">{words}</p> }
    </div>
  </section>
}

// In some languages, a phone's keypad has a decimal comma and no point.
fn with_point(number: Str) -> Text {
  style = NumberFormat(navigator.language) catch _ { return number }
  if style.format(0.5).has(',') { number.replace(",", ".") } else { number }
}

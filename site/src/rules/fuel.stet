// The price of fuel: how it's saved, read and written, and what a week's worth comes to.
import json { Json }

pub type FourPlaces = Decimal(4)
pub type Pence = FourPlaces where 0.0 <= it <= 200.0
pub type Percent = Int where 30 <= it <= 500, "Give from 30 to 500 percent."

pub data Fuel { price: Pence, efficiency: Percent }

pub Fuel is Json {
  version = 2
  fn upgrade(take old: FuelV1) -> Fuel {
    Fuel { price: Pence.units(100 * old.price.units), efficiency: old.efficiency }
  }
}

// Halls were once saved with two decimals in their price.
type PenceV1 = Decimal(2) where 0.0 <= it <= 200.0
data FuelV1 { price: PenceV1, efficiency: Percent }
pub FuelV1 is Json

pub fn read_price(text: Str) -> Pence? { Pence.of(try FourPlaces.read(text)) }

// Writes "7.00", "6.294" or "6.2945".
pub fn price_text(price: Pence) -> Text { price.text().trim_suffix("0").trim_suffix("0") }

// A price is kept in ten-thousandths of a penny, and a bill is worked out in hundredths.
const units_a_hundredth = 100.0
const hundredths_a_penny = 100.0

// To the nearest penny. One division by 10,000 would be simpler, but floats would then round some
// half pennies the other way, and so change the cost of a hall that's already saved.
pub fn Fuel.cost(self, kwh: F64) -> Int {
  hundredths_a_kwh = F64(@price.units) / units_a_hundredth
  pence = kwh * hundredths_a_kwh / hundredths_a_penny
  pence.round().to_int() else panic("the bill isn't a number")
}

expect Fuel { price: 6.2945, efficiency: 85 }.cost(1000.1) == 6295

// This is 643½ pence, and one division would give 644.
expect Fuel { price: 5.148, efficiency: 85 }.cost(125.0) == 643

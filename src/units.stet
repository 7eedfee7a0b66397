// Distances and money as whole numbers, so that converting between units never rounds.

pub const millimetre = 1_000_000
pub const centimetre = 10 * millimetre
pub const metre = 1000 * millimetre

// A length or a diameter, in nanometres. No log comes near the limit.
pub const max_distance = 100 * metre
pub type Distance = Int where 0 <= it <= max_distance
pub type Step = Int where 1 <= it <= max_distance

// A number from an input file, counted in ten-thousandths. Money is counted the same way.
pub const one = 10_000
pub const max_number = 1_000_000_000 * one
pub type Number = Int where 0 <= it <= max_number

type FourPlaces = Decimal(4)
type Millimetres = Decimal(6)
type Centimetres = Decimal(7)

pub table Unit | nanometres: Step {
  mm           | millimetre
  cm           | centimetre
  m            | metre
  inch         | 25_400_000
  ft           | 304_800_000
}

pub fn Unit.read(word: Str) -> Unit? {
  if word == "in" { :inch } else { Unit.from_name(word) }
}

pub fn Unit.symbol(self) -> Str {
  if self is :inch { "in" } else { @name }
}

pub fn read_number(word: Str) -> Number? { Number.of((try FourPlaces.read(word)).units) }

// Returns none if the distance is over the limit.
pub fn Unit.distance(self, number: Number) -> Distance? {
  // The conversion is exact.
  claim if result is some(distance) { distance * one == number * @nanometres }
  claim (result is none) == (number * @nanometres > max_distance * one)

  Distance.of(number * (@nanometres / one))
}

// Writes a distance in this unit, to the nearest ten-thousandth, as in "16.5 ft".
pub fn Unit.text(self, distance: Distance) -> Text { "{@number_text(distance)} {@symbol()}" }

pub fn Unit.number_text(self, distance: Distance) -> Text {
  number = (distance * one + @nanometres / 2) / @nanometres
  FourPlaces.units(number).text().without_trailing_zeros()
}

// `text` is `units` with a point before its last `places` digits, less only some zeros at the end
// of those, and perhaps the point. So it's the same number, and isn't rounded.
pub spec fn spells(text: [u8], units: Int, places: Int) -> Bool {
  full = fixed_point_text(units, places)
  full.size - places - 1 <= text.size <= full.size
    and text == full[..text.size]
    and every i in text.size..full.size { full[i] == '0' or full[i] == '.' }
}

pub fn in_millimetres(distance: Int) -> Text {
  claim spells(result, distance, 6)

  Millimetres.units(distance).text().without_trailing_zeros()
}

pub fn in_centimetres(distance: Int) -> Text {
  claim spells(result, distance, 7)

  Centimetres.units(distance).text().without_trailing_zeros()
}

// Writes a price exactly, with at least two decimal places.
pub fn price_text(price: Int) -> Text {
  claim spells(result, price, 4)

  FourPlaces.units(price).text().trim_suffix("0").trim_suffix("0")
}

pub fn round_down(value: Int, step: Int) -> Int {
  require step > 0
  claim value - step < result <= value and result % step == 0

  value.floor_div(step) * step
}

// How much of an ingredient there is.

// Each ingredient is always measured in one of these ways, so that its amounts can be compared.
pub table Measure | label: Str {
  volume          | "By spoon or ml"
  weight          | "By weight"
  count           | "By the piece"
}

// `size` is in milliliters, grams or pieces.
pub table Unit | measure: Measure | size: Int {
  tbsp         | :volume          | 15
  tsp          | :volume          | 5
  ml           | :volume          | 1
  g            | :weight          | 1
  piece        | :count           | 1
}

pub type Hundredths = Decimal(2)
pub type Number = Hundredths where 0.01 <= it <= 9999, "Enter a number from 0.01 to 9999."

// An amount as someone wrote it.
pub data Amount { number: Number, unit: Unit }

// The number as it would be typed, with no zeros after the point.
pub fn Amount.number_text(self) -> Text {
  text = @number.text()
  text.strip_suffix(".00") else text.strip_suffix("0") else text
}

// An amount that can be scaled, in milliliters, grams or pieces. It's only rounded when it's shown.
pub data Portion { size: F64, measure: Measure }

pub fn Amount.portion(self) -> Portion {
  Portion { size: F64(@number.units * @unit.size) / 100.0, measure: @unit.measure }
}

pub fn Portion.times(self, factor: F64) -> Portion { Portion { ..self, size: @size * factor } }

// Returns how many of `other` make this, or none if they aren't measured in the same way.
pub fn Portion.ratio_to(self, other: Portion) -> F64? {
  if @measure == other.measure { @size / other.size } else { none }
}

// Rounds to something that a cook can measure.
pub fn Portion.text(self) -> Text {
  rounded = match @measure {
    :volume => volume_text(@size)
    :weight => weight_text(@size)
    :count => fraction_text(@size, if @size < 1.125 { "piece" } else { "pieces" })
  }

  rounded else "a tiny bit"
}

fn volume_text(ml: F64) -> Text? {
  half_spoons = (ml / 7.5).round()
  if 2.0 <= half_spoons <= 12.0 and (half_spoons * 7.5 - ml).abs() <= 0.7 {
    return fraction_text(half_spoons / 2.0, "tbsp")
  }

  if ml < 30.0 { fraction_text(ml / 5.0, "tsp") } else { "{ml.to_fixed(0)} ml" }
}

fn weight_text(grams: F64) -> Text? {
  if grams < 0.06 { return none }
  number = grams.to_fixed(if grams < 10.0 { 1 } else { 0 })
  "{number.strip_suffix(".0") else number} g"
}

const fractions: [Str] = ["", "⅛", "¼", "⅜", "½", "⅝", "¾", "⅞"]

// Rounds to eighths below one, and to quarters above it. Returns none if that leaves nothing.
fn fraction_text(number: F64, unit: Str) -> Text? {
  steps = if number < 1.0 { 8.0 } else { 4.0 }
  rounded = (number * steps).round() / steps
  if rounded == 0.0 { return none }
  whole = if rounded < 1.0 { "" } else { rounded.floor().to_fixed(0) }
  eighths = ((rounded - rounded.floor()) * 8.0).to_int_clamped(0, 7)
  "{whole}{fractions[eighths]} {unit}"
}

// How much of an ingredient there is.

// Each ingredient is always measured in one of these ways, so that its amounts can be compared.
pub table Measure | label: Str {
  volume          | "By spoon or ml"
  weight          | "By weight"
  count           | "By the piece"
}

// `size` is in milliliters, grams or pieces.
pub table Unit | measure: Measure | size: Int {
  tbsp         | :volume          | 15
  tsp          | :volume          | 5
  ml           | :volume          | 1
  g            | :weight          | 1
  piece        | :count           | 1
}

pub type Hundredths = Decimal(2)
pub type Number = Hundredths where 0.01 <= it <= 9999, "Enter a number from 0.01 to 9999."

// An amount as someone wrote it.
pub data Amount { number: Number, unit: Unit }

// The number as it would be typed, with no zeros after the point.
pub fn Amount.number_text(self) -> Text {
  text = @number.text()
  text.strip_suffix(".00") else text.strip_suffix("0") else text
}

// The number and the unit as they were entered, with nothing rounded.
pub fn Amount.text(self) -> Text {
  "{@number_text()} {if @unit is :piece and @number > 1 { "pieces" } else { @unit.name }}"
}

// An amount that can be scaled, in milliliters, grams or pieces. It's only rounded when it's shown.
pub data Portion { size: F64, measure: Measure }

pub fn Amount.portion(self) -> Portion {
  Portion { size: F64(@number.units * @unit.size) / 100.0, measure: @unit.measure }
}

pub fn Portion.times(self, factor: F64) -> Portion { Portion { ..self, size: @size * factor } }

// Returns how many of `other` make this, or none if they aren't measured in the same way.
pub fn Portion.ratio_to(self, other: Portion) -> F64? {
  if @measure == other.measure { @size / other.size } else { none }
}

pub fn Portion.text(self) -> Text {
  Rounded { number, unit } = @rounded()
  if number == 0.0 { return "a tiny bit" }
  match unit {
    :ml | :g => "{decimal_text(number)} {unit.name}"
    :piece if number > 1.0 => "{fraction_text(number)} pieces"
    :tbsp | :tsp | :piece => "{fraction_text(number)} {unit.name}"
  }
}

// Something that a cook can measure. The number is zero if there's too little for that.
data Rounded { number: F64, unit: Unit }

fn Portion.rounded(self) -> Rounded {
  spec error = (result.number * F64(result.unit.size) - @size).abs()

  claim result.unit.measure == @measure

  // These stop at a million liters or a thousand tons, since a proof about floats needs a range.
  claim if 0.0 <= @size <= 1e9 { error <= @measure.largest_error() + 0.001 }

  // A small amount mustn't be spoiled by an error that would be nothing in a large one.
  claim if @measure.smallest_unit() <= @size <= 1e9 { error <= @size / 8.0 }

  match @measure {
    :volume => rounded_volume(@size)
    :weight => Rounded { number: rounded_grams(@size), unit: :g }
    :count => Rounded { number: rounded_fraction(@size), unit: :piece }
  }
}

spec fn Measure.largest_error(self) -> F64 {
  match self {
    :volume => 0.7
    :weight => 0.5
    :count => 0.125
  }
}

spec fn Measure.smallest_unit(self) -> F64 {
  if self is :volume { 5.0 } else { 1.0 }
}

fn rounded_volume(ml: F64) -> Rounded {
  half_spoons = (ml / 7.5).round()
  if 2.0 <= half_spoons <= 12.0 and (half_spoons * 7.5 - ml).abs() <= 0.7 {
    Rounded { number: half_spoons / 2.0, unit: :tbsp }
  } else if ml < 30.0 {
    Rounded { number: rounded_fraction(ml / 5.0), unit: :tsp }
  } else {
    Rounded { number: ml.round(), unit: :ml }
  }
}

fn rounded_grams(grams: F64) -> F64 {
  if grams < 0.06 { return 0.0 }
  if grams < 10.0 { (grams * 10.0).round() / 10.0 } else { grams.round() }
}

// Rounds to eighths below one, and to quarters above it.
fn rounded_fraction(number: F64) -> F64 {
  if number < 1.0 { (number * 8.0).round() / 8.0 } else { (number * 4.0).round() / 4.0 }
}

fn decimal_text(number: F64) -> Text {
  text = number.to_fixed(1)
  text.strip_suffix(".0") else text
}

const fractions: [Str] = ["", "⅛", "¼", "⅜", "½", "⅝", "¾", "⅞"]

fn fraction_text(number: F64) -> Text {
  whole = if number < 1.0 { "" } else { number.floor().to_fixed(0) }
  eighths = ((number - number.floor()) * 8.0).to_int_clamped(0, 7)
  "{whole}{fractions[eighths]}"
}

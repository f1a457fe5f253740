fn shown(measure: Measure, sizes: [F64]) -> List<Text> {
  sizes.map(size => Portion { size, measure }.text())
}

test "a volume is shown in the handiest unit" {
  expect shown(:volume, [0.2, 0.6, 2.5, 4.9, 7.5])
    == ["a tiny bit", "⅛ tsp", "½ tsp", "1 tsp", "1½ tsp"]
  expect shown(:volume, [14.9, 20.0, 22.5, 90.0]) == ["1 tbsp", "4 tsp", "1½ tbsp", "6 tbsp"]
  expect shown(:volume, [50.0, 105.0, 333.3]) == ["50 ml", "105 ml", "333 ml"]
}

test "small weights keep a decimal, and pieces can be split" {
  expect shown(:weight, [0.01, 0.5, 4.0, 20.4]) == ["a tiny bit", "0.5 g", "4 g", "20 g"]
  expect shown(:count, [0.5, 1.1, 1.2, 3.0]) == ["½ piece", "1 piece", "1¼ pieces", "3 pieces"]
}

test "a weight that's halfway between two tenths is rounded up" {
  expect shown(:weight, [0.15, 0.25, 0.95]) == ["0.2 g", "0.3 g", "1 g"]
}

test "amounts are compared across units, but not across measures" {
  teaspoon = Amount { number: 1, unit: :tsp }.portion()
  expect Amount { number: 1.5, unit: :tbsp }.portion().ratio_to(teaspoon) == 4.5
  expect Amount { number: 5, unit: :g }.portion().ratio_to(teaspoon) is none
}

test "no amount is shown as nothing" (amount: Amount, divisor: u8) {
  text = amount.portion().times(1.0 / (F64(divisor) + 1.0)).text()
  expect not text.starts_with("0 ") and not text.starts_with(" ")
}

test "an amount that was entered keeps its number and its unit" {
  texts = [Unit.tbsp, :piece].flat_map(unit => {
    numbers: List<Number> = [0.01, 1, 1.5, 100]
    numbers.map(number => Amount { number, unit }.text())
  })

  expect texts == [
    "0.01 tbsp", "1 tbsp", "1.5 tbsp", "100 tbsp", "0.01 piece", "1 piece", "1.5 pieces",
    "100 pieces",
  ]
}

test "a number reads back from its text" (amount: Amount) {
  expect Hundredths.read(amount.number_text()) == amount.number
}

// Reads a text such as "1½ tsp" as a cook would. It uses none of the tables that wrote the text.
fn read_back(text: Str) -> Portion {
  (number, unit) = text.cut(' ')
  (size, measure) = match unit else "" {
    "tbsp" => (15.0, Measure.volume)
    "tsp" => (5.0, Measure.volume)
    "ml" => (1.0, Measure.volume)
    "g" => (1.0, Measure.weight)
    "piece" | "pieces" => (1.0, Measure.count)
    else => panic("that isn't a unit")
  }

  Portion { size: read_number(number) * size, measure }
}

fn read_number(text: Str) -> F64 {
  decimal = "0{text}"
    .replace("⅛", ".125")
    .replace("¼", ".25")
    .replace("⅜", ".375")
    .replace("½", ".5")
    .replace("⅝", ".625")
    .replace("¾", ".75")
    .replace("⅞", ".875")
  decimal.to_float() else panic("that isn't a number")
}

// How far a written amount may be from the true one, as NOTES.md has it.
fn allowed_error(exact: Portion) -> F64 {
  match exact.measure {
    :volume => if exact.size < 5.0 { 0.3125 } else { min(0.7, exact.size / 8.0) }
    :weight => if exact.size < 10.0 { 0.06 } else { 0.5 }
    :count => if exact.size < 1.0 { 0.0625 } else { 0.125 }
  }
}

// Whether a cook who measures out `text` gets near enough to `exact`. "A tiny bit" counts as none.
pub fn is_near(text: Str, exact: Portion) -> Bool {
  measured = if text == "a tiny bit" { Portion { ..exact, size: 0.0 } } else { read_back(text) }
  float_error = exact.size * 1e-12
  measured.measure == exact.measure
    and (measured.size - exact.size).abs() <= allowed_error(exact) + float_error
}

test "every hundredth of a size up to 120 reads back near to what it is" {
  measure = each(Measure.volume, Measure.weight, Measure.count)
  for hundredths in 1..=12_000 {
    exact = Portion { size: F64(hundredths) / 100.0, measure }
    expect is_near(exact.text(), exact)
  }
}

test "any amount, however it's scaled, reads back near to what it is" (
  amount: Amount,
  multiplier: u8,
  divisor: u8,
) {
  factor = (F64(multiplier) + 1.0) / (F64(divisor) + 1.0)
  typed = read_back("{amount.number_text()} {amount.unit.name}")
  expect is_near(amount.portion().times(factor).text(), Portion {
    ..typed,
    size: typed.size * factor,
  })
}

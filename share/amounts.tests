fn shown(measure: Measure, sizes: [F64]) -> List<Text> {
  sizes.map(size => Portion { size, measure }.text())
}

test "a volume is shown in the handiest unit" {
  expect shown(:volume, [0.2, 0.6, 2.5, 4.9, 7.5])
    == ["a tiny bit", "⅛ tsp", "½ tsp", "1 tsp", "1½ tsp"]
  expect shown(:volume, [14.9, 20.0, 22.5, 90.0]) == ["1 tbsp", "4 tsp", "1½ tbsp", "6 tbsp"]
  expect shown(:volume, [50.0, 105.0, 333.3]) == ["50 ml", "105 ml", "333 ml"]
}

test "small weights keep a decimal, and pieces can be split" {
  expect shown(:weight, [0.01, 0.5, 4.0, 20.4]) == ["a tiny bit", "0.5 g", "4 g", "20 g"]
  expect shown(:count, [0.5, 1.1, 1.2, 3.0]) == ["½ piece", "1 piece", "1¼ pieces", "3 pieces"]
}

test "amounts are compared across units, but not across measures" {
  teaspoon = Amount { number: 1, unit: :tsp }.portion()
  expect Amount { number: 1.5, unit: :tbsp }.portion().ratio_to(teaspoon) == 4.5
  expect Amount { number: 5, unit: :g }.portion().ratio_to(teaspoon) is none
}

test "no amount is shown as nothing" (amount: Amount, divisor: u8) {
  text = amount.portion().times(1.0 / (F64(divisor) + 1.0)).text()
  expect not text.starts_with("0 ") and not text.starts_with(" ")
}

test "a number reads back from its text" (amount: Amount) {
  expect Hundredths.read(amount.number_text()) == amount.number
}

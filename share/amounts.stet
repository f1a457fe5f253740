// How much of an ingredient there is.

// Each ingredient is always measured in one of these ways, so that its amounts can be compared.
pub table Measure | label: Str {
  volume          | "By spoon or ml"
  weight          | "By weight"
  count           | "By the piece"
}

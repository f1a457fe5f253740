// The words that cooks and editors use for ingredients.
import ./amounts { Measure }

// A form shows the message that follows each `where`.
pub type IngredientName = Text
  where not it.is_blank() and it.char_count() <= 60, "Enter a name of up to 60 characters."

pub type ShortText = Text where it.char_count() <= 120, "Keep this to 120 characters."

// The groups that ingredients are listed in.
pub table Shelf | label: Str {
  basics        | "Basics"
  seasonings    | "Sauces and pastes"
  bottles       | "Wines and vinegars"
  sweeteners    | "Sweeteners"
  stocks        | "Stocks and dried goods"
  flours        | "Flours and crumbs"
  fresh         | "Fresh and chilled"
  spices        | "Spices, seeds and oils"
}

// The kinds of food that a cook can avoid as a whole.
pub table Kind | label: Str {
  alcohol      | "Alcohol"
  meat         | "Meat"
  fish         | "Fish"
  shellfish    | "Shellfish"
  egg          | "Egg"
  dairy        | "Dairy"
  gluten       | "Gluten"
  soy          | "Soy"
  sesame       | "Sesame"
  peanuts      | "Peanuts"
  tree_nuts    | "Tree nuts"
}

pub data Ingredient {
  name: IngredientName,
  description: ShortText = "",
  shelf: Shelf = :seasonings,
  measure: Measure = :volume,
  contains: List<Kind> = [],
}

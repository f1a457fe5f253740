// How to make a stand-in for an ingredient.
import ./amounts { Amount }

// What an ingredient is in a dish for. `purpose` completes "I need it for…".
pub table Job | label: Str       | purpose: Str {
  sweetness   | "Sweetness"      | "sweetness"
  stock       | "Stock"          | "stock"
  thickening  | "Thickening"     | "thickening"
  seasoning   | "Seasoning"      | "seasoning"
  sourness    | "Sourness"       | "sourness"
  aroma       | "Aroma"          | "aroma"
  heat        | "Heat"           | "heat"
  richness    | "Richness"       | "richness"
  coating     | "Coating"        | "coating"
  texture     | "Texture"        | "texture"
  liquid      | "Liquid"         | "liquid"
  other       | "Something else" | "something else"
}

pub type LongText = Text where it.char_count() <= 1_000, "Keep this to 1,000 characters."

// Some of an ingredient, doing one job. `ingredient` is its id.
pub data Part { ingredient: Text, job: Job, amount: Amount }

pub const max_parts = 8

pub type Parts = List<Part> where 1 <= it.size <= max_parts, "Use from one to eight ingredients."

// Together, `parts` do the job of `replaces`.
pub data Recipe { replaces: Part, parts: Parts, note: LongText = "" }

pub fn Recipe.is_for(self, ingredient: Str, job: Job) -> Bool {
  @replaces.ingredient == ingredient and @replaces.job == job
}

pub fn Recipe.has_amount_of(self, ingredient: Str) -> Bool {
  @replaces.ingredient == ingredient or @parts.any(part => part.ingredient == ingredient)
}

// Finding ingredients in the list that the server sends.
import text_search
import ../../share/choices { Choice }
import ../../share/food { Ingredient }
import ../../share/recipes { Part }
import ../../share/ticks { Ticks }
import ../../src/ingredients { ListedIngredient }

pub fn matching(catalog: [ListedIngredient], search: Str) -> List<ListedIngredient> {
  catalog.filter(
    it => text_search.contains("{it.details.name} {it.details.description}", search.trim())
  )
}

pub fn find(catalog: [ListedIngredient], id: Str) -> Ingredient? {
  catalog.first_where(it => it.id == id)?.details
}

pub fn choice_of(listed: ListedIngredient) -> Choice {
  Choice { id: listed.id, name: listed.details.name }
}

pub fn is_avoided(catalog: [ListedIngredient], lists: Ticks, id: Str) -> Bool {
  find(catalog, id) is some(ingredient) and lists.is_avoided(id, ingredient)
}

// A new ingredient may be mentioned a moment before the list that has it arrives.
pub fn name_of(catalog: [ListedIngredient], id: Str) -> Text { find(catalog, id)?.name else "…" }

// Gives a text such as "1 tbsp Sake + 1 tsp Sugar".
pub fn formula(catalog: [ListedIngredient], parts: [Part]) -> Text {
  parts
    .map(part => "{part.amount.portion().text()} {name_of(catalog, part.ingredient)}")
    .join(" + ")
}

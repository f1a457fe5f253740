// Finding ingredients in the list that the server sends.
import text_search
import ../../src/ingredients { ListedIngredient }

pub fn matching(catalog: [ListedIngredient], search: Str) -> List<ListedIngredient> {
  catalog.filter(
    it => text_search.contains("{it.details.name} {it.details.description}", search.trim())
  )
}

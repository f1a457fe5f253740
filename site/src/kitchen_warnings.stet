// An answer fitted the cook's lists when it was sent, but they may have changed since. So these go
// wherever a cook can read one.
import ../../share/ticks { Ticks }
import ../../src/ingredients { ListedIngredient }
import ../../src/outline { Outline }

pub view KitchenWarnings(shown: Outline, all: List<ListedIngredient>, mine: Ticks) {
  live used = all.filter(it => shown.totals.any(total => total.ingredient == it.id))
  live avoided = @used.filter(it => mine.is_avoided(it.id, it.details))
  live missing = @used.filter(it => not mine.has.has(it.id))

  if not @avoided.is_empty() {
    <p class="alert danger">"This answer uses something that you now avoid: {names(@avoided)}."</p>
  }
  if not @missing.is_empty() {
    <p class="alert warning">
      "This answer uses something that you no longer have: {names(@missing)}."
    </p>
  }
}

fn names(listed: [ListedIngredient]) -> Text { listed.map(it => Text(it.details.name)).join(", ") }

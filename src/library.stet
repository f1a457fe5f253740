// The saved substitutions, which only editors see. One is never edited, so that a draft or an
// answer that was built from it keeps saying what the editor read.
import calls
import server/backend { Staff, Tx }
import ../share/amounts { Amount }
import ../share/choices { ChosenPart, ChosenRecipe }
import ../share/recipes { Part, Recipe }
import ./account
import ./readiness { is_still_called }
import ./search { Candidate }
import ./starter/foods { Food }
import ./starter/substitutions
import ./state { SavedIngredient, State, Substitution }

pub data ListedSubstitution { key id: Text, recipe: Recipe, author: Text, times_sent: Int }

// Leaves out those that are retired.
export query list(_: Staff, db: State) -> List<ListedSubstitution> {
  db.substitutions.all_by(it => it.in_use).map(row => listed(db, row.key(), row.value()))
}

pub fn listed(db: State, id: Str, saved: Substitution) -> ListedSubstitution {
  ListedSubstitution {
    id,
    recipe: saved.recipe,
    author: account.name_of(db, saved.author_id),
    times_sent: times_sent(db, id),
  }
}

fn times_sent(db: State, id: Str) -> Int { db.answers.count_by(it => it.substitution, id) }

// The substitutions that a draft may use, with the most often sent first, and then the oldest.
pub fn candidates(db: State) -> List<Candidate> {
  claim search.are_in_use(result, db.substitutions)
  claim every id: Text {
    if db.substitutions.row(id)?.is_retired == false {
      any found in result { found.id == id }
    }
  }

  all = db.substitutions
    .all_by(it => it.in_use)
    .map(row => Candidate { id: row.key(), recipe: row.value().recipe })
  prove every id: Text {
    if db.substitutions.row(id) is some(saved) and not saved.is_retired {
      db.substitutions.rows_with(it => it.in_use, saved.recipe.replaces.ingredient).has(id)
        and any found in all { found.id == id }
    }
  }

  all.sorted_by(it => -times_sent(db, it.id))
}

export mutation add(_: Staff, edit db: State, edit tx: Tx, chosen: ChosenRecipe) -> Text {
  claim if succeeds {
    db.substitutions.row(result)?.recipe is some(saved)
      and is_as_chosen(db, saved.replaces, chosen.replaces)
      and saved.parts.size == chosen.parts.size
      and every i, part in saved.parts { is_as_chosen(db, part, chosen.parts[i]) }
  }

  db.check_not_renamed(chosen.replaces.ingredient, field: "replaces.ingredient.id")
  for i, part in chosen.parts {
    db.check_not_renamed(part.ingredient, field: "parts[{i}].ingredient.id")
  }

  save(edit db, edit tx, chosen.recipe())
}

spec fn is_as_chosen(db: State, saved: Part, chosen: ChosenPart) -> Bool {
  saved.ingredient == chosen.ingredient.id and is_still_called(db, chosen.ingredient)
}

fn save(edit db: State, edit tx: Tx, recipe: Recipe) -> Text {
  check_recipe(db, recipe)
  id = tx.new_id()
  db.substitutions.insert(id, Substitution { recipe, author_id: tx.user_id })
  id
}

// Retires one substitution, and adds another in its place.
export mutation revise(editor: Staff, edit db: State, edit tx: Tx, id: Text, chosen: ChosenRecipe) {
  saved = in_use(db, id)
  if chosen.recipe() == saved.recipe { return }
  db.substitutions.put(id, Substitution { ..saved, is_retired: true })
  _ = add(editor, edit db, edit tx, chosen)
}

export mutation retire(_: Staff, edit db: State, id: Text) {
  db.substitutions.put(id, Substitution { ..in_use(db, id), is_retired: true })
}

// Fills an empty desk with common ingredients and substitutions, in the name of whoever asks.
export mutation load_starter(editor: Staff, edit db: State, edit tx: Tx) {
  if db.ingredients.size() > 0 { fail calls.invalid("The desk has ingredients already.") }
  for food in Food.all {
    db.ingredients.insert(food.name, SavedIngredient {
      details: food.ingredient(),
      editor_id: editor.id,
    })
  }

  spec earlier = db.substitutions
  for recipe in substitutions.all {
    // Each row is as it was, or is new, signed and well measured, which the rules need.
    invariant every id: Text {
      identical(db.substitutions.row(id), earlier.row(id))
        or (earlier.row(id) is none
          and db.substitutions.row(id) is some(added)
          and added.author_id == tx.user_id
          and state.is_well_measured(db.ingredients, added.recipe))
    }

    _ = save(edit db, edit tx, recipe)
  }
}

pub fn in_use(db: State, id: Str) -> Substitution {
  saved = db.substitution(id)
  if saved.is_retired {
    fail calls.invalid("Someone has retired or revised that substitution.")
  }

  saved
}

fn check_recipe(db: State, recipe: Recipe) {
  claim if succeeds { state.is_well_measured(db.ingredients, recipe) }

  replaced = recipe.replaces.ingredient
  check_unit(db, replaced, recipe.replaces.amount, field: "replaces.amount.unit")
  for i, part in recipe.parts {
    check_unit(db, part.ingredient, part.amount, field: "parts[{i}].amount.unit")
    if part.ingredient == replaced {
      fail calls.invalid(
        "An ingredient can't stand in for itself.",
        field: "parts[{i}].ingredient.id",
      )
    }

    if recipe.parts[..i].any(earlier => earlier.ingredient == part.ingredient) {
      fail calls.invalid("That's in this substitution already.", field: "parts[{i}].ingredient.id")
    }
  }
}

// Spoons can't be turned into grams, so every amount of an ingredient has to use its own measure.
pub fn check_unit(db: State, ingredient_id: Str, amount: Amount, field: Str) {
  ingredient = db.ingredient(ingredient_id)
  if amount.unit.measure != ingredient.measure {
    fail calls.invalid(
      "{ingredient.name} is measured {ingredient.measure.label.lower_ascii()}.",
      field: field,
    )
  }
}

// The ingredients that cooks tick and that substitutions are made of. Editors keep the list.
import calls { Edit }
import server/backend { Staff, Tx, User }
import ../share/food { Ingredient, IngredientName }
import ../share/names { plain_name }
import ./access
import ./readiness
import ./state { SavedIngredient, State }

pub data ListedIngredient { key id: Text, details: Ingredient, earlier_names: List<IngredientName> }

export query list(_: User, db: State) -> List<ListedIngredient> {
  db.ingredients.all_by(it => it.name).map(row => {
    SavedIngredient { details, earlier_names, .. } = row.value()
    ListedIngredient { id: row.key(), details, earlier_names }
  })
}

export mutation add(editor: Staff, edit db: State, edit tx: Tx, details: Ingredient) -> Text {
  id = tx.new_id()
  check_name_is_free(db, id, details.name)
  db.ingredients.insert(id, SavedIngredient { details, editor_id: editor.id })
  id
}

export mutation update(
  editor: Staff,
  edit db: State,
  id: Text,
  change: Edit<Ingredient>,
) -> Ingredient {
  // Short of a rename, only a saved amount stands in the way of an edit, and only of a new measure.
  claim if old db.ingredients.row(id) is some(row)
      and change.over(row.details) returns edited
      and edited.name == row.details.name {
    succeeds
        == (edited.measure == row.details.measure or not readiness.has_saved_amount(old db, id))
      and if succeeds { db.ingredients.row(id)?.details == edited }
  }

  SavedIngredient { details: saved, earlier_names: known_as, .. } = db.saved_ingredient(id)
  details = change.over(saved)
  check_name_is_free(db, id, details.name)
  if plain_name(details.name) != plain_name(saved.name) { check_name_is_unused(db, editor, id) }
  if details.measure != saved.measure { check_has_no_amounts(db, id) }
  earlier_names =
    (known_as + [saved.name]).filter(name => plain_name(name) != plain_name(details.name))
  db.ingredients.put(id, SavedIngredient { details, editor_id: editor.id, earlier_names })
  details
}

// With two ingredients of one name, a cook could avoid one and be given the other.
fn check_name_is_free(db: State, id: Str, name: Str) {
  holders = db.ingredients_named(name)
  if holders.is_empty() or holders.has(id) { return }
  fail calls.invalid("{db.ingredient(holders[0]).name} is already on the list.", field: "name")
}

// Cooks know an ingredient only by its name, so a new one could make it another food to them.
fn check_name_is_unused(db: State, editor: Staff, id: Str) {
  claim if succeeds { not db.refers_to(id) }

  question_ids = access.question_ids(db, editor)
  reason = if question_ids.any(it => access.question(db, editor, it).asked.subject == :listed(id)) {
    "A question is about this"
  } else if db.answers.all().values().any(answer => answer.uses(id)) {
    "An answer that was sent uses this"
  } else if db.checks.all().values().any(all => all.lists(id)) {
    "A check asks about this"
  } else if access.is_ticked_by_anyone(db, editor, id) {
    "A cook has ticked this"
  } else {
    return
  }

  fail calls.invalid("{reason}, so it can't be renamed.", field: "name")
}

// A retired substitution counts, since answers that were built on it are still read.
fn check_has_no_amounts(db: State, id: Str) {
  if db.substitutions.all().values().any(saved => saved.recipe.has_amount_of(id)) {
    fail calls.invalid(
      "A saved substitution has an amount of this, so how it's measured can't be changed. Retired ones count too.",
      field: "measure",
    )
  }
}

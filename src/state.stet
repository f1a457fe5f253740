// What the server saves, and the rules that it follows. Rows are held in memory, and each change is
// synced to a log on disk before the reply is sent.
import calls
import unicode
import server/members
import server/private_rows { Private }
import server/saved_state
import server/store
import ../share/asking { Asked }
import ../share/food { Ingredient }
import ../share/recipes { Recipe }
import ../share/ticks { Ticks }
import ./roles { Role }

// A form shows the message that follows each `where`.
pub type UserName = Text
  where not it.is_blank() and it.char_count() <= 100, "Enter a name of up to 100 characters."

// `editor_id` is whoever saved it last.
pub data SavedIngredient { details: Ingredient, editor_id: Text }

pub data IngredientIndexes { name: store.Index<Text> }

pub IngredientIndexes is store.Indexes<Text, SavedIngredient> {
  fn add_keys(edit self, _id: Text, saved: SavedIngredient) {
    @name.add_unique(unicode.name_key(saved.details.name))
  }
}

pub data Substitution { recipe: Recipe, author_id: Text, is_retired: Bool = false }

// `in_use` has those that aren't retired, by the ingredient that they replace.
pub data SubstitutionIndexes { in_use: store.Index<Text> }

pub SubstitutionIndexes is store.Indexes<Text, Substitution> {
  fn add_keys(edit self, _id: Text, saved: Substitution) {
    if not saved.is_retired { @in_use.add(saved.recipe.replaces.ingredient) }
  }
}

// `revision` goes up with each change, so lists that are changed and changed back still differ.
pub data Kitchen { ticks: Ticks = Ticks {}, revision: Int = 0 }

pub data Question { cook_id: Text, asked: Asked, asked_at: Moment }

pub data QuestionIndexes { cook: store.Index<Text> }

pub QuestionIndexes is store.Indexes<Text, Question> {
  fn add_keys(edit self, _id: Text, question: Question) { @cook.add(question.cook_id) }
}

pub type State {
  // By user id. Show these to others, and not email addresses.
  pub names: store.Table<Text, UserName> = store.Table(),
  pub ingredients: store.Table<Text, SavedIngredient, store.InMemory, IngredientIndexes> =
    store.Table(),
  pub substitutions: store.Table<Text, Substitution, store.InMemory, SubstitutionIndexes> =
    store.Table(),
  pub kitchens: store.Table<Text, Private<Kitchen>> = store.Table(),  // by cook
  pub questions: store.Table<Text, Question, store.InMemory, QuestionIndexes> = store.Table(),
}

pub State is store.Tables

pub fn State.ingredient(self, id: Str) -> Ingredient {
  @ingredients.get(id)?.details else fail calls.not_found("That ingredient isn't on the list.")
}

pub const database = saved_state.Database<State>.new()

// Users sign in with an email address that they've shown is theirs. Their session is in a cookie.
pub const store_options: saved_state.Options = saved_state.Options {
  members: members.Options {
    token_transport: :cookie,
    names: :confirmed_emails,
    // So that an admin who leaves can be removed by another. Any admin can then demote or disable
    // the rest.
    top_role: Role.admin.rank(),
  },
}

pub State is saved_state.Stored {
  keeps_members = true
  keeps_jobs = true
  staff_role = Role.editor.rank()  // The lowest rank for an export that takes `Staff`.

  // This runs after every change, whichever mutation, job or sign-up made it. If a rule is broken,
  // nothing is saved.
  fn rules(before: State, after: State, edit tx: saved_state.Tx) {
    // A new table won't compile until it's listed here. Give it a rule, or write `name: _`.
    State { names, ingredients, substitutions, kitchens, questions } = after
    is_editor = tx.role >= Role.editor.rank()

    only_own_name = names.all_changes(before.names, (member_id, _, _) => member_id == tx.user_id)
    tx.guard_rule("only editors can set someone else's name", only_own_name or is_editor)

    by_editor = ingredients.all_changes(before.ingredients, (_, _, _) => is_editor)
    tx.guard_rule("only editors change the ingredients", by_editor)

    measures_stay = ingredients.all_changes(before.ingredients, (_, was, now) => {
      was is none or was?.details.measure == now?.details.measure
    })

    tx.guard_rule("an ingredient stays on the list, and keeps its measure", measures_stay)

    only_retired = substitutions.all_changes(before.substitutions, (_, was, now) => {
      previous = was else return is_editor and now?.author_id == tx.user_id
      is_editor and now == Substitution { ..previous, is_retired: true }
    })

    tx.guard_rule("editors sign their substitutions, and can then only retire them", only_retired)

    own_kitchen =
      kitchens.all_changes(before.kitchens, (id, _, now) => id == tx.user_id and now?.owner == id)
    tx.guard_rule("only a cook changes their own lists", own_kitchen)

    is_counted = kitchens.all_changes(before.kitchens, (id, _, _) => {
      after.kitchen_for_rules(id).revision > before.kitchen_for_rules(id).revision
    })

    tx.guard_rule("each change to a cook's lists makes a new revision", is_counted)

    own_questions = questions.all_changes(before.questions, (_, was, now) => {
      (was is none and now?.cook_id == tx.user_id) or (now is none and was?.cook_id == tx.user_id)
    })

    tx.guard_rule("only a cook asks or withdraws their own questions", own_questions)
  }
}

fn State.kitchen_for_rules(self, cook_id: Str) -> Kitchen {
  stored = @kitchens.get(cook_id) else return Kitchen {}
  stored.read(private_rows.read_as(stored.owner)) else never
}

// What the server saves. Rows are held in memory, and each change is synced to a log on disk before
// the reply is sent.
part rules

import calls
import unicode
import server/members
import server/private_rows { Private }
import server/saved_state
import server/store
import ../share/asking { Asked }
import ../share/food { Ingredient }
import ../share/recipes { Recipe }
import ../share/ticks { Ticks }
import ./roles { Role }

// A form shows the message that follows each `where`.
pub type UserName = Text
  where not it.is_blank() and it.char_count() <= 100, "Enter a name of up to 100 characters."

// `editor_id` is whoever saved it last.
pub data SavedIngredient { details: Ingredient, editor_id: Text }

pub data IngredientIndexes { name: store.Index<Text> }

pub IngredientIndexes is store.Indexes<Text, SavedIngredient> {
  fn add_keys(edit self, _id: Text, saved: SavedIngredient) {
    @name.add_unique(unicode.name_key(saved.details.name))
  }
}

pub data Substitution { recipe: Recipe, author_id: Text, is_retired: Bool = false }

// `in_use` has those that aren't retired, by the ingredient that they replace.
pub data SubstitutionIndexes { in_use: store.Index<Text> }

pub SubstitutionIndexes is store.Indexes<Text, Substitution> {
  fn add_keys(edit self, _id: Text, saved: Substitution) {
    if not saved.is_retired { @in_use.add(saved.recipe.replaces.ingredient) }
  }
}

// `revision` goes up with each change, so lists that are changed and changed back still differ.
pub data Kitchen { ticks: Ticks = Ticks {}, revision: Int = 0 }

pub data Question { cook_id: Text, asked: Asked, asked_at: Moment }

pub data QuestionIndexes { cook: store.Index<Text> }

pub QuestionIndexes is store.Indexes<Text, Question> {
  fn add_keys(edit self, _id: Text, question: Question) { @cook.add(question.cook_id) }
}

pub type State {
  // By user id. Show these to others, and not email addresses.
  pub names: store.Table<Text, UserName> = store.Table(),
  pub ingredients: store.Table<Text, SavedIngredient, store.InMemory, IngredientIndexes> =
    store.Table(),
  pub substitutions: store.Table<Text, Substitution, store.InMemory, SubstitutionIndexes> =
    store.Table(),
  pub kitchens: store.Table<Text, Private<Kitchen>> = store.Table(),  // by cook
  pub questions: store.Table<Text, Question, store.InMemory, QuestionIndexes> = store.Table(),
}

pub State is store.Tables

pub fn State.ingredient(self, id: Str) -> Ingredient {
  @ingredients.get(id)?.details else fail calls.not_found("That ingredient isn't on the list.")
}

pub const database = saved_state.Database<State>.new()

// Users sign in with an email address that they've shown is theirs. Their session is in a cookie.
pub const store_options: saved_state.Options = saved_state.Options {
  members: members.Options {
    token_transport: :cookie,
    names: :confirmed_emails,
    // So that an admin who leaves can be removed by another. Any admin can then demote or disable
    // the rest.
    top_role: Role.admin.rank(),
  },
}

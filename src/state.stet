// What the server saves. Rows are held in memory, and each change is synced to a log on disk before
// the reply is sent.
part rules
part suitability

import calls
import unicode
import server/members
import server/private_rows { Private }
import server/saved_state { Tx }
import server/store
import ../share/asking { Asked }
import ../share/checking { Inquiry, Reply }
import ../share/choices { Choice }
import ../share/food { Ingredient, IngredientName }
import ../share/names { plain_name }
import ../share/recipes { Job, LongText, Part, Recipe }
import ../share/ticks { Ticks }
import ./fidelity
import ./library
import ./plan { Need, Plan }
import ./roles { Role }
import ./search { Candidate }

// A form shows the message that follows each `where`.
pub type UserName = Text
  where not it.is_blank() and it.char_count() <= 100, "Enter a name of up to 100 characters."

// `editor_id` is whoever saved it last. Words that were written before a rename may still use one
// of its `earlier_names`.
pub data SavedIngredient {
  details: Ingredient,
  editor_id: Text,
  earlier_names: List<IngredientName> = [],
}

// A rule keeps `plain_name` unique. If the index did, a store that an earlier release had left with
// two such names wouldn't open.
pub data IngredientIndexes { name: store.Index<Text>, plain_name: store.Index<Text> }

pub IngredientIndexes is store.Indexes<Text, SavedIngredient> {
  fn add_keys(edit self, _id: Text, saved: SavedIngredient) {
    @name.add_unique(unicode.name_key(saved.details.name))
    @plain_name.add(plain_name(saved.details.name))
  }
}

pub type Ingredients = store.Table<Text, SavedIngredient, store.InMemory, IngredientIndexes>

pub data Substitution { recipe: Recipe, author_id: Text, is_retired: Bool = false }

// `in_use` has those that aren't retired, by the ingredient that they replace.
pub data SubstitutionIndexes { in_use: store.Index<Text> }

pub SubstitutionIndexes is store.Indexes<Text, Substitution> {
  fn add_keys(edit self, _id: Text, saved: Substitution) {
    if not saved.is_retired { @in_use.add(saved.recipe.replaces.ingredient) }
  }
}

pub type Substitutions = store.Table<Text, Substitution, store.InMemory, SubstitutionIndexes>

// `revision` goes up with each change, so lists that are changed and changed back still differ.
pub data Kitchen { ticks: Ticks = Ticks {}, revision: Int = 0 }

// Once an editor has said which ingredient was meant, `typed_name` is what the cook had called it.
// `corrections` counts their later choices, so one that's changed and changed back still differs.
// Once the cook has agreed to another job, `first_job` is the one that they asked with.
pub data Question {
  cook_id: Text,
  asked: Asked,
  asked_at: Moment,
  typed_name: IngredientName? = none,
  corrections: Int = 0,
  first_job: Job? = none,
}

pub fn Question.about(self, ingredient: Str) -> Question {
  var identified = self
  match @asked.subject {
    :unlisted(name) => identified.typed_name = name
    :listed(_) => identified.corrections += 1
  }

  identified.asked.subject = :listed(ingredient)
  identified
}

pub fn Question.for_job(self, job: Job) -> Question {
  Question { ..self, asked: Asked { ..@asked, job }, first_job: @first_job else @asked.job }
}

pub data QuestionIndexes { cook: store.Index<Text> }

pub QuestionIndexes is store.Indexes<Text, Question> {
  fn add_keys(edit self, _id: Text, question: Question) { @cook.add(question.cook_id) }
}

pub data Check { inquiry: Inquiry, editor_id: Text, sent_at: Moment }

// It has no reply if an editor closed it.
pub data ClosedCheck { sent: Check, reply: Reply? = none }

// One question's checks, oldest first. Each one's number is how many came before it.
pub data Checks { closed: List<ClosedCheck> = [], open: Check? = none }

// Returns none if that check has been closed, even if a newer one is open.
pub fn Checks.open_at(self, number: Int) -> Check? {
  if number == @closed.size { @open } else { none }
}

pub fn Checks.replies(self) -> Int { @closed.count(it => it.reply is not none) }

pub fn Checks.lists(self, ingredient: Str) -> Bool {
  @closed.any(it => it.sent.inquiry.ingredients.has(ingredient))
    or @open?.inquiry.ingredients.has(ingredient) == true
}

// `kitchen_revision` says which of the cook's lists it was built from.
pub data Draft { plan: Plan, kitchen_revision: Int, passed_over: List<Text> = [], editor_id: Text }

// Drafts belong to the editors together. This is no account's id, so no cook can read one.
pub const drafts_owner = "editors"

// It has no plan if the editor found nothing that would work.
pub data Answer { plan: Plan?, message: LongText, editor_id: Text, sent_at: Moment }

// A line that's swapped counts too, since the cook reads its name.
pub fn Answer.uses(self, ingredient: Str) -> Bool {
  @plan is some(sent) and sent.lines.any(line => line.part.ingredient == ingredient)
}

pub data AnswerIndexes { substitution: store.Index<Text> }

pub AnswerIndexes is store.Indexes<Text, Answer> {
  fn add_keys(edit self, _id: Text, answer: Answer) {
    sent = answer.plan else return
    for id in Set.of(sent.substitutions()) { @substitution.add(id) }
  }
}

// The questions that the desk marks "Cook replied". Making a draft clears the mark, so it's kept
// apart from the checks, which a cook reads.
pub type NewReplies = store.Table<Text, Bool>

pub type State {
  // By user id. Show these to others, and not email addresses.
  pub names: store.Table<Text, UserName> = store.Table(),
  pub ingredients: Ingredients = store.Table(),
  pub substitutions: Substitutions = store.Table(),
  pub kitchens: store.Table<Text, Private<Kitchen>> = store.Table(),  // by cook
  pub questions: store.Table<Text, Question, store.InMemory, QuestionIndexes> = store.Table(),
  pub drafts: store.Table<Text, Private<Draft>> = store.Table(),  // by question
  // By question too. Other modules go through `add_answer`, whose callers main.stet lists.
  pub readonly answers: store.Table<Text, Answer, store.InMemory, AnswerIndexes> = store.Table(),
  pub checks: store.Table<Text, Checks> = store.Table(),  // by question
  pub new_replies: NewReplies = store.Table(),
}

pub State is store.Tables

pub fn State.saved_ingredient(self, id: Str) -> SavedIngredient {
  @ingredients.get(id) else fail calls.not_found("That ingredient isn't on the list.")
}

pub fn State.ingredient(self, id: Str) -> Ingredient { @saved_ingredient(id).details }

pub fn State.check_not_renamed(self, choice: Choice, field: Str? = none) {
  if why_not_chosen(@ingredient(choice.id), choice) is some(reason) {
    fail calls.invalid(reason, field: field)
  }
}

pub fn why_not_chosen(ingredient: Ingredient, choice: Choice) -> Text? {
  claim (result is none)
    == (not choice.name.is_empty() and plain_name(choice.name) == plain_name(ingredient.name))

  if choice.name.is_empty() { return "Choose an ingredient from the list." }
  if plain_name(choice.name) == plain_name(ingredient.name) { return none }
  "{choice.name} has been renamed to {ingredient.name}, so nothing was saved."
}

// Returns the ids of those whose names read like this.
pub fn State.ingredients_named(self, name: Str) -> List<Text> {
  @ingredients.all_with_key(it => it.plain_name, plain_name(name)).keys()
}

pub fn State.substitution(self, id: Str) -> Substitution {
  @substitutions.get(id) else fail calls.not_found("There's no such substitution.")
}

pub fn State.check_unanswered(self, question_id: Str) {
  if @answers.has(question_id) {
    fail calls.invalid("That question has already been answered.")
  }
}

pub fn State.add_answer(edit self, question_id: Str, take answer: Answer) {
  @answers.insert(question_id, answer)
}

pub fn State.checks_on(self, question_id: Str) -> Checks { @checks.get(question_id) else Checks {} }

// Does nothing if no check is open.
pub fn State.close_check(edit self, question_id: Str, reply: Reply? = none) {
  var all = @checks_on(question_id)
  sent = all.open.take() else return
  all.closed.push(ClosedCheck { sent, reply })
  @checks.put(question_id, all)
}

pub spec fn State.differs_only_in_drafting(self, other: State) -> Bool {
  identical(self, State { ..other, drafts: @drafts, new_replies: @new_replies })
}

pub const database = saved_state.Database<State>.new()

// Users sign in with an email address that they've shown is theirs. Their session is in a cookie.
pub const store_options: saved_state.Options = saved_state.Options {
  members: members.Options {
    token_transport: :cookie,
    names: :confirmed_emails,
    // So that an admin who leaves can be removed by another. Any admin can then demote or disable
    // the rest.
    top_role: Role.admin.rank(),
  },
}

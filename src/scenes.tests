// What the scenes about questions and answers have in common. Steps on the page are in pages.tests,
// and people come from account.tests and people.tests.
import calls { Edit, ExportCall, Seen }
import tasks
import server/scenarios { Call, TestClient }
import ../share/amounts { Amount, Number, Unit }
import ../share/asking { Asked }
import ../share/checking { Inquiry, Reply, Stocked, Verdict }
import ../share/choices {
  Choice, ChosenPart, ChosenQuestion, ChosenRecipe, ChosenSubject, ChosenTick,
}
import ../share/food { Ingredient }
import ../share/recipes { Job, Part, Recipe }
import ../share/ticks { Tick }
import ./account { joined }
import ./answers
import ./bench
import ./checks
import ./drafts { ShownDraft }
import ./ingredients { ListedIngredient }
import ./kitchen
import ./library
import ./outline { Outline }
import ./people { invited }
import ./questions
import ./starter/foods { Food }

// ## Setting up

// Returns Eri, an editor who has loaded the starter set.
pub fn stocked_desk() -> TestClient {
  (eri, _) = invited("Eri", :editor)
  eri.send(Server.library.load_starter())
  eri
}

pub fn cook_with(name: Str, at_home: [Food]) -> TestClient {
  cook = joined(name)
  for food in at_home { cook.send(new_tick(:has(food.name), true)) }
  cook
}

// Asks a question, and has the editor make a draft.
pub fn drafted(editor: TestClient, cook: TestClient, asked: Asked) -> Text {
  id = cook.send(new_question(asked))
  editor.send(new_draft(editor, id))
  id
}

// Returns Eri, Ann, and the id of Ann's question about mirin. Its draft is sake and sugar, with
// wine and water in place of the sake. Ann avoids fish.
pub fn drafted_for_ann() -> (TestClient, TestClient, Text) {
  (eri, ann) = (stocked_desk(), cook_with("Ann", [:wine, :water, :sugar]))
  ann.send(new_tick(:avoids_kind(:fish), true))
  id = ann.send(new_question(about_mirin()))
  eri.send(Server.drafts.make(id, substitution_id(eri, :mirin, :sake), []))
  (eri, ann, id)
}

// Like `drafted_for_ann`, but Ann asked about "Potato flour", which Eri has said is katakuriko.
// Its draft has 1½ tbsp of cornstarch for each tablespoon.
pub fn identified_for_ann(amount: Amount) -> (TestClient, TestClient, Text) {
  (eri, ann) = (stocked_desk(), cook_with("Ann", [:cornstarch]))
  asked = Asked { subject: :unlisted("Potato flour"), job: :thickening, amount }
  id = ann.send(new_question(asked))
  eri.send(new_choice(id, "katakuriko"))
  eri.send(Server.drafts.make(id, substitution_id(eri, :katakuriko, :cornstarch), []))
  (eri, ann, id)
}

pub fn tick_salt(cook: TestClient) { cook.send(new_tick(:has("salt"), true)) }

// Adds an ingredient, and returns a tablespoon of it.
pub fn add_spoonful(editor: TestClient, details: Ingredient) -> Part {
  ingredient = editor.send(Server.ingredients.add(details))
  Part { ingredient, job: :sweetness, amount: Amount { number: 1, unit: :tbsp } }
}

pub fn rename(editor: TestClient, from: Str, to: Str) {
  _ = editor.send(new_name(editor, from, to))
}

// ## What to ask and reply

pub fn asking_for(number: Number, unit: Unit, food: Food, job: Job) -> Asked {
  Asked { subject: :listed(food.name), job, amount: Amount { number, unit } }
}

pub fn about_mirin() -> Asked { asking_for(3, :tbsp, :mirin, :sweetness) }

pub fn do_you_have(foods: [Food]) -> Inquiry {
  Inquiry { ingredients: foods.map(food => Text(food.name)) }
}

pub fn saying(verdicts: [(Food, Verdict)]) -> Reply {
  Reply {
    ingredients: verdicts.map(((food, verdict)) => Stocked { ingredient: food.name, verdict }),
  }
}

// ## Calls, which a scene can send at once or keep for later

// These three choose an ingredient by its name in the starter set, unless they're given another.
pub fn new_tick(tick: Tick, is_ticked: Bool, name: Text? = none) -> ExportCall<()> {
  chosen: ChosenTick = match tick {
    :has(id) => :has(choice_by(id, name))
    :avoids(id) => :avoids(choice_by(id, name))
    :avoids_kind(kind) => :avoids_kind(kind)
  }

  Server.kitchen.set(chosen, is_ticked)
}

pub fn new_question(asked: Asked, name: Text? = none) -> ExportCall<Text> {
  subject: ChosenSubject = match asked.subject {
    :listed(id) => :listed(choice_by(id, name))
    :unlisted(typed) => :unlisted(typed)
  }

  Asked { job, amount, dish, details, .. } = asked
  Server.questions.ask(ChosenQuestion { subject, job, amount, dish, details })
}

// The call that says which ingredient a cook meant.
pub fn new_choice(question_id: Str, ingredient: Str, name: Text? = none) -> ExportCall<()> {
  Server.bench.identify(question_id, choice_by(ingredient, name))
}

fn choice_by(id: Str, name: Text?) -> Choice {
  Choice { id, name: name else Text(Food.from_name(id)?.title else id) }
}

pub fn new_recipe(editor: TestClient, recipe: Recipe) -> ExportCall<Text> {
  Server.library.add(chosen_recipe(editor.send(Server.ingredients.list()), recipe))
}

pub fn new_revision(editor: TestClient, id: Str, recipe: Recipe) -> ExportCall<()> {
  Server.library.revise(id, chosen_recipe(editor.send(Server.ingredients.list()), recipe))
}

// Chooses each ingredient by its name in `all`.
pub fn chosen_recipe(all: [ListedIngredient], recipe: Recipe) -> ChosenRecipe {
  parts = recipe.parts.map(part => chosen_part(all, part))
  ChosenRecipe { replaces: chosen_part(all, recipe.replaces), parts, note: recipe.note }
}

fn chosen_part(all: [ListedIngredient], part: Part) -> ChosenPart {
  ChosenPart { ingredient: choice_in(all, part.ingredient), job: part.job, amount: part.amount }
}

fn choice_in(all: [ListedIngredient], id: Str) -> Choice {
  Choice { id, name: all.first_where(it => it.id == id)?.details.name else id }
}

// The call that makes a draft from the first substitution that works.
pub fn new_draft(editor: TestClient, question_id: Str) -> ExportCall<()> {
  first = editor.send(Server.bench.open(question_id)).suggestions[0].saved.id
  Server.drafts.make(question_id, first, [])
}

// The call that approves a question's draft as it is now.
pub fn approval(editor: TestClient, question_id: Str) -> ExportCall<()> {
  Server.answers.approve(Seen.of(draft_of(editor, question_id)), "Enjoy!")
}

// The call that "Make it again and send" makes, from a page that shows the draft as it is now.
pub fn one_press(editor: TestClient, question_id: Str) -> ExportCall<Bool> {
  lists = editor.send(Server.bench.open(question_id)).lists
  Server.answers.remake_and_send(Seen.of(draft_of(editor, question_id)), lists, "Enjoy!")
}

// The call that answers a question in words alone, as it is now.
pub fn explanation(editor: TestClient, question_id: Str) -> ExportCall<()> {
  Server.answers.explain(Seen.of(editor.send(Server.bench.open(question_id)).reading), "Sorry.")
}

// The call that sends a check on a question as it is now.
pub fn new_check(editor: TestClient, question_id: Str, inquiry: Inquiry) -> ExportCall<()> {
  reading = editor.send(Server.bench.open(question_id)).reading
  all = editor.send(Server.ingredients.list())
  chosen = inquiry.ingredients.map(id => choice_in(all, id))
  Server.checks.send(question_id, reading.tally, chosen, job: inquiry.job, note: inquiry.note)
}

pub fn new_name(editor: TestClient, from: Str, to: Str) -> ExportCall<Ingredient> {
  saved = listed(editor, from)
  change = Edit.of(saved.details, Ingredient { ..saved.details, name: to })
  Server.ingredients.update(saved.id, change)
}

// Sends the calls at the same moment, and expects exactly one to succeed. Returns its position.
pub fn expect_one_winner(racing: [Call]) -> Int {
  results = simulate(only: [], () => tasks.map_index(racing.size, i => racing[i].send()))
  expect results.count(it => it.status() == 200) == 1
  results.find_where(it => it.status() == 200) else panic("no call succeeded")
}

// ## Reading back

pub fn listed(client: TestClient, name: Str) -> ListedIngredient {
  all = client.send(Server.ingredients.list())
  copy (all.first_where(it => it.details.name == name) else panic("no such ingredient"))
}

pub fn present_name(client: TestClient, id: Str) -> Text {
  choice_in(client.send(Server.ingredients.list()), id).name
}

// Finds a saved substitution by what it replaces, and by its first part.
pub fn substitution_id(editor: TestClient, replaced: Food, first: Food) -> Text {
  found = editor.send(Server.library.list()).filter(it => {
    it.recipe.replaces.ingredient == replaced.name and it.recipe.parts[0].ingredient == first.name
  })

  found[0].id
}

pub fn draft_of(editor: TestClient, question_id: Str) -> ShownDraft {
  editor.send(Server.drafts.current(question_id)) else panic("there's no draft")
}

pub fn draft_totals(editor: TestClient, question_id: Str) -> Text {
  totals_of(draft_of(editor, question_id).outline)
}

pub fn sent_totals(cook: TestClient, question_id: Str) -> Text? {
  totals_of(try cook.send(Server.questions.one(question_id)).answer?.outline)
}

// What there is to measure out, such as "8 g Dried porcini, 550 ml Water".
fn totals_of(shown: Outline) -> Text {
  shown.totals.map(it => "{it.portion.text()} {it.name}").join(", ")
}

pub fn sent_words(cook: TestClient, question_id: Str) -> Text? {
  cook.send(Server.questions.one(question_id)).answer?.message
}

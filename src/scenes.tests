// What the scenes about questions and answers have in common.
import calls { ExportCall, Seen }
import server/scenarios { TestClient }
import ../share/amounts { Amount, Number, Unit }
import ../share/asking { Asked }
import ../share/checking { Inquiry, Reply, Stocked, Verdict }
import ../share/recipes { Job, Recipe }
import ../share/ticks { Tick }
import ./account { joined }
import ./answers
import ./bench
import ./checks
import ./drafts { ShownDraft }
import ./ingredients
import ./kitchen
import ./library
import ./people { invited }
import ./questions
import ./starter/foods { Food }

// Returns Eri, an editor who has loaded the starter set.
pub fn stocked_desk() -> TestClient {
  (eri, _) = invited("Eri", :editor)
  eri.send(Server.library.load_starter())
  eri
}

pub fn cook_with(name: Str, at_home: [Food]) -> TestClient {
  cook = joined(name)
  for food in at_home { cook.send(new_tick(:has(food.name), true)) }
  cook
}

// These three choose an ingredient by its name in the starter set.
pub fn new_tick(tick: Tick, is_ticked: Bool) -> ExportCall<()> {
  name = if tick is :has(id) | :avoids(id) { some(starter_name(id)) } else { none }
  Server.kitchen.set(tick, is_ticked, name)
}

pub fn new_question(asked: Asked) -> ExportCall<Text> {
  name = if asked.subject is :listed(id) { some(starter_name(id)) } else { none }
  Server.questions.ask(asked, name)
}

// The call that says which ingredient a cook meant.
pub fn new_choice(question_id: Str, ingredient: Str) -> ExportCall<()> {
  Server.bench.identify(question_id, ingredient, starter_name(ingredient))
}

fn starter_name(id: Str) -> Text { Food.from_name(id)?.title else id }

// The names that these ingredients have now.
pub fn names_of(client: TestClient, ids: [Text]) -> List<Text> {
  all = client.send(Server.ingredients.list())
  ids.map(id => Text(all.first_where(it => it.id == id)?.details.name else id))
}

pub fn names_in(client: TestClient, recipe: Recipe) -> List<Text> {
  names_of(client, ([recipe.replaces] + recipe.parts).map(part => part.ingredient))
}

pub fn new_recipe(editor: TestClient, recipe: Recipe) -> ExportCall<Text> {
  Server.library.add(recipe, names_in(editor, recipe))
}

pub fn asking_for(number: Number, unit: Unit, food: Food, job: Job) -> Asked {
  Asked { subject: :listed(food.name), job, amount: Amount { number, unit } }
}

pub fn about_mirin() -> Asked { asking_for(3, :tbsp, :mirin, :sweetness) }

// Finds a saved substitution by what it replaces, and by its first part.
pub fn substitution_id(editor: TestClient, replaced: Food, first: Food) -> Text {
  found = editor.send(Server.library.list()).filter(it => {
    it.recipe.replaces.ingredient == replaced.name and it.recipe.parts[0].ingredient == first.name
  })

  found[0].id
}

// Returns Eri, Ann, and the id of Ann's question about mirin. Its draft is sake and sugar, with
// wine and water in place of the sake. Ann avoids fish.
pub fn drafted_for_ann() -> (TestClient, TestClient, Text) {
  (eri, ann) = (stocked_desk(), cook_with("Ann", [:wine, :water, :sugar]))
  ann.send(new_tick(:avoids_kind(:fish), true))
  id = ann.send(new_question(about_mirin()))
  eri.send(Server.drafts.make(id, substitution_id(eri, :mirin, :sake), []))
  (eri, ann, id)
}

// Like `drafted_for_ann`, but Ann asked about "Potato flour", which Eri has said is katakuriko.
// Its draft has 1½ tbsp of cornstarch for each tablespoon.
pub fn identified_for_ann(amount: Amount) -> (TestClient, TestClient, Text) {
  (eri, ann) = (stocked_desk(), cook_with("Ann", [:cornstarch]))
  asked = Asked { subject: :unlisted("Potato flour"), job: :thickening, amount }
  id = ann.send(new_question(asked))
  eri.send(new_choice(id, "katakuriko"))
  eri.send(Server.drafts.make(id, substitution_id(eri, :katakuriko, :cornstarch), []))
  (eri, ann, id)
}

pub fn draft_of(editor: TestClient, question_id: Str) -> ShownDraft {
  editor.send(Server.drafts.current(question_id)) else panic("there's no draft")
}

// The call that approves a question's draft as it is now.
pub fn approval(editor: TestClient, question_id: Str) -> ExportCall<()> {
  Server.answers.approve(Seen.of(draft_of(editor, question_id)), "Enjoy!")
}

// The call that "Make it again and send" makes, from a page that shows the draft as it is now.
pub fn one_press(editor: TestClient, question_id: Str) -> ExportCall<Bool> {
  lists = editor.send(Server.bench.open(question_id)).lists
  Server.answers.remake_and_send(Seen.of(draft_of(editor, question_id)), lists, "Enjoy!")
}

// The call that sends a check on a question as it is now.
pub fn new_check(editor: TestClient, question_id: Str, inquiry: Inquiry) -> ExportCall<()> {
  reading = editor.send(Server.bench.open(question_id)).reading
  names = names_of(editor, inquiry.ingredients)
  Server.checks.send(question_id, reading.corrections, reading.replies, names, inquiry)
}

pub fn do_you_have(foods: [Food]) -> Inquiry {
  Inquiry { ingredients: foods.map(food => Text(food.name)) }
}

pub fn saying(verdicts: [(Food, Verdict)]) -> Reply {
  Reply {
    ingredients: verdicts.map(((food, verdict)) => Stocked { ingredient: food.name, verdict }),
  }
}

// Gives a text such as "8 g Dried porcini, 550 ml Water".
pub fn draft_totals(editor: TestClient, question_id: Str) -> Text {
  draft_of(editor, question_id).outline.totals.map(it => "{it.portion.text()} {it.name}").join(", ")
}

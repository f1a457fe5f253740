// These tests break each rule in `State.rules` on purpose. The mutations never do, so nothing else
// would notice if a rule were weakened or removed.
import ../share/amounts { Amount }
import ../share/recipes { Part }
import ../share/ticks { Tick }
import ./plan { Line }
import ./samples { spoon_of }

pub fn empty_state() -> State { State {} }

fn sample_state() -> State {
  var before = State {}
  before.ingredients.insert("sake", by_eri(Ingredient { name: "Sake" }))
  before.ingredients.insert("mirin", by_eri(Ingredient { name: "Mirin" }))
  before.ingredients.insert("honey", by_eri(Ingredient { name: "Honey" }))
  before.ingredients.insert("dashi", by_eri(Ingredient { name: "Dashi", contains: [:fish] }))
  before.ingredients.insert("wine", by_eri(Ingredient { name: "Wine" }))
  before.kitchens.insert("ann", kitchen_at(1))
  before.substitutions.insert("first", sake_for_mirin())
  before.substitutions.insert("retired", sake_for_mirin(is_retired: true))
  before.substitutions.insert("for sake", Substitution {
    recipe: Recipe { replaces: spoon_of("sake"), parts: [spoon_of("wine")] },
    author_id: "eri",
  })

  for id in [
    "waiting", "drafted", "outdated", "outgrown", "unsuitable", "stale", "answered", "checked",
  ] {
    before.questions.insert(id, question_by("ann"))
  }

  var unlisted = question_by("ann")
  unlisted.asked.subject = :unlisted("Hon-mirin")
  before.questions.insert("unlisted", unlisted)
  before.questions.insert("identified", unlisted.about("mirin"))
  var for_stock = question_by("ann")
  for_stock.asked.job = :stock
  before.questions.insert("for stock", for_stock)
  before.drafts.insert("drafted", draft_with("sake"))
  before.drafts.insert("outdated", draft_with("sake", kitchen_revision: 0))
  before.drafts.insert("outgrown", draft_of(swapped_plan(), kitchen_revision: 0))
  before.drafts.insert("unsuitable", draft_with("dashi"))
  before.drafts.insert("stale", draft_of(retired_plan()))
  before.answers.insert("answered", answer_with(none))
  before.checks.insert("checked", Checks {
    closed: [ClosedCheck { sent: check_for("kombu") }],
    open: check_for("miso"),
  })

  before
}

// Returns the rule that stops `user_id` from making this edit, if any does. Eri is an editor, and
// everyone else is a cook.
fn broken_rule(user_id: Str, make_edit: fn(edit State)) -> Text? {
  before = sample_state()
  role = if user_id == "eri" { Role.editor.rank() } else { Role.cook.rank() }
  var after = copy before, tx = saved_state.fake_tx(user_id, Moment.epoch(), role)
  make_edit(edit after)
  saved_state.run_rules(before, after, edit tx)
  tx.broken_rule.map(rule => "{rule.text()}")
}

fn by_eri(details: Ingredient) -> SavedIngredient { SavedIngredient { details, editor_id: "eri" } }

test "only editors can set someone else's name" {
  expect broken_rule(each("ann", "eri"), db => db.names.put("ann", "Ann")) is none
  expect broken_rule("bo", db => db.names.put("ann", "Ann"))
    == "only editors can set someone else's name"
}

test "only editors change the ingredients" {
  (id, name) = each(("sake", "Sake"), ("miso", "Miso"))
  saved = by_eri(Ingredient { name, description: "Made with koji" })
  expect broken_rule("eri", db => db.ingredients.put(id, saved)) is none
  expect broken_rule("ann", db => db.ingredients.put(id, saved))
    == "only editors change the ingredients"
}

test "an ingredient stays on the list, and no substitution's amount of it changes its meaning" {
  rule = "an ingredient stays on the list, and no substitution's amount of it changes its meaning"

  // Mirin is only replaced, wine is only used, and honey is in no substitution.
  id = each("sake", "mirin", "wine", "honey")
  weighed = by_eri(Ingredient { name: id, measure: :weight })
  expect broken_rule("eri", db => db.ingredients.put(id, weighed))
    == if id == "honey" { none } else { some(rule) }
  expect broken_rule("eri", db => db.ingredients.remove(id)) == rule
  expect broken_rule("eri", db => {
    db.substitutions.put("for sake", Substitution {
      ..db.substitution("for sake"),
      is_retired: true,
    })

    db.ingredients.put("wine", by_eri(Ingredient { name: "Wine", measure: :weight }))
  }) == rule
}

test "no ingredient takes a name that reads like another's" {
  twin = by_eri(Ingredient { name: "Ｓａｋｅ" })
  expect broken_rule("eri", db => db.ingredients.put("sake", twin)) is none
  expect broken_rule("eri", db => db.ingredients.put(each("mirin", "new"), twin))
    == "no ingredient takes a name that reads like another's"
}

test "no rename changes which food a tick, a question, a check or an answer names" {
  id = each("had", "avoided", "asked about", "swapped", "checked", "once checked", "unused")
  var before = State {}
  before.ingredients.insert(id, by_eri(Ingredient { name: "Sugar" }))
  before.kitchens.insert("bo", Private("bo", Kitchen {
    ticks: Ticks { has: ["had"], avoids: ["avoided"] },
  }))

  before.questions.insert("first", question_by("bo").about("asked about"))
  swapped = Line { depth: 0, part: spoon_of("swapped"), swap: "second" }
  lines: List<Line> = [swapped, Line { depth: 1, part: spoon_of("sake") }]
  before.answers.insert("first", answer_with(Plan { substitution: "first", lines }))
  before.checks.insert("first", Checks {
    closed: [ClosedCheck { sent: check_for("once checked") }],
    open: check_for("checked"),
  })

  var after = copy before
  after.ingredients.put(id, by_eri(Ingredient { name: "SUGAR", contains: [:meat] }))
  expect used_names_stay(before, after)
  after.ingredients.put(id, by_eri(Ingredient { name: "Honey" }))
  expect used_names_stay(before, after) == (id == "unused")
  expect broken_rule("eri", db => db.ingredients.put("sake", by_eri(Ingredient { name: "Shochu" })))
    == "no rename changes which food a tick, a question, a check or an answer names"
}

test "an ingredient is still known by every name that it has had" {
  var before = State {}
  before.ingredients.insert("kuzu", named("Kudzu", earlier_names: ["Kuzu"]))
  (saved, is_remembered) = each(
    (named("Arrowroot", earlier_names: ["Kuzu", "Kudzu"]), true),
    (named("KUZU", earlier_names: ["Kudzu"]), true),
    (named("Arrowroot", earlier_names: ["Kuzu"]), false),
    (named("Arrowroot", earlier_names: ["Kudzu"]), false),
    (named("Kudzu", earlier_names: []), false),
  )
  var after = copy before
  after.ingredients.put("kuzu", saved)
  expect names_are_remembered(before, after) == is_remembered
}

fn named(name: IngredientName, earlier_names: List<IngredientName>) -> SavedIngredient {
  SavedIngredient { ..by_eri(Ingredient { name }), earlier_names }
}

const anns_lists: Ticks = Ticks {
  has: ["sake", "mirin", "honey", "dashi", "wine"],
  avoids: ["honey"],
  avoided_kinds: [:fish],
}

fn kitchen_at(revision: Int, owner: Str = "ann") -> Private<Kitchen> {
  Private(owner, Kitchen { ticks: anns_lists, revision })
}

test "only a cook changes their own lists" {
  rule = "only a cook changes their own lists"
  expect broken_rule("ann", db => db.kitchens.put("ann", kitchen_at(2))) is none
  expect broken_rule(each("bo", "eri"), db => db.kitchens.put("ann", kitchen_at(2))) == rule
  expect broken_rule("ann", db => db.kitchens.put("ann", kitchen_at(2, owner: "bo"))) == rule
  expect broken_rule("eri", db => db.kitchens.remove("ann")) == rule
}

test "each change to a cook's lists makes a new revision" {
  emptied = Private("ann", Kitchen { revision: each(0, 1) })
  expect broken_rule("ann", db => db.kitchens.put("ann", emptied))
    == "each change to a cook's lists makes a new revision"
}

fn sake_for_mirin(author_id: Str = "eri", is_retired: Bool = false) -> Substitution {
  recipe = Recipe { replaces: spoon_of("mirin"), parts: [spoon_of("sake")] }
  Substitution { recipe, author_id, is_retired }
}

test "editors sign their substitutions, and can then only retire them" {
  rule = "editors sign their substitutions, and can then only retire them"
  (retired, anns) = (sake_for_mirin(is_retired: true), sake_for_mirin(author_id: "ann"))
  expect broken_rule("eri", db => db.substitutions.put("new", sake_for_mirin())) is none
  expect broken_rule("eri", db => db.substitutions.put("first", retired)) is none
  expect broken_rule("ann", db => db.substitutions.put("first", retired)) == rule
  expect broken_rule(each("ann", "eri"), db => db.substitutions.put(each("first", "new"), anns))
    == rule
  expect broken_rule("eri", db => db.substitutions.remove("first")) == rule
}

test "a substitution uses listed ingredients, in their own measures" {
  weighed = Part { ..spoon_of("honey"), amount: Amount { number: 20, unit: :g } }
  unfit = each(weighed, spoon_of("amazake"))
  var saved = sake_for_mirin()
  if each(true, false) {
    saved.recipe.replaces = unfit
  } else {
    saved.recipe.parts = [spoon_of("sake"), unfit]
  }

  expect broken_rule("eri", db => db.substitutions.put("new", saved))
    == "a substitution uses listed ingredients, in their own measures"
}

fn question_by(cook_id: Str) -> Question {
  asked = Asked { subject: :listed("mirin"), job: :aroma, amount: spoon_of("mirin").amount }
  Question { cook_id, asked, asked_at: Moment.epoch() }
}

test "only a cook asks or withdraws their own questions" {
  rule = "only a cook asks or withdraws their own questions"
  expect broken_rule("ann", db => db.questions.put("new", question_by("ann"))) is none
  expect broken_rule("ann", db => db.questions.remove("waiting")) is none
  other = each("bo", "eri")
  expect broken_rule(other, db => db.questions.put("new", question_by("ann"))) == rule
  expect broken_rule(other, db => db.questions.remove("waiting")) == rule
}

test "a question only changes in its job, or when an editor names its ingredient" {
  rule = "a question only changes in its job, or when an editor names its ingredient"
  about_sake = Question {
    ..question_by("ann").about("sake"),
    typed_name: "Hon-mirin",
    corrections: 0,
  }

  expect broken_rule("eri", db => db.questions.put("unlisted", about_sake)) is none
  expect broken_rule("ann", db => db.questions.put("unlisted", about_sake)) == rule
  expect broken_rule("eri", db => db.questions.put(each("waiting", "identified"), about_sake))
    == rule
  corrected = Question { ..about_sake, corrections: 1 }
  expect broken_rule("eri", db => db.questions.put("identified", corrected)) is none
  expect broken_rule("eri", db => db.questions.put("waiting", question_by("ann").about("sake")))
    == rule
  other = each("bo", "eri")
  expect broken_rule(other, db => db.questions.put(each("waiting", "unlisted"), question_by(other)))
    == rule
}

// The rule above refuses such an edit first, unless `Question.about` is at fault.
test "a question keeps all that its cook wrote" {
  before = sample_state()
  var after = copy before
  after.questions.put("unlisted", question_by("ann"))
  expect not questions_keep_what_was_written(before, after)
  after.questions.put("unlisted", Question { ..question_by("ann"), typed_name: "Hon-mirin" })
  expect questions_keep_what_was_written(before, after)
  after.questions.put("waiting", Question { ..question_by("ann").for_job(:heat), first_job: none })
  expect not questions_keep_what_was_written(before, after)
  after.questions.put("waiting", question_by("ann").for_job(:heat).for_job(:stock))
  expect questions_keep_what_was_written(before, after)
}

fn plan_with(ingredient: Str) -> Plan {
  Plan { substitution: "first", lines: [Line { depth: 0, part: spoon_of(ingredient) }] }
}

fn draft_with(
  ingredient: Str,
  owner: Str = drafts_owner,
  kitchen_revision: Int = 1,
) -> Private<Draft> {
  Private(owner, Draft { plan: plan_with(ingredient), kitchen_revision, editor_id: "eri" })
}

fn draft_of(drafted: Plan, kitchen_revision: Int = 1) -> Private<Draft> {
  Private(drafts_owner, Draft { plan: drafted, kitchen_revision, editor_id: "eri" })
}

test "a draft is the editors' own, and suits the cook's lists" {
  rule = "a draft is the editors' own, and suits the cook's lists"
  expect broken_rule("eri", db => db.drafts.put("waiting", draft_with("sake"))) is none
  expect broken_rule("ann", db => db.drafts.put("waiting", draft_with("sake"))) == rule
  expect broken_rule("eri", db => db.drafts.put("waiting", draft_with("sake", owner: "ann")))
    == rule
  expect broken_rule("eri", db => db.drafts.put("withdrawn", draft_with("sake"))) == rule

  unsuitable = draft_with(each("sherry", "honey", "dashi", "mirin"))
  expect broken_rule("eri", db => db.drafts.put("waiting", unsuitable)) == rule
}

// src/fidelity.tests has every kind of plan that this rule refuses.
test "a draft follows saved substitutions for what was asked" {
  rule = "a draft follows saved substitutions for what was asked"
  expect broken_rule("eri", db => db.drafts.put("for stock", draft_with("sake"))) == rule

  sake = plan_with("sake")
  unfaithful =
    each(Plan { ..sake, lines: sake.lines + sake.lines }, Plan { ..sake, substitution: "second" })
  expect broken_rule("eri", db => db.drafts.put("waiting", draft_of(unfaithful))) == rule
}

test "a withdrawn question leaves no draft" {
  expect broken_rule("ann", db => db.questions.remove("drafted"))
    == "a withdrawn question leaves no draft"
}

test "nothing that was made for a question outlasts a change of its ingredient or job" {
  before = sample_state()
  var after = copy before
  after.questions.put("drafted", question_by("ann").about("sake"))
  expect not changed_questions_start_afresh(before, after)
  after.drafts.remove("drafted")
  expect changed_questions_start_afresh(before, after)
  after.answers.put("drafted", answer_with(plan_with("sake")))
  expect not changed_questions_start_afresh(before, after)
}

fn answer_with(sent: Plan?, editor_id: Str = "eri") -> Answer {
  Answer { plan: sent, message: "", editor_id, sent_at: Moment.epoch() }
}

test "only an editor sends an answer, and in their own name" {
  answer = answer_with(plan_with("sake"), editor_id: "ann")
  expect broken_rule(each("ann", "eri"), db => db.answers.put("drafted", answer))
    == "only an editor sends an answer, and in their own name"
}

test "only a draft that's current, or that comes out the same when it's made again, is sent" {
  rule = "only a draft that's current, or that comes out the same when it's made again, is sent"
  (sake, dashi) = (answer_with(plan_with("sake")), answer_with(plan_with("dashi")))
  expect broken_rule("eri", db => db.answers.put("drafted", sake)) is none
  expect broken_rule("eri", db => db.answers.put(each("waiting", "withdrawn"), sake)) == rule
  expect broken_rule("eri", db => db.answers.put("unsuitable", dashi)) == rule

  not_the_draft = answer_with(Plan { ..plan_with("sake"), substitution: "second" })
  expect broken_rule("eri", db => db.answers.put("drafted", not_the_draft)) == rule
}

test "an out-of-date draft's plan is only sent if making it again gives that very plan" {
  rule = "only a draft that's current, or that comes out the same when it's made again, is sent"
  expect broken_rule("eri", db => db.answers.put("outdated", answer_with(plan_with("sake"))))
    is none
  expect broken_rule("eri", db => db.answers.put("outgrown", answer_with(swapped_plan()))) == rule

  // This is what making it again would give, but no editor has read it.
  expect broken_rule("eri", db => db.answers.put("outgrown", answer_with(plan_with("sake"))))
    == rule
}

// This suits Ann's lists, but she has sake now, so it would no longer be swapped.
fn swapped_plan() -> Plan {
  swapped = Line { depth: 0, part: spoon_of("sake"), swap: "for sake" }
  Plan { substitution: "first", lines: [swapped, Line { depth: 1, part: spoon_of("wine") }] }
}

fn retired_plan() -> Plan { Plan { ..plan_with("sake"), substitution: "retired" } }

test "a retired substitution is never sent" {
  expect broken_rule("eri", db => db.answers.put("stale", answer_with(retired_plan())))
    == "a retired substitution is never sent"
}

test "an answer is never changed or taken back" {
  rule = "an answer is never changed or taken back"
  reworded = Answer { ..answer_with(none), message: "On second thought…" }
  expect broken_rule("eri", db => db.answers.put("answered", reworded)) == rule
  expect broken_rule("eri", db => db.answers.remove("answered")) == rule
  expect broken_rule("ann", db => db.questions.remove("answered")) == rule
}

fn check_for(ingredient: Text, editor_id: Str = "eri") -> Check {
  Check {
    inquiry: Inquiry { ingredients: [ingredient], job: :heat },
    editor_id,
    sent_at: Moment.epoch(),
  }
}

test "a check is signed, is never edited, and takes only its cook's reply" {
  rule = "a check is signed, is never edited, and takes only its cook's reply"
  (eris, anns) =
    (Checks { open: check_for("miso") }, Checks { open: check_for("miso", editor_id: "ann") })
  expect broken_rule("eri", db => db.checks.put("waiting", eris)) is none
  expect broken_rule(each("ann", "eri"), db => db.checks.put("waiting", anns)) == rule
  expect broken_rule("eri", db => db.close_check("checked")) is none
  expect broken_rule("ann", db => db.close_check("checked")) == rule
  expect broken_rule("ann", db => db.close_check("checked", reply: Reply {})) is none
  expect broken_rule(each("bo", "eri"), db => db.close_check("checked", reply: Reply {})) == rule
  expect broken_rule("eri", db => db.checks.remove("checked")) == rule

  saved = sample_state().checks_on("checked")
  (first, second) = (saved.closed[0], ClosedCheck { sent: check_for("miso") })
  for rewritten in [
    Checks { ..saved, open: check_for("tofu") },
    Checks { ..saved, open: none },
    Checks { ..saved, closed: [] },
    Checks { closed: [second, first] },
    Checks { closed: [first, first] },
  ] {
    expect broken_rule("eri", db => db.checks.put("checked", rewritten)) == rule
  }
}

test "no check asks a cook for something that they avoid" {
  asking = Checks { open: check_for(each("honey", "dashi")) }
  expect broken_rule("eri", db => db.checks.put("waiting", asking))
    == "no check asks a cook for something that they avoid"
}

test "no check stays open once its question is answered or changed" {
  rule = "no check stays open once its question is answered or changed"
  expect broken_rule("eri", db => db.answers.put("checked", answer_with(none))) == rule
  expect broken_rule("eri", db => db.checks.put("answered", Checks { open: check_for("miso") }))
    == rule
  expect broken_rule("ann", db => db.questions.remove("checked")) == rule

  before = sample_state()
  var after = copy before
  after.questions.put("checked", question_by("ann").about("sake"))
  expect not no_check_is_left(before, after)
}

fn change_job(edit db: State, job: Job, reply: Reply?) {
  db.questions.put("checked", question_by("ann").for_job(job))
  db.close_check("checked", reply: reply)
}

test "a question's job only changes when its own cook says Yes to that job" {
  rule = "a question's job only changes when its own cook says Yes to that job"
  yes = Reply { job: :yes }
  expect broken_rule("ann", db => change_job(edit db, :heat, yes)) is none
  expect broken_rule("ann", db => change_job(edit db, :stock, yes)) == rule
  expect broken_rule("ann", db => change_job(edit db, :heat, Reply { job: :no })) == rule
  expect broken_rule("ann", db => change_job(edit db, :heat, none)) == rule
  expect broken_rule(each("bo", "eri"), db => change_job(edit db, :heat, yes)) == rule
  expect broken_rule("ann", db => db.questions.put("waiting", question_by("ann").for_job(:heat)))
    == rule
}

// Returns the rule that stops Ann from flipping one of her ticks as she replies, if any does.
fn broken_by_flipping(tick: Tick) -> Text? {
  broken_rule("ann", db => {
    var ticks = anns_lists
    ticks.set(tick, not anns_lists.is_ticked(tick))
    db.kitchens.put("ann", Private("ann", Kitchen { ticks, revision: 2 }))
    db.close_check("checked", reply: Reply {})
  })
}

test "a reply only changes the Have ticks that its check asked about" {
  expect broken_by_flipping(:has("miso")) is none
  for tick in [Tick.has("kombu"), :has("sake"), :avoids("miso"), :avoids_kind(:fish)] {
    expect broken_by_flipping(tick)
      == "a reply only changes the Have ticks that its check asked about"
  }
}

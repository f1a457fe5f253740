// What an editor has in front of them while they answer one question.
import calls
import text_search
import server/backend { Staff }
import ../share/asking { Asked }
import ../share/choices { Choice }
import ../share/recipes { Job, Part }
import ../share/ticks { Ticks }
import ./access
import ./account
import ./answers { Reading, ShownAnswer }
import ./checks { ShownCheck }
import ./library { ListedSubstitution }
import ./outline { Outline }
import ./plan { Need }
import ./questions
import ./readiness
import ./search { Candidate }
import ./state { State }

// A part that the cook avoids, or else doesn't have and can't replace.
pub data Obstacle { key name: Text, part: Part, is_avoided: Bool }

// A saved substitution for what the cook asked about. It has either an outline or obstacles.
// `would_do` names the ingredients of which any one would get past them all.
pub data Suggestion {
  saved: ListedSubstitution,
  outline: Outline?,
  obstacles: List<Obstacle>,
  would_do: List<Text>,
}

// A job that the cook didn't ask about, but that their ingredient has substitutions for.
pub data OtherJob { key job: Job, can_be_drafted: Bool }

pub data Bench {
  id: Text,
  name: Text,
  typed_name: Text?,
  asked: Asked,
  first_job: Job?,
  asked_at: Moment,
  cook: Text,
  lists: Ticks,
  reading: Reading,
  suggestions: List<Suggestion>,
  other_jobs: List<OtherJob>,
  checks: List<ShownCheck>,
  answer: ShownAnswer?,
}

export query open(editor: Staff, db: State, id: Text) -> Bench {
  question = access.question(db, editor, id)
  kitchen = access.kitchen_behind(db, editor, question)
  (need, all) = (db.need(question, kitchen), library.candidates(db))
  Bench {
    id,
    name: questions.name_of(db, question.asked.subject),
    typed_name: question.typed_name,
    asked: question.asked,
    first_job: question.first_job,
    asked_at: question.asked_at,
    cook: account.name_of(db, question.cook_id),
    lists: kitchen.ticks,
    reading: Reading(db, editor, id, question),
    suggestions: need.map(it => suggest(db, question.asked, it, all)) else [],
    other_jobs: need.map(it => other_jobs(question.asked.job, it, all)) else [],
    checks: checks.shown(db, access.checks(db, editor, id)),
    answer: access.answer(db, editor, id).map(answer => ShownAnswer(db, question, answer)),
  }
}

// Those that work come first.
fn suggest(db: State, asked: Asked, need: Need, all: [Candidate]) -> List<Suggestion> {
  relevant = all.filter(it => it.recipe.is_for(need.replaced, asked.job))
  suggestions = relevant.map(candidate => Suggestion {
    saved: library.listed(db, candidate.id, db.substitution(candidate.id)),
    outline: search.plan_for(candidate, need, all).map(found => Outline(db, found, asked.amount)),
    obstacles: search.obstacles(candidate.recipe, need, all).map(part => Obstacle {
      name: db.ingredient(part.ingredient).name,
      part,
      is_avoided: need.rules_out(part.ingredient),
    }),
    would_do: (search.shortfall(candidate.recipe.parts, 0, need, all) else Set())
      .map(id => Text(db.ingredient(id).name))
      .sorted_by(name => text_search.fold(name)),
  })

  suggestions.sorted_by(it => it.obstacles.size)
}

fn other_jobs(asked_job: Job, need: Need, all: [Candidate]) -> List<OtherJob> {
  Job.all.filter_map(job => {
    relevant = all.filter(it => it.recipe.is_for(need.replaced, job))
    if job == asked_job or relevant.is_empty() { return none }
    OtherJob { job, can_be_drafted: relevant.any(it => search.plan_for(it, need, all) is not none) }
  })
}

// Says which ingredient a cook meant, when they asked about one that wasn't on the list.
export mutation identify(editor: Staff, edit db: State, id: Text, ingredient: Choice) {
  spec earlier = old db.questions.row(id)

  // Editors may choose until the answer is sent, but never in place of the cook's own choice.
  claim succeeds
    == (earlier is some(saved)
      and saved.as_written().subject is :unlisted(_)
      and old db.answers.row(id) is none
      and readiness.is_still_called(old db, ingredient))
  claim if succeeds {
    db.questions.row(id)?.asked.subject == :listed(ingredient.id)
  }

  claim if earlier?.asked.subject == :listed(ingredient.id) { identical(db, old db) }

  // An answer is refused unless it was begun at the latest count, which never comes round again.
  claim if succeeds and earlier is some(saved) and saved.asked.subject is :listed(mistaken) {
    mistaken == ingredient.id or db.questions.row(id)?.corrections == saved.corrections + 1
  }

  question = access.waiting_question(db, editor, id)
  if question.asked.subject is :listed(_) and question.typed_name is none {
    fail calls.invalid("The cook chose this question's ingredient, so it can't be changed.")
  }

  db.check_not_renamed(ingredient, field: "ingredient.id")
  if question.asked.subject == :listed(ingredient.id) { return }
  db.questions.put(id, question.about(ingredient.id))
  db.drafts.remove(id)
  db.close_check(id)
}

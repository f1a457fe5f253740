// When a draft has to be made, and when it, a check or an edit has to go through. The store's rules
// only forbid, so a server that refused everything would keep them. These definitions read the
// saved rows themselves, so that a slip in one of the mutations' helpers can't change them too.
import server/private_rows { Private }
import ../share/checking { Inquiry, Reply }
import ../share/choices { Choice }
import ../share/names { plain_name }
import ../share/recipes { Job, Part }
import ../share/ticks { Ticks }
import ./plan { Need, is_sound }
import ./search { Candidate }
import ./state { Ingredients, Kitchen, Question, State, Substitution }

// Whether the saved substitutions allow a draft that's built on `chosen`.
pub spec fn can_be_drafted(
  db: State,
  question_id: Text,
  chosen: Text,
  passed_over: List<Text>,
) -> Bool {
  question = db.questions.row(question_id) else return false
  :listed(replaced) = question.asked.subject else return false
  terms = Terms { replaced, lists: kitchen_of(db, question.cook_id).ticks, passed_over }
  db.answers.row(question_id) is none
    and db.substitutions.row(chosen) is some(saved)
    and stands_in_for(saved, replaced, question.asked.job)
    and every part in saved.recipe.parts { is_within_reach(db, terms, part, 2) }
}

// What a draft has to work with, apart from the saved substitutions.
pub data Terms { replaced: Text, lists: Ticks, passed_over: List<Text> }

spec fn is_within_reach(db: State, terms: Terms, part: Part, lookups_left: Int) -> Bool {
  decreases max(0, lookups_left)

  if part.ingredient == terms.replaced { return false }
  if state.is_off_limits(db.ingredients, terms.lists, part.ingredient) { return false }
  terms.lists.has.has(part.ingredient)
    or (lookups_left > 0 and any id: Text {
      db.substitutions.row(id) is some(saved)
        and not terms.passed_over.has(id)
        and stands_in_for(saved, part.ingredient, part.job)
        and every inner in saved.recipe.parts {
          is_within_reach(db, terms, inner, lookups_left - 1)
        }
    })
}

spec fn stands_in_for(saved: Substitution, ingredient: Text, job: Job) -> Bool {
  not saved.is_retired
    and saved.recipe.replaces.ingredient == ingredient
    and saved.recipe.replaces.job == job
}

// Whether a waiting question has a draft that nothing has put out of date.
pub spec fn has_current_draft(db: State, question_id: Text) -> Bool {
  question = db.questions.row(question_id) else return false
  :listed(replaced) = question.asked.subject else return false
  draft = inside(db.drafts.row(question_id)) else return false
  kitchen = kitchen_of(db, question.cook_id)
  db.answers.row(question_id) is none
    and draft.kitchen_revision == kitchen.revision
    and is_sound(draft.plan.lines, Need {
      replaced,
      has: kitchen.ticks.has,
      avoids: kitchen.ticks.avoids,
    })
    and is_in_use(db, draft.plan.substitution)
    and every line in draft.plan.lines {
      not state.is_off_limits(db.ingredients, kitchen.ticks, line.part.ingredient)
        and if line.swap is some(id) { is_in_use(db, id) }
    }
}

// The rules see to this for each draft that's saved, since its lines are substitutions' parts.
pub spec fn has_listed_ingredients(db: State, question_id: Text) -> Bool {
  inside(db.drafts.row(question_id)) is some(draft)
    and every line in draft.plan.lines { db.ingredients.row(line.part.ingredient) is not none }
}

spec fn is_in_use(db: State, id: Text) -> Bool { db.substitutions.row(id)?.is_retired == false }

// Whether an ingredient is on the list, under the name that someone chose it by.
pub spec fn is_still_called(db: State, choice: Choice) -> Bool {
  db.ingredients.row(choice.id) is some(saved)
    and not choice.name.is_empty()
    and plain_name(saved.details.name) == plain_name(choice.name)
}

// Whether any substitution, retired or not, replaces or uses an ingredient.
pub spec fn has_saved_amount(db: State, ingredient: Text) -> Bool {
  any id: Text {
    db.substitutions.row(id) is some(saved)
      and (saved.recipe.replaces.ingredient == ingredient
        or any part in saved.recipe.parts { part.ingredient == ingredient })
  }
}

pub spec fn can_be_checked(
  db: State,
  question_id: Text,
  ingredients: List<Choice>,
  job: Job?,
  note: Text,
) -> Bool {
  question = db.questions.row(question_id) else return false
  db.answers.row(question_id) is none
    and db.checks.row(question_id)?.open is none
    and (ingredients.size > 0 or job is not none or not note.is_blank())
    and job != question.asked.job
    and job != :other
    and can_be_asked_for(db, question, kitchen_of(db, question.cook_id).ticks, ingredients)
}

pub spec fn can_be_asked_for(
  db: State,
  question: Question,
  lists: Ticks,
  chosen: [Choice],
) -> Bool {
  chosen.size <= 5 and every i, choice in chosen {
    is_still_called(db, choice)
      and (every earlier in chosen[..i] { earlier.id != choice.id })
      and question.asked.subject != :listed(choice.id)
      and not lists.has.has(choice.id)
      and not state.is_off_limits(db.ingredients, lists, choice.id)
  }
}

pub spec fn can_be_replied_to(
  db: State,
  cook_id: Text,
  question_id: Text,
  number: Int,
  reply: Reply,
) -> Bool {
  all = db.checks.row(question_id) else return false
  inquiry = all.open?.inquiry else return false
  db.questions.row(question_id)?.cook_id == cook_id
    and db.answers.row(question_id) is none
    and number == all.closed.size
    and is_whole(db.ingredients, inquiry, kitchen_of(db, cook_id).ticks, reply)
}

// Whether a reply says Yes or No to just what's still asked, or has words if nothing is.
pub spec fn is_whole(listed: Ingredients, inquiry: Inquiry, lists: Ticks, reply: Reply) -> Bool {
  asked = inquiry.ingredients.filter(id => not state.is_off_limits(listed, lists, id))
  reply.ingredients.map(it => it.ingredient) == asked
    and (reply.job is none) == (inquiry.job is none)
    and (asked.size > 0 or inquiry.job is not none or not reply.words.is_blank())
}

pub spec fn kitchen_of(db: State, cook_id: Text) -> Kitchen {
  inside(db.kitchens.row(cook_id)) else Kitchen {}
}

spec fn inside<T: Copy>(row: Private<T>?) -> T? {
  stored = try row
  stored.read(private_rows.read_as(stored.owner))
}

// ## Lemmas

// Whether the search was given just what's saved.
pub spec fn is_well_fed(db: State, terms: Terms, need: Need, library: [Candidate]) -> Bool {
  need.replaced == terms.replaced
    and need.has == terms.lists.has
    and (every id: Text {
      need.avoids.has(id) == state.is_off_limits(db.ingredients, terms.lists, id)
    })
    and search.are_in_use(library, db.substitutions)
    and (every candidate in library { not terms.passed_over.has(candidate.id) })
    and every id: Text {
      if is_in_use(db, id) and not terms.passed_over.has(id) {
        any candidate in library { candidate.id == id }
      }
    }
}

pub proof fn search_agrees(db: State, terms: Terms, need: Need, library: [Candidate], depth: Int) {
  require is_well_fed(db, terms, need, library) and 0 <= depth <= 2
  claim every part: Part {
    search.can_get(part, depth, need, library) == is_within_reach(db, terms, part, 2 - depth)
  }

  decreases 2 - depth

  if depth < 2 { search_agrees(db, terms, need, library, depth + 1) }
}

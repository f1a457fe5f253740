// When a draft has to be made. The store's rules only forbid, so a server that refused everything
// would keep them. This reads the saved rows itself, and shares no helper with the mutations.
import server/private_rows { Private }
import ../share/recipes { Job, Part }
import ../share/ticks { Ticks }
import ./plan { Need }
import ./search { Candidate }
import ./state { Kitchen, State, Substitution }

// Whether the saved substitutions allow a draft that's built on `chosen`.
pub spec fn can_be_drafted(
  db: State,
  question_id: Text,
  chosen: Text,
  passed_over: List<Text>,
) -> Bool {
  question = db.questions.row(question_id) else return false
  :listed(replaced) = question.asked.subject else return false
  terms = Terms { replaced, lists: kitchen_of(db, question.cook_id).ticks, passed_over }
  db.answers.row(question_id) is none
    and db.substitutions.row(chosen) is some(saved)
    and stands_in_for(saved, replaced, question.asked.job)
    and every part in saved.recipe.parts { is_within_reach(db, terms, part, 2) }
}

// What a draft has to work with, apart from the saved substitutions.
pub data Terms { replaced: Text, lists: Ticks, passed_over: List<Text> }

spec fn is_within_reach(db: State, terms: Terms, part: Part, lookups_left: Int) -> Bool {
  decreases max(0, lookups_left)

  if part.ingredient == terms.replaced { return false }
  if state.is_off_limits(db.ingredients, terms.lists, part.ingredient) { return false }
  terms.lists.has.has(part.ingredient)
    or (lookups_left > 0 and any id: Text {
      db.substitutions.row(id) is some(saved)
        and not terms.passed_over.has(id)
        and stands_in_for(saved, part.ingredient, part.job)
        and every inner in saved.recipe.parts {
          is_within_reach(db, terms, inner, lookups_left - 1)
        }
    })
}

spec fn stands_in_for(saved: Substitution, ingredient: Text, job: Job) -> Bool {
  not saved.is_retired
    and saved.recipe.replaces.ingredient == ingredient
    and saved.recipe.replaces.job == job
}

spec fn kitchen_of(db: State, cook_id: Text) -> Kitchen {
  stored = db.kitchens.row(cook_id) else return Kitchen {}
  stored.read(private_rows.read_as(stored.owner)) else Kitchen {}
}

// ## Lemmas

// Whether the search was given just what's saved.
pub spec fn is_well_fed(db: State, terms: Terms, need: Need, library: [Candidate]) -> Bool {
  need.replaced == terms.replaced
    and need.has == terms.lists.has
    and (every id: Text {
      need.avoids.has(id) == state.is_off_limits(db.ingredients, terms.lists, id)
    })
    and search.are_in_use(library, db.substitutions)
    and (every candidate in library { not terms.passed_over.has(candidate.id) })
    and every id: Text {
      if db.substitutions.row(id)?.is_retired == false and not terms.passed_over.has(id) {
        any candidate in library { candidate.id == id }
      }
    }
}

pub proof fn search_agrees(db: State, terms: Terms, need: Need, library: [Candidate], depth: Int) {
  require is_well_fed(db, terms, need, library) and 0 <= depth <= 2
  claim every part: Part {
    search.can_get(part, depth, need, library) == is_within_reach(db, terms, part, 2 - depth)
  }

  decreases 2 - depth

  if depth < 2 { search_agrees(db, terms, need, library, depth + 1) }
}

// Making a question's draft. Only editors see drafts, and a question has at most one.
import calls
import server/backend { Staff }
import server/private_rows { Private }
import ./access
import ./account
import ./fidelity
import ./library
import ./missed { Tally }
import ./outline { Outline }
import ./readiness { Terms }
import ./search { Candidate }
import ./state { Draft, Question, State, drafts_owner }

// Why a draft can no longer be sent.
pub table Outdated | reason: Str {
  lists_changed    | "The cook has changed their lists since this draft was made."
  retired          | "A substitution in this draft has been retired or revised."
  now_avoided      | "An ingredient in this draft is now marked as something that the cook avoids."
}

// `passed_over` has the ids of the substitutions that an editor has turned down for this draft.
pub data ShownDraft {
  question_id: Text,
  outline: Outline,
  kitchen_revision: Int,
  tally: Tally,
  passed_over: List<Text>,
  editor: Text,
  outdated: Outdated?,
}

export query current(editor: Staff, db: State, question_id: Text) -> ShownDraft? {
  // An editor can read any draft that's current, and isn't told that it's out of date.
  claim if readiness.has_current_draft(db, question_id)
      and readiness.has_listed_ingredients(db, question_id) {
    succeeds
      and result is some(shown)
      and shown.outdated is none
      and shown.question_id == question_id
  }

  question = access.question(db, editor, question_id)
  ShownDraft(db, editor, question_id, question, try access.draft(db, editor, question_id))
}

pub fn ShownDraft.new(
  db: State,
  editor: Staff,
  question_id: Str,
  question: Question,
  draft: Draft,
) -> ShownDraft {
  ShownDraft {
    question_id,
    outline: Outline(db, draft.plan, question.asked.amount),
    kitchen_revision: draft.kitchen_revision,
    tally: Tally(db, editor, question_id, question),
    passed_over: draft.passed_over,
    editor: account.name_of(db, draft.editor_id),
    outdated: why_outdated(db, editor, question, draft),
  }
}

pub fn why_outdated(db: State, editor: Staff, question: Question, draft: Draft) -> Outdated? {
  kitchen = access.kitchen_behind(db, editor, question)
  if kitchen.revision != draft.kitchen_revision { return :lists_changed }
  if draft.plan.substitutions().any(id => db.substitution(id).is_retired) { return :retired }
  if not db.is_suitable(draft.plan, question, kitchen) { return :now_avoided }
  none
}

// Builds a draft on the editor's chosen substitution, in place of any that the question has.
export mutation make(
  editor: Staff,
  edit db: State,
  question_id: Text,
  substitution_id: Text,
  passed_over: List<Text>,
) {
  claim succeeds == readiness.can_be_drafted(old db, question_id, substitution_id, passed_over)
  claim db.differs_only_in_drafting(old db)  // src/privacy.stet shows that no cook can tell.
  claim if succeeds { readiness.has_current_draft(db, question_id) }
  claim if succeeds {
    access.draft(db, editor, question_id) is some(made)
      and made.plan.substitution == substitution_id
      and db.questions.row(question_id) is some(waiting)
      and fidelity.is_faithful(db.substitutions, made.plan, waiting.asked)
  }

  claim if succeeds {
    build(old db, editor, question_id, substitution_id, passed_over) returns fresh
      and access.draft(db, editor, question_id) == fresh
  }

  draft = build(db, editor, question_id, substitution_id, passed_over)
  db.drafts.put(question_id, Private(drafts_owner, draft))
  db.new_replies.remove(question_id)
}

// Tells the page whether `make` would work.
export query can_make(
  editor: Staff,
  db: State,
  question_id: Text,
  substitution_id: Text,
  passed_over: List<Text>,
) -> Bool {
  claim succeeds
    and result == readiness.can_be_drafted(db, question_id, substitution_id, passed_over)

  _ = build(db, editor, question_id, substitution_id, passed_over) catch _ { return false }
  true
}

pub fn build(
  db: State,
  editor: Staff,
  question_id: Text,
  substitution_id: Text,
  passed_over: List<Text>,
) -> Draft {
  question = access.waiting_question(db, editor, question_id)
  kitchen = access.kitchen_behind(db, editor, question)
  recipe = library.in_use(db, substitution_id).recipe
  need = db.need(question, kitchen) else fail calls.invalid("First say which ingredient this is.")
  if not recipe.is_for(need.replaced, question.asked.job) {
    fail calls.invalid("That substitution is for another ingredient or another job.")
  }

  allowed = library.candidates(db).filter(it => not passed_over.has(it.id))
  spec terms = Terms { replaced: need.replaced, lists: kitchen.ticks, passed_over }
  proof readiness.search_agrees(db, terms, need, allowed, 0)
  plan = search.plan_for(Candidate { id: substitution_id, recipe }, need, allowed)
    else fail calls.invalid(if passed_over.is_empty() { cannot_make } else { no_other_way })
  proof fidelity.leaves_nothing_out(db.substitutions, plan.lines, fidelity.due_at(0, recipe.parts))
  Draft { plan, kitchen_revision: kitchen.revision, passed_over, editor_id: editor.id }
}

const cannot_make = "That can't be made from what this cook has."
const no_other_way = "No other saved substitution works for this cook, so the draft is unchanged."

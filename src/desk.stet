// The editors' queue of questions.
import fields
import text_search
import extra/data_table { Query, ServerPage }
import server/backend { Staff }
import ./access
import ./account
import ./drafts
import ./questions
import ./state { Question, State }

pub table Pile | label: Str {
  waiting      | "Waiting"
  with_cook    | "With the cook"
  answered     | "Answered"
}

pub table Status | label: Str {
  replied        | "Cook replied"
  ready          | "Ready to check"
  outdated       | "Draft out of date"
  undrafted      | "Needs a draft"
  unlisted       | "New ingredient"
  checking       | "Check sent"
  sent           | "Sent"
  explained      | "No substitute"
}

pub data DeskRow {
  id: Text,
  ingredient: Text,
  dish: Text,
  job: Text,
  cook: Text,
  asked_at: Moment,
  status: Status,
}

pub DeskRow is fields.Fields

// Answered questions come newest first, and the others oldest first.
export query list(editor: Staff, db: State, pile: Pile, query: Query) -> ServerPage<DeskRow> {
  ids = access.question_ids(db, editor).filter(id => pile_of(db, editor, id) == pile)
  words = query.search_words()
  var rows = ids.map(id => desk_row(db, editor, id))
  rows.retain(
    row => words.all(
      word => text_search.contains("{row.ingredient} {row.dish} {row.job} {row.cook}", word)
    )
  )

  order = query.order(if pile is :answered { "-asked_at" } else { "asked_at" })
  match order.field {
    "ingredient" => rows.sort_by(row => text_search.fold(row.ingredient))
    "job" => rows.sort_by(row => text_search.fold(row.job))
    "cook" => rows.sort_by(row => text_search.fold(row.cook))
    "status" => rows.sort_by(row => Int(row.status))
    else => rows.sort_by(row => row.asked_at)
  }

  if order.is_descending { rows.reverse() }
  query.page_of(rows)
}

fn pile_of(db: State, editor: Staff, id: Str) -> Pile {
  if db.answers.has(id) { return :answered }
  if access.checks(db, editor, id).open is none { :waiting } else { :with_cook }
}

fn desk_row(db: State, editor: Staff, id: Str) -> DeskRow {
  question = access.question(db, editor, id)
  DeskRow {
    id,
    ingredient: questions.name_of(db, question.asked.subject),
    dish: question.asked.dish,
    job: question.asked.job.label,
    cook: account.name_of(db, question.cook_id),
    asked_at: question.asked_at,
    status: status_of(db, editor, id, question),
  }
}

fn status_of(db: State, editor: Staff, id: Str, question: Question) -> Status {
  if access.answer(db, editor, id) is some(answer) {
    return if answer.plan is none { :explained } else { :sent }
  }

  if pile_of(db, editor, id) is :with_cook { return :checking }
  if access.has_new_reply(db, editor, id) { return :replied }
  if question.asked.subject is :unlisted(_) { return :unlisted }
  draft = access.draft(db, editor, id) else return :undrafted
  if drafts.why_outdated(db, editor, question, draft) is none { :ready } else { :outdated }
}

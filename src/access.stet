// Who may see what. Queries and mutations get cooks' rows from these functions, and don't test the
// caller themselves. Only an editor's call has a `Staff` to pass.
import calls
import server/backend { Staff, User }
import server/private_rows { Private }
import ./state { Answer, Checks, Draft, Kitchen, Question, State }

// ## Cooks

// Returns none if the row is someone else's.
pub fn own<T>(user: User, stored: Private<T>) -> read T? {
  from stored

  claim if result is not none { stored.owner == user.id }

  stored.read(private_rows.read_as(user.id))
}

pub fn own_kitchen(db: State, cook: User) -> Kitchen {
  stored = db.kitchens.get(cook.id) else return Kitchen {}
  own(cook, stored) else panic("a kitchen is saved under its owner's id")
}

pub fn own_question_ids(db: State, cook: User) -> List<Text> {
  db.questions.all_with_key(it => it.cook, cook.id).keys()
}

// Someone else's question gets the same refusal as one that doesn't exist.
pub fn own_question(db: State, cook: User, id: Str) -> Question {
  claim if succeeds { result.cook_id == cook.id }

  if db.questions.get(id) is some(found) and found.cook_id == cook.id { return found }
  fail calls.not_found("You have no such question.")
}

pub fn own_answer(db: State, cook: User, question_id: Str) -> Answer? {
  claim if succeeds { db.questions.row(question_id)?.cook_id == cook.id }

  _ = own_question(db, cook, question_id)
  db.answers.get(question_id)
}

pub fn own_checks(db: State, cook: User, question_id: Str) -> Checks {
  claim if succeeds { db.questions.row(question_id)?.cook_id == cook.id }

  _ = own_question(db, cook, question_id)
  db.checks_on(question_id)
}

// ## Editors

pub fn read_as_editor<T>(_editor: Staff, stored: Private<T>) -> read T {
  from stored

  stored.read(private_rows.read_as(stored.owner)) else never
}

pub fn question_ids(db: State, _editor: Staff) -> List<Text> { db.questions.all().keys() }

pub fn question(db: State, _editor: Staff, id: Str) -> Question {
  db.questions.get(id) else fail calls.not_found("That question has been withdrawn.")
}

pub fn waiting_question(db: State, editor: Staff, id: Str) -> Question {
  db.check_unanswered(id)
  question(db, editor, id)
}

// Editors only see the lists of a cook who has asked something.
pub fn kitchen_behind(db: State, editor: Staff, asked: Question) -> Kitchen {
  stored = db.kitchens.get(asked.cook_id) else return Kitchen {}
  read_as_editor(editor, stored)
}

// This goes by every cook's lists, so it doesn't say whose, or which of the two.
pub fn is_ticked_by_anyone(db: State, editor: Staff, ingredient: Str) -> Bool {
  db.kitchens.all().values().any(stored => {
    lists = read_as_editor(editor, stored).ticks
    lists.is_ticked(:has(ingredient)) or lists.is_ticked(:avoids(ingredient))
  })
}

pub fn checks(db: State, _editor: Staff, question_id: Str) -> Checks { db.checks_on(question_id) }

pub fn has_new_reply(db: State, _editor: Staff, question_id: Str) -> Bool {
  db.new_replies.has(question_id)
}

pub fn draft(db: State, editor: Staff, question_id: Str) -> Draft? {
  stored = try db.drafts.get(question_id)
  read_as_editor(editor, stored)
}

pub fn answer(db: State, _editor: Staff, question_id: Str) -> Answer? {
  db.answers.get(question_id)
}

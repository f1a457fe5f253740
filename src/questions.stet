// A cook's own questions.
import calls
import settings { Given }
import server/backend { Tx, User }
import ../share/asking { Asked, Subject }
import ../share/choices { ChosenQuestion }
import ../share/recipes { Job }
import ./access
import ./answers { ShownAnswer }
import ./checks { ShownCheck }
import ./library
import ./readiness
import ./state { Question, State }

// How many unanswered questions a cook may have, so that one can't bury everyone else's.
pub data Quota { max_waiting: Int }

pub data OwnQuestion {
  key id: Text,
  name: Text,
  typed_name: Text?,
  asked: Asked,
  first_job: Job?,
  asked_at: Moment,
  checks: List<ShownCheck>,
  answer: ShownAnswer?,
}

// Gives the newest first.
export query mine(cook: User, db: State) -> List<OwnQuestion> {
  claim if succeeds {
    every shown in result { is_own_and_approved(db, cook.id, shown) }
  }

  access.own_question_ids(db, cook).reversed().map(id => one(cook, db, id))
}

export query one(cook: User, db: State, id: Text) -> OwnQuestion {
  claim if succeeds { result.id == id and is_own_and_approved(db, cook.id, result) }

  question = access.own_question(db, cook, id)
  OwnQuestion {
    id,
    name: name_of(db, question.asked.subject),
    typed_name: question.typed_name,
    asked: question.asked,
    first_job: question.first_job,
    asked_at: question.asked_at,
    checks: checks.shown(db, access.own_checks(db, cook, id)),
    answer: access.own_answer(db, cook, id).map(answer => ShownAnswer(db, question, answer)),
  }
}

// Whether it's this cook's question, with the answer that was sent for it, or none if none was.
spec fn is_own_and_approved(db: State, cook_id: Text, shown: OwnQuestion) -> Bool {
  question = db.questions.row(shown.id) else return false
  if question.cook_id != cook_id or question.asked != shown.asked { return false }
  sent = db.answers.row(shown.id) else return shown.answer is none
  answer = shown.answer else return false
  answer.message == sent.message and match sent.plan {
    some(plan) => answer.outline is some(outline) and outline.shows(plan)
    none => answer.outline is none
  }
}

pub fn name_of(db: State, subject: Subject) -> Text {
  match subject {
    :listed(id) => db.ingredient(id).name
    :unlisted(name) => name
  }
}

export mutation ask(cook: User, edit db: State, edit tx: Tx, chosen: ChosenQuestion) -> Text {
  // Editors get the question as it was asked, unless its ingredient was on the list after all.
  // With a `typed_name`, they could change an ingredient that the cook had chosen.
  claim if succeeds {
    db.questions.row(result) is some(saved)
      and saved.typed_name is none
      and saved.asked.job == chosen.job
      and saved.asked.amount == chosen.amount
      and saved.asked.dish == chosen.dish
      and saved.asked.details == chosen.details
      and match chosen.subject {
        :listed(choice) => saved.asked.subject == :listed(choice.id)
        :unlisted(name) =>
          saved.asked.subject == :unlisted(name) or saved.asked.subject is :listed(_)
      }
  }

  claim if succeeds and chosen.subject is :listed(choice) { readiness.is_still_called(db, choice) }

  if chosen.subject is :listed(choice) { db.check_not_renamed(choice, field: "subject.listed.id") }
  asked = chosen.asked()
  subject = recognized(db, asked.subject)
  if subject is :listed(ingredient) {
    library.check_unit(db, ingredient, asked.amount, field: "amount.unit")
  }

  if asked.job is :other and asked.details.is_blank() {
    fail calls.invalid("Tell us what it does in the dish.", field: "details")
  }

  add_waiting(edit db, edit tx, cook, Question {
    cook_id: cook.id,
    asked: Asked { ..asked, subject },
    asked_at: tx.now,
  })
}

// `ask` won't do for this, since the cook's unit may not fit the ingredient that an editor named.
export mutation ask_again(cook: User, edit db: State, edit tx: Tx, id: Text) -> Text {
  again = Question { ..access.own_question(db, cook, id), asked_at: tx.now, first_job: none }
  add_waiting(edit db, edit tx, cook, again)
}

fn add_waiting(edit db: State, edit tx: Tx, cook: User, take question: Question) -> Text {
  max_waiting = Given<Quota>.get().max_waiting
  if access.own_question_ids(db, cook).count(id => not db.answers.has(id)) >= max_waiting {
    fail calls.invalid(
      "You have {max_waiting} questions waiting. Withdraw one, or wait for an answer."
    )
  }

  id = tx.new_id()
  db.questions.insert(id, question)
  id
}

// A cook may type the name of an ingredient that's on the list after all.
fn recognized(db: State, subject: Subject) -> Subject {
  :unlisted(name) = subject else return subject
  [id] = db.ingredients_named(name) else return subject
  :listed(id)
}

export mutation withdraw(cook: User, edit db: State, id: Text) {
  _ = access.own_question(db, cook, id)
  db.check_unanswered(id)
  db.questions.remove(id)
  db.drafts.remove(id)
  db.checks.remove(id)
  db.new_replies.remove(id)
}

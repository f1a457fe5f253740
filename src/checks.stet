// An editor checks something with a cook before answering their question.
import calls
import server/backend { Staff, Tx }
import ../share/checking { Inquiry, Reply, max_ingredients }
import ../share/choices { Choice }
import ../share/recipes { Job, LongText }
import ../share/ticks { Ticks }
import ./access
import ./account
import ./cook_mail
import ./missed { Tally }
import ./readiness
import ./state { Check, Checks, Question, State }

pub data ShownCheck {
  key number: Int,
  inquiry: Inquiry,
  editor: Text,
  sent_at: Moment,
  is_open: Bool = false,
  reply: Reply? = none,
}

// Gives the oldest first.
pub fn shown(db: State, all: Checks) -> List<ShownCheck> {
  var list = List<ShownCheck>()
  for number, closed in all.closed {
    list.push(ShownCheck { ..ShownCheck(db, number, closed.sent), reply: closed.reply })
  }

  if all.open is some(sent) {
    list.push(ShownCheck { ..ShownCheck(db, all.closed.size, sent), is_open: true })
  }

  list
}

fn ShownCheck.new(db: State, number: Int, sent: Check) -> ShownCheck {
  ShownCheck {
    number,
    inquiry: sent.inquiry,
    editor: account.name_of(db, sent.editor_id),
    sent_at: sent.sent_at,
  }
}

export mutation send(
  editor: Staff,
  edit db: State,
  edit tx: Tx,
  question_id: Text,
  seen: Tally,
  ingredients: List<Choice>,
  job: Job? = none,
  note: LongText = "",
) {
  claim succeeds
    == (readiness.can_be_checked(old db, question_id, ingredients, job, note)
      and old db.questions.row(question_id)?.corrections == seen.corrections
      and (old db).checks_on(question_id).replies() == seen.replies)
  claim if succeeds {
    db.checks.row(question_id)?.open?.inquiry is some(sent)
      and sent.ingredients == ingredients.map(choice => choice.id)
      and sent.job == job
      and sent.note == note
  }

  question = missed.question_to_check(db, editor, question_id, seen)
  if ingredients.is_empty() and job is none and note.is_blank() {
    fail calls.invalid("Ask about an ingredient or a job, or write a note.")
  }

  lists = access.kitchen_behind(db, editor, question).ticks
  if why_not_ask(db, question, lists, ingredients) is some(reason) {
    fail calls.invalid(reason, field: "ingredients")
  }

  if job == question.asked.job {
    fail calls.invalid("That's the question's job already.", field: "job")
  }

  if job == :other {
    fail calls.invalid("Ask about a particular job, or ask in the note.", field: "job")
  }

  inquiry = Inquiry { ingredients: ingredients.map(choice => choice.id), job, note }
  open = Check { inquiry, editor_id: tx.user_id, sent_at: tx.now }
  db.checks.put(question_id, Checks { ..access.checks(db, editor, question_id), open })
  db.new_replies.remove(question_id)
  cook_mail.queue_check(edit tx, question.cook_id, question_id)
}

fn why_not_ask(db: State, question: Question, lists: Ticks, chosen: [Choice]) -> Text? {
  claim (result is none) == readiness.can_be_asked_for(db, question, lists, chosen)

  if chosen.size > max_ingredients { return "Ask about {max_ingredients} ingredients at most." }
  for i, choice in chosen {
    id = choice.id
    ingredient = db.ingredients.get(id)?.details else return "That ingredient isn't on the list."
    if state.why_not_chosen(ingredient, choice) is some(reason) { return reason }
    name = ingredient.name
    if chosen[..i].any(earlier => earlier.id == id) { return "{name} is in this check already." }
    if question.asked.subject == :listed(id) { return "{name} is what's being replaced." }
    if lists.is_avoided(id, ingredient) { return "The cook avoids {name}." }
    if lists.has.has(id) { return "The cook already has {name}." }
  }

  none
}

export mutation cancel(editor: Staff, edit db: State, question_id: Text, number: Int) {
  claim succeeds
    == (old db.checks.row(question_id) is some(all)
      and all.open is not none
      and all.closed.size == number)
  claim if succeeds { db.checks.row(question_id)?.open is none }

  if access.checks(db, editor, question_id).open_at(number) is none {
    fail calls.invalid("That check is no longer open.")
  }

  db.close_check(question_id)
}

// A cook replies to the check on their question.
import calls
import server/backend { User }
import ../share/checking { Inquiry, Reply }
import ../share/ticks { Tick, Ticks }
import ./access
import ./kitchen
import ./readiness { kitchen_of }
import ./state { State }

// `number` says which check the cook was looking at.
export mutation send(cook: User, edit db: State, question_id: Text, number: Int, reply: Reply) {
  spec before = kitchen_of(old db, cook.id)

  claim succeeds == readiness.can_be_replied_to(old db, cook.id, question_id, number, reply)
  claim if fails { identical(db, old db) }
  claim if succeeds {
    db.checks_on(question_id).closed.last()?.reply == reply
      and db.checks_on(question_id).replies() == (old db).checks_on(question_id).replies() + 1
  }

  claim if succeeds {
    every said in reply.ingredients {
      kitchen_of(db, cook.id).ticks.has.has(said.ingredient) == (said.verdict is :yes)
    }
  }

  // Whatever they avoid keeps its ticks, even if it's only since the check was sent.
  claim every id: Text {
    if state.is_off_limits(db.ingredients, before.ticks, id) {
      kitchen_of(db, cook.id).ticks.has.has(id) == before.ticks.has.has(id)
    }
  }

  // A reply that tells us nothing new stops none of their drafts.
  claim if every said in reply.ingredients {
    before.ticks.has.has(said.ingredient) == (said.verdict is :yes)
  } {
    kitchen_of(db, cook.id) == before
  }

  claim if succeeds and reply.job is some(:yes) {
    db.questions.row(question_id)?.asked.job == (old db).checks_on(question_id).open?.inquiry.job
  } else {
    identical(db.questions, old db.questions) and identical(db.drafts, old db.drafts)
  }

  question = access.own_question(db, cook, question_id)
  sent = access.own_checks(db, cook, question_id).open_at(number)
    else fail calls.invalid("That check needs no reply any more, so nothing was saved.")
  db.check_unanswered(question_id)
  check_is_whole(db, sent.inquiry, access.own_kitchen(db, cook).ticks, reply)

  for said in reply.ingredients {
    kitchen.set(cook, edit db, :has(said.ingredient), said.verdict is :yes)
  }

  if sent.inquiry.job is some(job) and reply.job is some(:yes) {
    db.questions.put(question_id, question.for_job(job))
    db.drafts.remove(question_id)
  }

  db.close_check(question_id, reply: reply)
  db.new_replies.put(question_id, true)
}

fn check_is_whole(db: State, inquiry: Inquiry, lists: Ticks, reply: Reply) {
  asked = inquiry.ingredients.filter(id => not lists.is_avoided(id, db.ingredient(id)))
  if reply.ingredients.map(it => it.ingredient) != asked
      or (reply.job is none) != (inquiry.job is none) {
    fail calls.invalid("Say Yes or No to just what's asked now. Nothing was saved.")
  }

  if asked.is_empty() and inquiry.job is none and reply.words.is_blank() {
    fail calls.invalid("Write your reply.", field: "words")
  }
}

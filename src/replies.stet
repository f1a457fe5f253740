// A cook replies to the check on their question.
import calls
import server/backend { User }
import server/private_rows { Private }
import ../share/checking { Inquiry, Reply, Stocked }
import ../share/ticks { Tick, Ticks }
import ./access
import ./readiness { kitchen_of }
import ./state { Ingredients, Kitchen, State }

// `number` says which check the cook was looking at.
export mutation send(cook: User, edit db: State, question_id: Text, number: Int, reply: Reply) {
  spec before = kitchen_of(old db, cook.id)

  claim succeeds == readiness.can_be_replied_to(old db, cook.id, question_id, number, reply)
  claim if fails { identical(db, old db) }
  claim if succeeds {
    db.checks_on(question_id).closed.last()?.reply == reply
      and db.checks_on(question_id).replies() == (old db).checks_on(question_id).replies() + 1
  }

  claim if succeeds {
    every id: Text {
      kitchen_of(db, cook.id).ticks.has.has(id) == has_after(before.ticks, reply.ingredients, id)
    }
  }

  // Only their Have ticks change, and only for what was asked.
  claim kitchen_of(db, cook.id).ticks
    == Ticks { ..before.ticks, has: kitchen_of(db, cook.id).ticks.has }
  claim every id: Text {
    kitchen_of(db, cook.id).ticks.has.has(id) == before.ticks.has.has(id)
      or ((old db).checks_on(question_id).open is some(sent) and sent.inquiry.ingredients.has(id))
  }

  // Whatever they avoid keeps its ticks, even if it's only since the check was sent.
  claim every id: Text {
    if state.is_off_limits(db.ingredients, before.ticks, id) {
      kitchen_of(db, cook.id).ticks.has.has(id) == before.ticks.has.has(id)
    }
  }

  // Their older drafts are stopped if their lists change, and not if the reply is no news.
  claim db.kitchens.differs_only_at(old db.kitchens, cook.id)
  claim identical(db.kitchens, old db.kitchens)
    or kitchen_of(db, cook.id).revision > before.revision
  claim if is_no_news(before.ticks, reply.ingredients) { kitchen_of(db, cook.id) == before }

  claim if succeeds and reply.job is some(:yes) {
    db.questions.row(question_id)?.asked.job == (old db).checks_on(question_id).open?.inquiry.job
  } else {
    identical(db.questions, old db.questions) and identical(db.drafts, old db.drafts)
  }

  question = access.own_question(db, cook, question_id)
  sent = access.own_checks(db, cook, question_id).open_at(number)
    else fail calls.invalid("That check needs no reply any more, so nothing was saved.")
  db.check_unanswered(question_id)
  kitchen = access.own_kitchen(db, cook)
  check_is_whole(db.ingredients, sent.inquiry, kitchen.ticks, reply)

  ticks = ticked(kitchen.ticks, reply.ingredients)
  if ticks != kitchen.ticks {
    db.kitchens.put(cook.id, Private(cook.id, Kitchen { ticks, revision: kitchen.revision + 1 }))
  }

  if sent.inquiry.job is some(job) and reply.job is some(:yes) {
    db.questions.put(question_id, question.for_job(job))
    db.drafts.remove(question_id)
  }

  db.close_check(question_id, reply: reply)
  db.new_replies.put(question_id, true)
}

fn ticked(before: Ticks, verdicts: [Stocked]) -> Ticks {
  claim result == Ticks { ..before, has: result.has }
  claim every id: Text { result.has.has(id) == has_after(before, verdicts, id) }
  claim every id: Text {
    result.has.has(id) == before.has.has(id) or any said in verdicts { said.ingredient == id }
  }

  claim if is_no_news(before, verdicts) { result == before }

  var lists = before
  for at, said in verdicts {
    invariant every id: Text { lists.has.has(id) == has_after(before, verdicts[..at], id) }

    (tick, is_had) = (Tick.has(said.ingredient), said.verdict is :yes)
    if lists.is_ticked(tick) != is_had { lists.set(tick, is_had) }
  }

  lists
}

spec fn is_no_news(before: Ticks, verdicts: [Stocked]) -> Bool {
  every said in verdicts { before.has.has(said.ingredient) == (said.verdict is :yes) }
}

// A cook has what they said Yes to, lacks what they said No to, and otherwise has what they had.
spec fn has_after(before: Ticks, verdicts: [Stocked], id: Text) -> Bool {
  said = verdicts.last() else return before.has.has(id)
  if said.ingredient == id { return said.verdict is :yes }
  has_after(before, verdicts[..verdicts.size - 1], id)
}

fn check_is_whole(listed: Ingredients, inquiry: Inquiry, lists: Ticks, reply: Reply) {
  claim succeeds == readiness.is_whole(listed, inquiry, lists, reply)
  claim if succeeds {
    every said in reply.ingredients {
      inquiry.ingredients.has(said.ingredient)
        and not state.is_off_limits(listed, lists, said.ingredient)
    }
  }

  avoided = state.avoided_ids(listed, lists)
  asked = inquiry.ingredients.filter(id => not avoided.has(id))
  if reply.ingredients.map(it => it.ingredient) != asked
      or (reply.job is none) != (inquiry.job is none) {
    fail calls.invalid("Say Yes or No to just what's asked now. Nothing was saved.")
  }

  if asked.is_empty() and inquiry.job is none and reply.words.is_blank() {
    fail calls.invalid("Write your reply.", field: "words")
  }
}

// Sending a question its answer.
import calls { Seen }
import server/backend { Staff, Tx }
import ../share/recipes { LongText }
import ../share/ticks { Ticks }
import ./access
import ./account
import ./cook_mail
import ./drafts { ShownDraft }
import ./missed { Tally }
import ./outline { Outline }
import ./plan { Plan }
import ./readiness
import ./state { Answer, Question, State }

// There's no outline if the editor found nothing that would work.
pub data ShownAnswer { outline: Outline?, message: Text, editor: Text, sent_at: Moment }

pub fn ShownAnswer.new(db: State, question: Question, answer: Answer) -> ShownAnswer {
  ShownAnswer {
    outline: answer.plan.map(sent => Outline(db, sent, question.asked.amount)),
    message: answer.message,
    editor: account.name_of(db, answer.editor_id),
    sent_at: answer.sent_at,
  }
}

// `seen` comes from the browser, so it's only compared. What's sent is the saved draft.
// `replies_known` is how many replies there were when the words were begun, if there are any words.
export mutation approve(
  editor: Staff,
  edit db: State,
  edit tx: Tx,
  seen: Seen<ShownDraft>,
  message: LongText,
  replies_known: Int? = none,
) {
  // A draft is sent if it's current and the editor has read it as it is now, and never otherwise.
  spec is_current = readiness.has_current_draft(old db, seen.value.question_id)
  claim if succeeds { is_current }
  claim if drafts.current(editor, old db, seen.value.question_id) returns shown {
    succeeds
      == (is_current
        and shown == seen.value
        and has_no_reply_since(old db, seen.value.question_id, replies_known))
  }

  // The cook is shown the outline that the editor read, down to each amount and note.
  claim if succeeds { is_sent_as_read(db, seen.value, message) }
  claim if succeeds {
    has_no_reply_since(db, seen.value.question_id, replies_known)
  }

  claim db.answers.differs_only_at(old db.answers, seen.value.question_id)

  id = seen.value.question_id
  question = missed.question_to_answer(db, editor, id, seen.value.tally, replies_known)
  draft = access.draft(db, editor, id) else fail calls.invalid(has_no_draft)
  if drafts.why_outdated(db, editor, question, draft) is some(outdated) {
    fail calls.invalid("{outdated.reason} It wasn't sent.")
  }

  prove readiness.has_current_draft(db, id)
  seen.check_unchanged(ShownDraft(db, editor, id, question, draft), message: has_changed)
  prove seen.value.outline.shows(draft.plan)
  spec read_plan = draft.plan
  send(edit db, edit tx, id, question, draft.plan, message)
  prove Outline(db, read_plan, question.asked.amount) returns sent and sent == seen.value.outline
}

// Makes a draft again, and sends it if it comes out as the editor read it. If it doesn't, nobody
// has read the new one, so that's only saved, and this returns false. `shown_lists` are the cook's
// lists as the editor's page had them.
export mutation remake_and_send(
  editor: Staff,
  edit db: State,
  edit tx: Tx,
  seen: Seen<ShownDraft>,
  shown_lists: Ticks,
  message: LongText,
  replies_known: Int? = none,
) -> Bool {
  spec asked_id = seen.value.question_id
  spec chosen = seen.value.outline.credit.id
  spec can_be_made = readiness.can_be_drafted(old db, asked_id, chosen, seen.value.passed_over)

  // A press goes through if the editor's page is up to date and the draft can be made again.
  claim if succeeds {
    can_be_made and has_no_reply_since(db, asked_id, replies_known)
  }

  claim if can_be_made
      and drafts.current(editor, old db, asked_id) returns shown
      and shown == seen.value
      and has_no_reply_since(old db, asked_id, replies_known)
      and old db.questions.row(asked_id) is some(waiting)
      and readiness.kitchen_of(old db, waiting.cook_id).ticks == shown_lists {
    succeeds
  }

  // What's sent is what "Make it again" would make now, and it's sent whenever that was read.
  claim if succeeds {
    drafts.build(old db, editor, asked_id, chosen, seen.value.passed_over) returns fresh
      and result == (fresh.plan == access.draft(old db, editor, asked_id)?.plan)
      and if result {
        db.answers.row(asked_id)?.plan == fresh.plan
      } else {
        access.draft(db, editor, asked_id) == fresh
      }
  }

  // The cook is never shown anything but the outline that the editor read.
  claim if succeeds and result { is_sent_as_read(db, seen.value, message) }
  claim if succeeds and not result { db.differs_only_in_drafting(old db) }
  claim db.answers.differs_only_at(old db.answers, asked_id)

  // No press answers or mails a cook a second time.
  claim if succeeds { old db.answers.row(asked_id) is none }
  claim cook_mail.queue_answer.calls.size == if succeeds and result { 1 } else { 0 }

  id = seen.value.question_id
  question = missed.question_to_answer(db, editor, id, seen.value.tally, replies_known)
  draft = access.draft(db, editor, id) else fail calls.invalid(has_no_draft)

  // It doesn't matter which lists the saved draft was for, or who made it, since it's replaced.
  outline = Outline(db, draft.plan, question.asked.amount)
  seen.check_unchanged(
    ShownDraft { ..seen.value, outline, passed_over: draft.passed_over },
    message: has_changed,
  )

  prove seen.value.outline.shows(draft.plan) and seen.value.passed_over == draft.passed_over
  drafts.make(editor, edit db, id, draft.plan.substitution, draft.passed_over)
  if access.draft(db, editor, id)?.plan != draft.plan { return false }
  lists = access.kitchen_behind(db, editor, question).ticks
  missed.check_warned(db, shown_lists, lists, outline, message)
  spec read_plan = draft.plan
  send(edit db, edit tx, id, question, draft.plan, message)
  prove Outline(db, read_plan, question.asked.amount) returns sent and sent == seen.value.outline
  true
}

spec fn is_sent_as_read(db: State, read: ShownDraft, message: Text) -> Bool {
  db.questions.row(read.question_id) is some(answered)
    and db.answers.row(read.question_id) is some(answer)
    and answered.corrections == read.tally.corrections
    and db.checks_on(read.question_id).replies() == read.tally.replies
    and answer.message == message
    and answer.plan is some(sent)
    and Outline(db, sent, answered.asked.amount) returns outline
    and read.outline == outline
    and read.outline.shows(sent)
}

spec fn has_no_reply_since(db: State, question_id: Text, replies_known: Int?) -> Bool {
  replies_known is none or replies_known == db.checks_on(question_id).replies()
}

// Which state of the question an editor was looking at, with which of its cook's lists and draft.
pub data Reading {
  question_id: Text,
  kitchen_revision: Int,
  tally: Tally = Tally {},
  draft: ShownDraft? = none,
}

pub fn Reading.new(db: State, editor: Staff, question_id: Text, question: Question) -> Reading {
  Reading {
    question_id,
    kitchen_revision: access.kitchen_behind(db, editor, question).revision,
    tally: Tally(db, editor, question_id, question),
    draft: drafts.current(editor, db, question_id),
  }
}

// Answers in words alone, when nothing in the cook's kitchen will do.
export mutation explain(
  editor: Staff,
  edit db: State,
  edit tx: Tx,
  seen: Seen<Reading>,
  reason: LongText,
  replies_known: Int? = none,
) {
  // This is no way to send a draft, or to answer without the latest ingredient, lists and reply.
  claim if succeeds {
    db.answers.row(seen.value.question_id) is some(answer)
      and answer.plan is none
      and answer.message == reason
      and db.questions.row(seen.value.question_id) is some(answered)
      and answered.corrections == seen.value.tally.corrections
      and db.checks_on(seen.value.question_id).replies() == seen.value.tally.replies
      and has_no_reply_since(db, seen.value.question_id, replies_known)
      and access.kitchen_behind(db, editor, answered).revision == seen.value.kitchen_revision
  }

  // A draft is only thrown away by an editor who has read it as it is now.
  claim if succeeds {
    drafts.current(editor, old db, seen.value.question_id) returns shown
      and shown == seen.value.draft
  }

  claim db.answers.differs_only_at(old db.answers, seen.value.question_id)

  id = seen.value.question_id
  question = missed.question_to_answer(db, editor, id, seen.value.tally, replies_known)
  if reason.is_blank() { fail calls.invalid("Tell the cook why.", field: "reason") }
  latest = Reading(db, editor, id, question)
  news = if latest.kitchen_revision == seen.value.kitchen_revision {
    "The draft has changed since you looked."
  } else {
    "The cook has just changed their lists."
  }

  seen.check_unchanged(latest, message: "{news} See whether something works now.")
  send(edit db, edit tx, id, question, none, reason)
}

const has_no_draft = "That question has no draft."
const has_changed = "The draft has changed since you read it. Check it again before you send it."

fn send(edit db: State, edit tx: Tx, id: Str, question: Question, sent: Plan?, message: LongText) {
  db.add_answer(id, Answer { plan: sent, message, editor_id: tx.user_id, sent_at: tx.now })
  db.drafts.remove(id)
  db.close_check(id)
  db.new_replies.remove(id)
  cook_mail.queue_answer(edit tx, question.cook_id, id)
}

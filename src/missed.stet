// What stops an editor's press because they may have missed something. An answer of any kind and a
// check are both stopped by the first of these that applies:
//
// 1. The question has been answered or withdrawn.
// 2. For a check, another is open.
// 3. Its ingredient has been corrected since the editor's page heard.
// 4. The cook has replied since that page heard, or since an answer's words were begun.
//
// An answer is then also stopped if the draft or the lists that it goes by aren't those that the
// editor read. That differs for each way of answering, so it's in answers.stet. "Make it again and
// send" can go by newer lists, so it's stopped if they bring a warning that the page hasn't shown.
import calls
import server/backend { Staff }
import ../share/mentions { Names, Wording, notes_of }
import ../share/refusals
import ../share/ticks { Ticks }
import ./access
import ./outline { Outline }
import ./state { Question, State }

// How often a question has been corrected and replied to. The page sends back the one that it has.
pub data Tally { corrections: Int = 0, replies: Int = 0 }

pub fn Tally.new(db: State, editor: Staff, question_id: Str, question: Question) -> Tally {
  Tally {
    corrections: question.corrections,
    replies: access.checks(db, editor, question_id).replies(),
  }
}

table News   | reason: Str {
  correction | "An editor has changed which ingredient this is."
  reply      | "The cook has replied since you began."
}

// Words may have been begun on an earlier page, so they bring their own count of the replies.
fn Tally.news_since(self, seen: Tally, replies_known: Int? = none) -> News? {
  if @corrections != seen.corrections { return :correction }
  if @replies != seen.replies { return :reply }
  if replies_known is not none and replies_known != @replies { return :reply }
  none
}

pub fn question_to_answer(
  db: State,
  editor: Staff,
  id: Str,
  seen: Tally,
  replies_known: Int?,
) -> Question {
  question = access.waiting_question(db, editor, id)
  news = Tally(db, editor, id, question).news_since(seen, replies_known: replies_known)
    else return question
  message = "{news.reason} Your answer wasn't sent."
  fail if news is :reply { refusals.stop_once(message) } else { calls.invalid(message) }
}

pub fn question_to_check(db: State, editor: Staff, id: Str, seen: Tally) -> Question {
  question = access.waiting_question(db, editor, id)
  if access.checks(db, editor, id).open is not none {
    fail calls.invalid("This question already has an open check.")
  }

  news = Tally(db, editor, id, question).news_since(seen) else return question
  fail calls.invalid("{news.reason} Your check wasn't sent.")
}

// Fails if an answer's words mention something that the cook has only just come to avoid.
pub fn check_warned(db: State, shown: Ticks, latest: Ticks, sent: Outline, message: Text) {
  claim if shown == latest { succeeds }

  warned_of = state.avoided_ids(db.ingredients, shown)
  unseen = state.avoided_ids(db.ingredients, latest).filter(id => not warned_of.has(id))
  if unseen.is_empty() { return }
  wording = Wording(notes_of(sent.credit, sent.steps) + [message])
  for id in unseen {
    saved = db.saved_ingredient(id)
    names = Names(saved.details.name, saved.earlier_names)
    if wording.mentions(names) {
      fail calls.invalid(
        "These words mention {names.present}, which the cook now avoids. Nothing was sent."
      )
    }
  }
}

// Proves that a draft makes no difference to anything that a cook is told. Nothing calls this code.
import calls { CallError, Edit }
import error
import settings { Given }
import server/backend { Tx, User }
import server/private_rows { Private }
import server/store
import ../share/checking { Reply }
import ../share/choices { ChosenQuestion, ChosenTick }
import ../share/ticks { Ticks }
import ./account { Me }
import ./ingredients { ListedIngredient }
import ./kitchen
import ./questions { OwnQuestion, Quota }
import ./replies
import ./state { Draft, Kitchen, NewReplies, State, UserName }

// Every query that a cook may call, and every mutation that's given the State. Add each new one.
// A reply to a check has a function of its own below, since one proof of them all is too long.
pub type Read = me | ingredients | lists | questions | question(id: Text)

pub type Write =
  | rename(Edit<UserName>)
  | tick(ChosenTick, Bool)
  | ask(ChosenQuestion)
  | ask_again(id: Text)
  | withdraw(id: Text)

type Response =
  | me(Me)
  | ingredients(List<ListedIngredient>)
  | lists(Ticks)
  | questions(List<OwnQuestion>)
  | question(OwnQuestion)
  | text(Text)
  | done

// A refusal could give a draft away too.
type Outcome = responded(Response) | refused(CallError) | failed(error.Error)

fn outcome(call: fn() -> Response fails CallError | error.Error) -> Outcome {
  Outcome.responded(call()) catch failure {
    match failure {
      CallError(refusal) => :refused(refusal)
      error.Error(fault) => :failed(fault)
    }
  }
}

fn respond_to_read(db: State, cook: User, read: Read) -> Response {
  match read {
    :me => :me(account.me(cook, db))
    :ingredients => :ingredients(ingredients.list(cook, db))
    :lists => :lists(kitchen.mine(cook, db))
    :questions => :questions(questions.mine(cook, db))
    :question(id) => :question(questions.one(cook, db, id))
  }
}

fn respond_to_write(edit db: State, edit tx: Tx, cook: User, write: Write) -> Response {
  match write {
    :rename(change) => return :text(account.rename(cook, edit db, change))
    :ask(asked) => return :text(questions.ask(cook, edit db, edit tx, asked))
    :ask_again(id) => return :text(questions.ask_again(cook, edit db, edit tx, id))
    :tick(tick, is_ticked) => kitchen.set(cook, edit db, tick, is_ticked)
    :withdraw(id) => questions.withdraw(cook, edit db, id)
  }

  :done
}

fn try_write(take db: State, take tx: Tx, cook: User, write: Write) -> (Outcome, State) {
  // allow(lost-edit): this is a dry run.
  response = outcome(() => respond_to_write(edit db, edit tx, cook, write))
  (response, db)
}

// All that making a draft changes.
pub data Drafting { drafts: store.Table<Text, Private<Draft>>, new_replies: NewReplies }

// With any other drafts at all, or none, a cook reads the same thing or gets the same refusal.
pub fn drafts_change_no_read(
  edit db: State,
  cook: User,
  read: Read,
  take others: Drafting,
) -> ProofOnly<Bool> fails nothing {
  claim result

  before = outcome(() => respond_to_read(db, cook, read))
  db.drafts = others.drafts
  db.new_replies = others.new_replies
  after = outcome(() => respond_to_read(db, cook, read))
  proof_only(identical(before, after))
}

// A cook's write gets the same response too, and saves the same in every other table. So no series
// of calls can tell them more.
pub fn drafts_change_no_write(
  edit db: State,
  tx: Tx,
  cook: User,
  write: Write,
  take others: Drafting,
  quota: Quota,
) -> ProofOnly<Bool> fails nothing {
  // The prover doesn't know that a setting stays the same while the server runs.
  claim if every Given<Quota>.get() returned given { given == quota } { result }

  (response, saved) = try_write(copy db, copy tx, cook, write)
  db.drafts = others.drafts
  db.new_replies = others.new_replies
  (other_response, other_saved) = try_write(copy db, copy tx, cook, write)
  proof_only(identical(response, other_response) and saved.differs_only_in_drafting(other_saved))
}

pub fn drafts_change_no_reply(
  edit db: State,
  cook: User,
  id: Text,
  number: Int,
  said: Reply,
  take others: Drafting,
) -> ProofOnly<Bool> fails nothing {
  claim result

  (response, saved) = try_reply(copy db, cook, id, number, said)
  db.drafts = others.drafts
  db.new_replies = others.new_replies
  (other_response, other_saved) = try_reply(copy db, cook, id, number, said)
  proof_only(identical(response, other_response) and saved.differs_only_in_drafting(other_saved))
}

fn try_reply(take db: State, cook: User, id: Text, number: Int, said: Reply) -> (Outcome, State) {
  // allow(lost-edit): this is a dry run.
  response = outcome(() => {
    replies.send(cook, edit db, id, number, said)
    :done
  })

  (response, db)
}

// Nor does anything that a cook reads depend on another cook's lists.
pub fn other_lists_change_no_read(
  edit db: State,
  cook: User,
  read: Read,
  other_id: Str,
  take lists: Private<Kitchen>,
) -> ProofOnly<Bool> fails nothing {
  claim result

  if other_id == cook.id { return proof_only(true) }
  before = outcome(() => respond_to_read(db, cook, read))
  db.kitchens.put(other_id, lists)
  after = outcome(() => respond_to_read(db, cook, read))
  proof_only(identical(before, after))
}

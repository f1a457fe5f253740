// The words of an answer that an editor is writing. They're kept on the device until they're sent,
// and may come back after a reply that their page never saw. So they carry when they were begun.
import calls { CallError }
import editing { Draft }
import ../../share/recipes { LongText }
import ../../share/refusals
import ../../src/bench

// A device keeps each field under its name, so renaming one would lose the words that are kept now.
// That's why `replies_known` is stored as `begun_at`.
pub data Words { text: LongText = "", begun_at: Int? = none }

// How many replies the question had had at the first word, or when a press was last stopped.
pub fn Words.replies_known(self) -> Int? { @begun_at }

pub view WordsField(edit words: Draft<Words>, label: Str, replies: Int, ...textarea) {
  // Rewriting old words doesn't make them new, since the editor may not have noticed the reply.
  fn note_beginning() {
    if @words.begun_at.value() is some(replies_known) and replies_known != replies { return }
    @words.begun_at.set(if @words.text.text().is_blank() { none } else { replies })
  }

  <div>
    <label>
      {label}
      <textarea value={edit @words.text} on.input={note_beginning()} ...></textarea>
    </label>
  </div>
}

// Gives `replies_known` as it should be after a refusal. Once a press has been stopped to say that
// the question has changed, the next may go through. The page itself may not have the reply yet.
pub fn begun_after(refusal: CallError, question_id: Text, replies_known: Int?) -> Int? {
  if not refusals.stops_once(refusal) or replies_known is none { return replies_known }
  (await Server.bench.open(question_id)).reading.tally.replies
}

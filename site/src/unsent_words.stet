// The words of an answer that an editor is writing. They're kept on the device until they're sent,
// and may come back after a reply that their page never saw. So they carry a count of the replies.
import calls { CallError }
import editing { Draft }
import ../../share/recipes { LongText }
import ../../share/refusals
import ../../src/bench { Bench }

// A device keeps each field under its name, so renaming one would lose the words that are kept now.
// That's why `replies_known` is stored as `begun_at`.
pub data Words { text: LongText = "", begun_at: Int? = none }

// How many replies the question had had at the first word, or when a press was last stopped.
pub fn Words.replies_known(self) -> Int? { @begun_at }

// Once a press has been stopped to say that the question has changed, the next may go through. The
// page itself may not have the reply yet, so this asks the server.
pub fn Words.after(self, refusal: CallError, question_id: Text) -> Words {
  if not refusals.stops_once(refusal) or @begun_at is none { return self }
  Words { ..self, begun_at: (await Server.bench.open(question_id)).reading.tally.replies }
}

// Words are kept under this. It changes with the question's ingredient or job, which clears them.
pub fn words_key(question: Bench) -> Text {
  job_changes = question.checks.count(it => it.reply?.job == :yes)
  "{question.reading.tally.corrections} {job_changes}"
}

pub view WordsField(edit words: Draft<Words>, label: Str, replies: Int, ...textarea) {
  // Rewriting old words doesn't make them new, since the editor may not have noticed the reply.
  fn note_beginning() {
    if @words.begun_at.value() is some(known) and known != replies { return }
    @words.begun_at.set(if @words.text.text().is_blank() { none } else { replies })
  }

  <div>
    <label>
      {label}
      <textarea value={edit @words.text} on.input={note_beginning()} ...></textarea>
    </label>
  </div>
}

// The words of an answer that an editor is writing. They're kept on the device until they're sent,
// and may come back after a reply that their page never saw. So they carry when they were begun.
import calls { CallError }
import editing { Draft }
import ../../share/recipes { LongText }
import ../../src/bench

// `begun_at` is how many replies the question had had at the first word, or at the last warning.
pub data Words { text: LongText = "", begun_at: Int? = none }

pub view WordsField(edit words: Draft<Words>, label: Str, replies: Int, ...textarea) {
  // Rewriting old words doesn't make them new, since the editor may not have noticed the reply.
  fn note_beginning() {
    if @words.begun_at.value() is some(begun_at) and begun_at != replies { return }
    @words.begun_at.set(if @words.text.text().is_blank() { none } else { replies })
  }

  <div>
    <label>
      {label}
      <textarea value={edit @words.text} on.input={note_beginning()} ...></textarea>
    </label>
  </div>
}

// Gives `begun_at` as it should be after a refusal. Once a press has been stopped to say that the
// question has changed, the next may go through. The page itself may not have the reply yet.
pub fn begun_after(refusal: CallError, question_id: Text, begun_at: Int?) -> Int? {
  if refusal.code != "changed_elsewhere" or begun_at is none { return begun_at }
  (await Server.bench.open(question_id)).reading.replies
}

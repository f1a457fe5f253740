// Where an editor answers in words alone, when nothing will work.
import calls { CallError }
import drafts as unsent
import editing { Draft }
import widgets/toasts
import ../../src/answers
import ../../src/bench { Bench }
import ./unsent_words { Words, WordsField, words_key }
import ./words_warning { Audience, WordsWarning }

pub view ExplainForm(question: Bench, audience: Audience) {
  live decision = calls.deciding_on(question.reading)
  var words = Draft<Words>.blank()

  fn send(typed: Words) {
    (seen, known) = (@decision.seen, typed.replies_known())
    await Server.answers.explain(seen, typed.text, replies_known: known) catch refusal {
      @words.set(await typed.after(refusal, question.id))
      fail CallError { ..refusal, field: refusal.field.map(_ => "text") }  // as Words calls it
    }
  }

  <details>
    <summary>"Nothing will work?"</summary>
    <form
      edits={edit @words}
      key={words_key(question)}
      on.submit={
        await send(form)
        form.reset()
        toasts.show("Your answer has been sent.", kind: :success)
      }
    >
      <WordsField
        words={edit @words}
        label="Tell {question.cook} why"
        replies={question.reading.tally.replies}
        required
      />
      <unsent.Autosave name="reason {words_key(question)}"/>
      <WordsWarning audience={audience} message={@words.text.text()}/>
      <div><button>"Send without a substitution"</button></div>
    </form>
  </details>
}

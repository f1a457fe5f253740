// A draft, for an editor to check and send.
import calls
import icons { Icon }
import widgets/toasts
import ../../src/answers
import ../../src/bench { Bench }
import ../../src/drafts { ShownDraft }
import ./outline_view { OutlineView }
import ./wording { Audience, WordsWarning, notes_of }

pub view DraftCard(question: Bench, draft: ShownDraft, audience: Audience) {
  // Going out of date disables the button, so it needn't also stop the draft that's made next.
  live decision = calls.deciding_on(ShownDraft { ..draft, outdated: none })
  live chosen = draft.outline.credit.id
  live still_works = Server.drafts.can_make(question.id, @chosen, draft.passed_over)
  live notes = notes_of(draft.outline)
  var message = ""

  <article class="card stack draft">
    <div class="row">
      <div class="two-lines"><h2>"Draft"</h2><small>"Made by {draft.editor}"</small></div>
      <span class="badge end"><Icon name={icons.eye_off}/>"Only editors see this"</span>
    </div>
    if draft.outdated is some(outdated) {
      <div class="outdated row" role="alert">
        <p><strong>"This can't be sent. "</strong>{outdated.reason}</p>
        if @still_works == true {
          <button
            class="small primary"
            on.click={await Server.drafts.make(question.id, @chosen, draft.passed_over)}
          >
            "Make it again"
          </button>
        }
      </div>
    }
    <OutlineView
      name={question.name}
      asked={question.asked.amount}
      shown={draft.outline}
      audience={audience}
    >
      view buttons(step, credit) {
        <button
          class="link"
          aria-label="Try another swap for {step.name}"
          disabled={draft.outdated is not none}
          on.click={await Server.drafts.make(question.id, @chosen, draft.passed_over + [credit.id])}
        >
          "Try another"
        </button>
      }
    </OutlineView>
    <form
      on.submit={
        await Server.answers.approve(@decision.seen, form)
        toasts.show("Your answer has been sent.", kind: :success)
      }
    >
      <div>
        <label>
          "A word to {question.cook}"
          <textarea name="message" placeholder="Optional" on.input={@message = value}></textarea>
        </label>
      </div>
      <WordsWarning audience={audience} message={@message} notes={@notes}/>
      <footer>
        <button class="primary" disabled={draft.outdated is not none}>
          <Icon name={icons.stamp}/>"Approve and send"
        </button>
      </footer>
    </form>
  </article>
}

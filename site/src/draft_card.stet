// A draft, for an editor to check and send.
import calls
import icons { Icon }
import widgets/toasts
import ../../share/recipes { LongText }
import ../../src/answers
import ../../src/bench { Bench }
import ../../src/drafts { ShownDraft }
import ./outline_view { OutlineView }
import ./wording { Audience, WordsWarning, notes_of }

pub view DraftCard(question: Bench, draft: ShownDraft, audience: Audience) {
  // Going out of date disables approving, so it needn't also stop the draft that's made next.
  live decision = calls.deciding_on(ShownDraft { ..draft, outdated: none })
  live chosen = draft.outline.credit.id
  live still_works = Server.drafts.can_make(question.id, @chosen, draft.passed_over)
  live notes = notes_of(draft.outline)
  live can_remake = draft.outdated is not none and @still_works == true
  var message = ""

  fn send(message: LongText, is_remade: Bool = false) {
    if not is_remade {
      await Server.answers.approve(@decision.seen, message)
    } else if not await Server.answers.remake_and_send(@decision.seen, question.lists, message) {
      toasts.show(came_out_differently, kind: :warning, duration: 20s)
      return
    }

    toasts.show("Your answer has been sent.", kind: :success)
  }

  <article class="card stack draft">
    <div class="row">
      <div class="two-lines"><h2>"Draft"</h2><small>"Made by {draft.editor}"</small></div>
      <span class="badge end"><Icon name={icons.eye_off}/>"Only editors see this"</span>
    </div>
    <div class="outdated row" role="alert" hidden={draft.outdated is none}>
      if draft.outdated is some(outdated) {
        <p><strong>"This can't be sent. "</strong>{outdated.reason}</p>
      }
      if @can_remake {
        <button
          class="small primary"
          on.click={await Server.drafts.make(question.id, @chosen, draft.passed_over)}
        >
          "Make it again"
        </button>
      }
      // A decision doesn't stop a button that the change itself has brought, and a reply that
      // outdates the draft has to stop this one. So it's hidden, and never left out.
      <button
        class="small"
        form="send-draft"
        name="is_remade"
        value="true"
        hidden={not @can_remake}
      >
        "Make it again and send"
      </button>
    </div>
    // The warning goes beside whichever button can send the words.
    if @can_remake {
      <WordsWarning audience={audience} message={@message} notes={@notes}/>
    }
    <OutlineView
      name={question.name}
      asked={question.asked.amount}
      shown={draft.outline}
      audience={audience}
    >
      view buttons(step, credit) {
        <button
          class="link"
          aria-label="Try another swap for {step.name}"
          disabled={draft.outdated is not none}
          on.click={await Server.drafts.make(question.id, @chosen, draft.passed_over + [credit.id])}
        >
          "Try another"
        </button>
      }
    </OutlineView>
    <form id="send-draft" on.submit={await send(form)}>
      <div>
        <label>
          "A word to {question.cook}"
          <textarea name="message" placeholder="Optional" on.input={@message = value}></textarea>
        </label>
      </div>
      if not @can_remake {
        <WordsWarning audience={audience} message={@message} notes={@notes}/>
      }
      <footer>
        <button class="primary" disabled={draft.outdated is not none}>
          <Icon name={icons.stamp}/>"Approve and send"
        </button>
      </footer>
    </form>
  </article>
}

const came_out_differently =
  "The draft came out differently, so it wasn't sent. Read it, and then approve it."

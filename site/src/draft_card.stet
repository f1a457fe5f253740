// A draft, for an editor to check and send.
import calls
import drafts as unsent
import editing { Draft }
import icons { Icon }
import widgets/toasts
import ../../src/answers
import ../../src/bench { Bench }
import ../../src/drafts { ShownDraft }
import ./answer_words { Words, WordsField, begun_after }
import ./outline_view { OutlineView }
import ./wording { Audience, WordsWarning, notes_of }

// Its words are kept under `subject`.
pub view DraftCard(question: Bench, subject: Str, draft: ShownDraft, audience: Audience) {
  // Going out of date disables approving, so it needn't also stop the draft that's made next.
  live decision = calls.deciding_on(ShownDraft { ..draft, outdated: none })
  live chosen = draft.outline.credit.id
  live still_works = Server.drafts.can_make(question.id, @chosen, draft.passed_over)
  live notes = notes_of(draft.outline)
  live can_remake = draft.outdated is not none and @still_works == true
  var words = Draft<Words>.blank()
  live message = Text(@words.text.text())
  var came_out_differently = false

  task forget_difference {
    run while draft.outdated is not none

    @came_out_differently = false
  }

  // Returns false if the draft came out differently.
  fn send(typed: Words, is_remade: Bool = false) -> Bool {
    (seen, text, replies_known) = (@decision.seen, typed.text, typed.replies_known())
    if is_remade {
      return await Server.answers.remake_and_send(
        seen,
        question.lists,
        text,
        replies_known: replies_known,
      )
    }

    await Server.answers.approve(seen, text, replies_known: replies_known)
    true
  }

  <article class="card stack draft-card">
    <div class="row">
      <div class="two-lines"><h2>"Draft"</h2><small>"Made by {draft.editor}"</small></div>
      <span class="badge end"><Icon name={icons.eye_off}/>"Only editors see this"</span>
    </div>
    <div class="outdated row" role="alert" hidden={draft.outdated is none}>
      if draft.outdated is some(outdated) {
        <p><strong>"This can't be sent. "</strong>{outdated.reason}</p>
      }
      if @can_remake {
        <button
          class="small primary"
          on.click={await Server.drafts.make(question.id, @chosen, draft.passed_over)}
        >
          "Make it again"
        </button>
      }
      // A decision doesn't stop a button that the change itself has brought, and a reply that
      // outdates the draft has to stop this one. So it's hidden, and never left out.
      <button
        class="small"
        form="send-draft"
        name="is_remade"
        value="true"
        hidden={not @can_remake}
      >
        "Make it again and send"
      </button>
    </div>
    if @came_out_differently {
      <p class="alert warning" role="alert">
        "The draft came out differently, so it wasn't sent. Read it, and then approve it."
      </p>
    }
    // The warning goes beside whichever button can send the words.
    if @can_remake {
      <WordsWarning audience={audience} message={@message} notes={@notes}/>
    }
    <OutlineView
      name={question.name}
      asked={question.asked.amount}
      shown={draft.outline}
      audience={audience}
    >
      view buttons(step, credit) {
        <button
          class="link"
          aria-label="Try another swap for {step.name}"
          disabled={draft.outdated is not none}
          on.click={await Server.drafts.make(question.id, @chosen, draft.passed_over + [credit.id])}
        >
          "Try another"
        </button>
      }
    </OutlineView>
    <form
      id="send-draft"
      edits={edit @words}
      key={subject}
      on.submit={
        is_sent = await send(form) catch refusal {
          replies_known = await begun_after(refusal, question.id, @words.begun_at.value())
          @words.begun_at.set(replies_known)
          Window.scroll_to("send-draft")  // The reason goes here, and the button may be far above.
          fail refusal
        }

        // The call went through either way, so words that weren't sent have to be entered afresh.
        typed = @words.value()
        form.reset()
        if is_sent {
          toasts.show("Your answer has been sent.", kind: :success)
        } else if typed is some(unsent_words) {
          @words.set(unsent_words)
        }

        @came_out_differently = not is_sent
      }
    >
      <WordsField
        words={edit @words}
        label="A word to {question.cook}"
        replies={draft.tally.replies}
        placeholder="Optional"
      />
      <unsent.Autosave name="message {subject}"/>
      if not @can_remake {
        <WordsWarning audience={audience} message={@message} notes={@notes}/>
      }
      <footer>
        <button class="primary" disabled={draft.outdated is not none}>
          <Icon name={icons.stamp}/>"Approve and send"
        </button>
      </footer>
    </form>
  </article>
}

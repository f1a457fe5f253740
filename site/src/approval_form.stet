// The form that sends a draft with an editor's words, by either of the two buttons.
import calls { Seen }
import drafts as unsent
import editing { Draft }
import icons { Icon }
import widgets/toasts
import ../../share/mentions { notes_of }
import ../../src/answers
import ../../src/bench { Bench }
import ../../src/drafts { ShownDraft }
import ./unsent_words { Words, WordsField, words_key }
import ./words_warning { Audience, WordsWarning }

const form_id: HtmlName = "send-draft"

// This goes in the notice above the draft, and sends the form below. A decision doesn't stop a
// button that the change itself has brought, and a reply that outdates the draft has to stop this
// one. So it's hidden, and never left out.
pub view RemakeAndSendButton(is_offered: Bool) {
  <button class="small" form={form_id} name="is_remade" value="true" hidden={not is_offered}>
    "Make it again and send"
  </button>
}

// `children` draw the draft. The form is below them, and what that button has to say is above.
pub view ApprovalForm(
  question: Bench,
  draft: ShownDraft,
  seen: Seen<ShownDraft>,
  can_remake: Bool,
  audience: Audience,
  children: view(),
) {
  var words = Draft<Words>.blank()
  live message = Text(@words.text.text())
  live notes = notes_of(draft.outline.credit, draft.outline.steps)
  var came_out_differently = false

  task forget_difference {
    run while draft.outdated is not none

    @came_out_differently = false
  }

  // Returns the words if they weren't sent, because the draft came out differently.
  fn send(typed: Words, is_remade: Bool = false) -> Words? {
    is_sent = await call_server(typed, is_remade) catch refusal {
      @words.set(await typed.after(refusal, question.id))
      Window.scroll_to(form_id)  // The reason goes there, and the button may be far above.
      fail refusal
    }

    if is_sent { none } else { typed }
  }

  fn call_server(typed: Words, is_remade: Bool) -> Bool {
    (text, known) = (typed.text, typed.replies_known())
    if is_remade {
      return await Server.answers.remake_and_send(seen, question.lists, text, replies_known: known)
    }

    await Server.answers.approve(seen, text, replies_known: known)
    true
  }

  // The call went through either way, so words that weren't sent have to be entered afresh.
  fn show_outcome(left_unsent: Words?) {
    @came_out_differently = left_unsent is not none
    if left_unsent is some(typed) {
      @words.set(typed)
    } else {
      toasts.show("Your answer has been sent.", kind: :success)
    }
  }

  if @came_out_differently {
    <p class="alert warning" role="alert">
      "The draft came out differently, so it wasn't sent. Read it, and then approve it."
    </p>
  }

  // The warning goes beside whichever button can send the words.
  if can_remake {
    <WordsWarning audience={audience} message={@message} notes={@notes}/>
  }
  children()
  <form
    id={form_id}
    edits={edit @words}
    key={words_key(question)}
    on.submit={
      left_unsent = await send(form)
      form.reset()
      show_outcome(left_unsent)
    }
  >
    <WordsField
      words={edit @words}
      label="A word to {question.cook}"
      replies={draft.tally.replies}
      placeholder="Optional"
    />
    <unsent.Autosave name="message {words_key(question)}"/>
    if not can_remake {
      <WordsWarning audience={audience} message={@message} notes={@notes}/>
    }
    <footer>
      <button class="primary" disabled={draft.outdated is not none}>
        <Icon name={icons.stamp}/>"Approve and send"
      </button>
    </footer>
  </form>
}

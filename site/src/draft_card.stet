// A draft, for an editor to read, make again and send.
import calls
import icons { Icon }
import ../../src/bench { Bench }
import ../../src/drafts { ShownDraft }
import ./approval_form { ApprovalForm, RemakeAndSendButton }
import ./outline_view { OutlineView }
import ./words_warning { Audience }

pub view DraftCard(question: Bench, draft: ShownDraft, audience: Audience) {
  // Going out of date disables approving, so it needn't also stop the draft that's made next.
  live decision = calls.deciding_on(ShownDraft { ..draft, outdated: none })
  live still_works = Server.drafts.can_make(question.id, draft.outline.credit.id, draft.passed_over)
  live can_remake = draft.outdated is not none and @still_works == true

  <article class="card stack draft-card">
    <div class="row">
      <div class="two-lines"><h2>"Draft"</h2><small>"Made by {draft.editor}"</small></div>
      <span class="badge end"><Icon name={icons.eye_off}/>"Only editors see this"</span>
    </div>
    <OutdatedNotice draft={draft} can_remake={@can_remake}/>
    <ApprovalForm
      question={question}
      draft={draft}
      seen={@decision.seen}
      can_remake={@can_remake}
      audience={audience}
    >
      <DraftOutline question={question} draft={draft} audience={audience}/>
    </ApprovalForm>
  </article>
}

view OutdatedNotice(draft: ShownDraft, can_remake: Bool) {
  <div class="outdated row" role="alert" hidden={draft.outdated is none}>
    if draft.outdated is some(outdated) {
      <p><strong>"This can't be sent. "</strong>{outdated.reason}</p>
    }
    if can_remake {
      <button class="small primary" on.click={await make_again(draft)}>"Make it again"</button>
    }
    <RemakeAndSendButton is_offered={can_remake}/>
  </div>
}

view DraftOutline(question: Bench, draft: ShownDraft, audience: Audience) {
  <OutlineView
    name={question.name}
    asked={question.asked.amount}
    shown={draft.outline}
    audience={audience}
  >
    view buttons(step, credit) {
      <button
        class="link"
        aria-label="Try another swap for {step.name}"
        disabled={draft.outdated is not none}
        on.click={await make_again(draft, without: [credit.id])}
      >
        "Try another"
      </button>
    }
  </OutlineView>
}

// `without` has any more substitutions to turn down.
fn make_again(draft: ShownDraft, without: List<Text> = []) {
  await Server.drafts.make(draft.question_id, draft.outline.credit.id, draft.passed_over + without)
}

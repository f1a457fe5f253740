// Where a cook replies to an open check.
import widgets/toasts
import ../../share/checking { Verdict }
import ../../share/ticks { Ticks }
import ../../src/checks { ShownCheck }
import ../../src/ingredients { ListedIngredient }
import ../../src/replies
import ./catalog
import ./check_card { NotAsked }

pub view ReplyForm(question_id: Text, shown: ShownCheck, all: List<ListedIngredient>, mine: Ticks) {
  live asked = shown.inquiry.ingredients.filter(id => not catalog.is_avoided(all, mine, id))
  live needs_words = @asked.is_empty() and shown.inquiry.job is none

  <form
    key={shown.number}
    on.submit={
      // allow(unchecked-edit): A reply is saved once, and is refused if its check has been closed.
      await Server.replies.send(question_id, shown.number, form)
      toasts.show("Your reply has been sent.", kind: :success)
    }
  >
    for i, id in shown.inquiry.ingredients key id {
      name = catalog.name_of(all, id)
      if @asked.has(id) {
        <input type="hidden" name="ingredients[{i}].ingredient" form-value={id}/>
        <YesOrNo name="ingredients[{i}].verdict" label="Do you have {name}?"/>
      } else {
        <p class="row not-asked"><NotAsked name={name}/></p>
      }
    }
    if not @asked.is_empty() {
      <small class="muted">"Yes ticks it in your kitchen, and No clears it."</small>
    }
    if shown.inquiry.job is some(job) {
      <YesOrNo name="job" label="Is it there for {job.purpose}?"/>
    }
    <div>
      <label>
        "Your reply"
        <textarea
          name="words"
          placeholder={if not @needs_words { "Optional" }}
          required={@needs_words}
        ></textarea>
      </label>
    </div>
    <footer><button class="primary">"Send your reply"</button></footer>
  </form>
}

view YesOrNo(name: HtmlName, label: Str) {
  <fieldset name={name}>
    <legend>{label}</legend>
    <div class="chips">
      for verdict in Verdict.all {
        <label class="tick">
          <input
            type="radio"
            name={name}
            value={verdict.name}
            aria-label="{label} {verdict.label}"
            required
          />
          {verdict.label}
        </label>
      }
    </div>
  </fieldset>
}

// Where an editor asks the cook something before answering.
import calls
import widgets/combobox { MultiSelect, Option }
import widgets/toasts
import ../../share/checking { max_ingredients }
import ../../share/choices { Choice }
import ../../share/recipes { Job }
import ../../src/bench { Bench }
import ../../src/checks
import ../../src/ingredients { ListedIngredient }
import ./pickers { best_matches }
import ./words_warning { Audience, WordsWarning }

pub view CheckForm(question: Bench, all: List<ListedIngredient>, audience: Audience) {
  var chosen: List<Option> = []
  var search = ""
  var note = ""

  <details>
    <summary>"Check with {question.cook} first?"</summary>
    <form
      on.submit={
        // Otherwise the check would go out without a name that was typed and not chosen.
        if not @search.is_blank() {
          fail calls.invalid(
            "Choose an ingredient from the list, or clear this.",
            field: "ingredients",
          )
        }

        choices = @chosen.map(it => Choice { id: it.value, name: it.label })
        // allow(unchecked-edit): This adds a check, and is refused if another is open.
        await Server.checks.send(question.id, question.reading.tally, choices, form)
        form.reset()
        toasts.show("Your check has been sent.", kind: :success)
      }
    >
      <fieldset name="ingredients">
        <legend>"Do you have…?"</legend>
        <MultiSelect
          name="ingredients"
          aria-label="Do you have…?"
          placeholder="Up to {max_ingredients} ingredients"
          chosen={@chosen}
          options={best_matches(all, @search)}
          on.search={@search = value}
          on.change={@chosen = value}
        />
      </fieldset>
      <div>
        <label>
          "Is it there for…?"
          <select name="job" value="">
            <option value="">"Don't ask"</option>
            for job in Job.all if job != question.asked.job and job is not :other {
              <option value={job.name}>{job.label}</option>
            }
          </select>
        </label>
      </div>
      <div>
        <label>
          "A note to {question.cook}"
          <textarea name="note" on.input={@note = value}></textarea>
        </label>
      </div>
      <WordsWarning audience={audience} message={@note} within="check"/>
      <div><button>"Send the check"</button></div>
    </form>
  </details>
}

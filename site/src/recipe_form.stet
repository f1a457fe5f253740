// The dialog in which an editor writes or revises a substitution.
import icons { Icon }
import widgets/dialog
import ../../share/choices { ChosenRecipe }
import ../../share/recipes { Job, Part, max_parts }
import ../../src/ingredients { ListedIngredient }
import ./catalog
import ./pickers { AmountFields, IngredientPicker }

// `replaces`, `parts` and `note` are what the form starts with.
pub view RecipeDialog(
  title: Str,
  all: List<ListedIngredient>,
  replaces: Part? = none,
  parts: List<Part> = [],
  note: Str = "",
  on.save: ChosenRecipe,
  on.close,
  children: view(),
) {
  <dialog.AlertDialog class="recipe-dialog" aria-label={title} on.close={on.close()}>
    <form
      on.submit={
        // allow(unchecked-edit): A revision is a new row, and is refused if the old one is retired.
        await on.save(form)
        form.reset()
        on.close()
      }
    >
      <h2>{title}</h2>
      <fieldset>
        <legend>"Instead of"</legend>
        <PartFields name="replaces" label="Instead of" all={all} initial={replaces}/>
      </fieldset>
      <PartRows all={all} initial={parts}/>
      <label>
        "How to use it"
        <textarea name="note" value={note} placeholder="Stir until the sugar dissolves."></textarea>
        <small>"Every cook who is sent this will read it, so leave out anything personal."</small>
      </label>
      children()
      <footer>
        <button type="button" on.click={on.close()}>"Cancel"</button>
        <button class="primary">"Save"</button>
      </footer>
    </form>
  </dialog.AlertDialog>
}

view PartRows(all: List<ListedIngredient>, initial: List<Part>) {
  // Each row keeps its number when others are removed, and so keeps what was typed in it.
  var rows = List.filled_by(max(1, initial.size), i => Int(i))
  var next_row: Int = max_parts

  <fieldset>
    <legend>"Use"</legend>
    for i, row in @rows key row {
      <PartFields name="parts[{row}]" label="Part {i + 1}" all={all} initial={initial.get(row)}>
        <button
          type="button"
          class="ghost icon"
          aria-label="Remove part {i + 1}"
          disabled={@rows.size == 1}
          on.click={@rows.retain(other => other != row)}
        >
          <Icon name={icons.x}/>
        </button>
      </PartFields>
    }
    <div>
      <button
        type="button"
        class="small"
        disabled={@rows.size == max_parts}
        on.click={
          @rows.push(@next_row)
          @next_row += 1
        }
      >
        <Icon name={icons.plus}/>
        "Add a part"
      </button>
    </div>
  </fieldset>
}

view PartFields(
  name: HtmlName,
  label: Str,
  all: List<ListedIngredient>,
  initial: Part?,
  children: view(),
) {
  var chosen: Text = initial?.ingredient else ""

  <div class="part-fields">
    <div>
      <IngredientPicker
        name="{name}.ingredient"
        label="{label}: ingredient"
        all={all}
        initial={initial?.ingredient}
        on.choose={@chosen = value}
      />
    </div>
    <AmountFields
      name="{name}.amount"
      number_label="{label}: amount"
      unit_label="{label}: unit"
      measure={catalog.find(all, @chosen)?.measure}
      initial={initial?.amount}
    />
    <div>
      <select
        name="{name}.job"
        aria-label="{label}: job"
        value={initial?.job.name else ""}
        required
      >
        <option value="">"Its job…"</option>
        for job in Job.all { <option value={job.name}>{job.label}</option> }
      </select>
    </div>
    children()
  </div>
}

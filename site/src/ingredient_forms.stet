// The dialogs in which an editor adds or corrects an ingredient.
import editing { Draft }
import widgets/dialog
import ../../share/amounts { Measure }
import ../../share/food { Ingredient, Kind, Shelf }
import ../../src/ingredients { ListedIngredient }
import ./layout { Field }

pub view NewIngredientDialog(on.close) {
  var draft = Draft<Ingredient>.blank()

  <dialog.AlertDialog aria-label="New ingredient" on.close={on.close()}>
    <form
      edits={edit @draft}
      key={1}
      on.submit={
        _ = await Server.ingredients.add(form)
        form.reset()
        on.close()
      }
    >
      <h2>"New ingredient"</h2>
      <IngredientFields details={edit @draft} on.cancel={on.close()}/>
    </form>
  </dialog.AlertDialog>
}

pub view EditIngredientDialog(listed: ListedIngredient, on.close) {
  var draft = Draft.of(listed.details)

  <dialog.AlertDialog aria-label="Edit ingredient" on.close={on.close()}>
    <form
      edits={edit @draft}
      key={listed.id}
      on.submit={
        await Server.ingredients.update(listed.id, form)
        on.close()
      }
    >
      <h2>{listed.details.name}</h2>
      <p class="muted">
        "Its name is fixed while a cook's lists, a question, a check or an answer has it."
      </p>
      <IngredientFields details={edit @draft} on.cancel={on.close()}/>
    </form>
  </dialog.AlertDialog>
}

view IngredientFields(edit details: Draft<Ingredient>, on.cancel) {
  <Field label="Name" value={edit @details.name} required autofocus/>
  <Field label="What it is" value={edit @details.description} placeholder="Sweet rice wine"/>
  <div class="field-pair">
    <label>
      "Shelf"
      <select value={edit @details.shelf}>
        for shelf in Shelf.all { <option value={shelf.name}>{shelf.label}</option> }
      </select>
    </label>
    <div>
      <label>
        "How it's measured"
        <select value={edit @details.measure} aria-describedby="measure-hint">
          for measure in Measure.all { <option value={measure.name}>{measure.label}</option> }
        </select>
      </label>
    </div>
  </div>
  <small class="muted" id="measure-hint">
    "How it's measured can only be changed until a saved substitution replaces or uses it."
  </small>
  <fieldset>
    <legend>"It usually contains"</legend>
    <div class="chips">
      for kind in Kind.all {
        <label class="tick avoid">
          <input type="checkbox" value={kind.name} checked={edit @details.contains}/>
          {kind.label}
        </label>
      }
    </div>
  </fieldset>
  <footer>
    <button type="button" on.click={on.cancel()}>"Cancel"</button>
    <button class="primary">"Save"</button>
  </footer>
}

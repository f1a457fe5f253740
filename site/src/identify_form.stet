// For a question about an ingredient that the cook couldn't find on the list.
import ../../src/bench { Bench }
import ../../src/ingredients { ListedIngredient }
import ./ingredient_forms { NewIngredientDialog }
import ./pickers { IngredientPicker }

pub view IdentifyForm(question: Bench, all: List<ListedIngredient>) {
  live typed = question.typed_name else question.name
  var is_adding = false

  <div class="card stack">
    <h2>"Which ingredient is this?"</h2>
    <p>
      "{question.cook} couldn't find “{@typed}”. Choose it if it's listed under another name, or add it first. Until the answer is sent you can choose again, which discards any draft."
    </p>
    // allow(unchecked-edit): The field starts blank, and a choice can be changed back.
    <form on.submit={await Server.bench.identify(question.id, form)}>
      <div><IngredientPicker name="ingredient" label="Ingredient" all={all}/></div>
      <div class="row">
        <button class="primary">"That's the one"</button>
        <button type="button" on.click={@is_adding = true}>"Add an ingredient"</button>
      </div>
    </form>
  </div>
  if @is_adding { <NewIngredientDialog on.close={@is_adding = false}/> }
}

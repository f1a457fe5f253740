// The editors' table of ingredients.
import fields
import icons { Icon }
import extra/data_table { DataTable }
import ../../src/account
import ../../src/ingredients { ListedIngredient }
import ./ingredient_forms { EditIngredientDialog, NewIngredientDialog }
import ./layout { Shell }
import ./library_screen { StarterOffer }

data Row {
  id: Text,
  name: Text,
  description: Text,
  shelf: Text,
  measure: Text,
  contains: List<Text>,
}

Row is fields.Fields

fn Row.new(listed: ListedIngredient) -> Row {
  details = listed.details
  Row {
    id: listed.id,
    name: details.name,
    description: details.description,
    shelf: details.shelf.label,
    measure: details.measure.label,
    contains: details.contains.map(kind => Text(kind.label)),
  }
}

view IngredientsScreen() at "/ingredients" in Shell {
  live me = await Server.account.me()
  live catalog = await Server.ingredients.list()
  live columns = [
    data_table.column("name", "Ingredient", cell_class: "wrap", also_shows: ["description"]),
    data_table.column("shelf", "Shelf", filter: true),
    data_table.column("measure", "Measured", cell_class: "wide-only"),
    data_table.column("contains", "Contains", sortable: false),
    data_table.actions_column("Edit"),
  ]
  live table =
    data_table.table(@catalog.map(it => Row(it)), row => row.id, @columns, default_sort: "name")
  var is_adding = false
  var edited_id: Text? = none

  <title>"Ingredients"</title>
  <header>
    <hgroup>
      <h1>"Ingredients"</h1>
      <p>"What cooks can tick, and what substitutions are made of."</p>
    </hgroup>
    if @me.is_editor {
      <button class="primary" on.click={@is_adding = true}>
        <Icon name={icons.plus}/>"Add an ingredient"
      </button>
    }
  </header>
  if @me.is_editor and @catalog.is_empty() { <StarterOffer/> }
  <DataTable table={@table} label="Ingredients" empty="There are no ingredients yet.">
    view cell(row, field) {
      match field {
        "name" => <div class="two-lines">
          <strong>{row.name}</strong><small>{row.description}</small>
        </div>
        "contains" => <div class="chips">
          for i, kind in row.contains key i { <span class="badge warning">{kind}</span> }
        </div>
        "actions" => if @me.is_editor {
          <button
            class="ghost icon small"
            aria-label="Edit {row.name}"
            on.click={@edited_id = row.id}
          >
            <Icon name={icons.pencil}/>
          </button>
        }
        else => "{@table.cell_text(row, field)}"
      }
    }
  </DataTable>
  if @is_adding { <NewIngredientDialog on.close={@is_adding = false}/> }
  if @catalog.first_where(it => @edited_id == it.id) is some(listed) {
    <EditIngredientDialog listed={listed} on.close={@edited_id = none}/>
  }
}

// The editors' table of saved substitutions.
import fields
import icons { Icon }
import extra/data_table { DataTable }
import widgets/dialog
import widgets/menus
import ../../src/ingredients { ListedIngredient }
import ../../src/library { ListedSubstitution }
import ./catalog
import ./layout { Shell }
import ./recipe_form { RecipeDialog }

data Row {
  id: Text,
  ingredient: Text,
  amount: Text,
  job: Text,
  formula: Text,
  note: Text,
  author: Text,
  times_sent: Int,
}

Row is fields.Fields

fn Row.new(all: [ListedIngredient], listed: ListedSubstitution) -> Row {
  replaces = listed.recipe.replaces
  Row {
    id: listed.id,
    ingredient: catalog.name_of(all, replaces.ingredient),
    amount: replaces.amount.portion().text(),
    job: replaces.job.label,
    formula: catalog.formula(all, listed.recipe.parts),
    note: listed.recipe.note,
    author: listed.author,
    times_sent: listed.times_sent,
  }
}

view LibraryScreen() at "/library" in Shell {
  live saved = await Server.library.list()
  live all = await Server.ingredients.list()
  live columns = [
    data_table.column("ingredient", "Instead of"),
    data_table.column("job", "Job", filter: true),
    data_table.column("formula", "Use", sortable: false, cell_class: "wrap", also_shows: ["note"]),
    data_table.column("author", "Editor", filter: true),
    data_table.column("times_sent", "Sent"),
    data_table.actions_column("Change"),
  ]
  live table = data_table.table(
    @saved.map(it => Row(@all, it)),
    row => row.id,
    @columns,
    default_sort: "ingredient",
  )
  var is_writing = false
  var revised: ListedSubstitution? = none

  <title>"Substitutions"</title>
  <header>
    <hgroup>
      <h1>"Substitutions"</h1>
      <p>"What editors have worked out so far. Drafts are built from these."</p>
    </hgroup>
    <button class="primary" on.click={@is_writing = true}>
      <Icon name={icons.plus}/>"Write a substitution"
    </button>
  </header>
  if @all.is_empty() { <StarterOffer/> }
  <DataTable table={@table} label="Substitutions" empty="There are no substitutions yet.">
    view cell(row, field) {
      match field {
        "ingredient" => <strong>"{row.amount} {row.ingredient}"</strong>
        "formula" => <div class="two-lines">
          <span class="formula">{row.formula}</span><small>{row.note}</small>
        </div>
        "actions" => <RowMenu
          row={row}
          on.revise={@revised = @saved.first_where(it => it.id == row.id)}
        />
        else => "{@table.cell_text(row, field)}"
      }
    }
  </DataTable>
  if @is_writing {
    <RecipeDialog
      title="New substitution"
      all={@all}
      on.save={_ = await Server.library.add(value)}
      on.close={@is_writing = false}
    />
  }
  if @revised is some(revised) {
    <RecipeDialog
      title="Revise a substitution"
      all={@all}
      replaces={revised.recipe.replaces}
      parts={revised.recipe.parts}
      note={revised.recipe.note}
      on.save={await Server.library.revise(revised.id, value)}
      on.close={@revised = none}
    />
  }
}

view RowMenu(row: Row, on.revise) {
  live subject = "{row.ingredient} for {row.job.lower_ascii()}"

  action retire() {
    skip if running

    detail =
      "Drafts that use {row.formula} will have to be made again. Sent answers stay as they are."
    if await dialog.confirm(
      "Retire this substitution?",
      detail: detail,
      accept: "Retire it",
      is_destructive: true,
    ) {
      await Server.library.retire(row.id)
    }
  }

  <menus.Menu class="ghost icon small" aria-label="Change {@subject}">
    view label() { <Icon name={icons.ellipsis}/> }
    <menus.MenuItem on.click={on.revise()}>"Revise"</menus.MenuItem>
    <menus.MenuItem on.click={retire()}>"Retire"</menus.MenuItem>
  </menus.Menu>
}

pub view StarterOffer() {
  <div class="card stack">
    <h2>"Stock the desk"</h2>
    <p>
      "Cooks have nothing to tick yet. You can begin with common ingredients and substitutions for Japanese home cooking, which are saved in your name."
    </p>
    <p class="alert warning">
      "No expert has checked this set. Once it's loaded, read what each ingredient is marked as containing, on the Ingredients screen."
    </p>
    <div>
      <button on.click={await Server.library.load_starter()}>"Load the starter set"</button>
    </div>
  </div>
}

// The editors' queue of questions.
import extra/data_table { DataTable, Query }
import widgets/relative_time { RelativeTime }
import widgets/tabs
import ../../src/desk { DeskRow, Pile, Status }
import ../../src/ingredients
import ./layout { Shell }
import ./library_screen { StarterOffer }

view DeskScreen(
  edit pile: Pile = :waiting,
  edit search: Text = "",
  edit filter: Text = "",
  edit sort: Text = "",
  edit page: Int = 1,
  edit page_size: Int = 25,
) at "/desk" in Shell {
  live found = await Server.desk.list(@pile, Query {
    search: @search,
    filter: @filter,
    sort: @sort,
    page: @page,
    page_size: @page_size,
  })

  live all = await Server.ingredients.list()
  live query = Query {
    search: @search,
    filter: @filter,
    sort: @sort,
    page: @page,
    page_size: @page_size,
  }

  live columns = [
    data_table.column("ingredient", "Instead of", cell_class: "wrap"),
    data_table.column("job", "Job"),
    data_table.column("cook", "Cook", cell_class: "wrap"),
    data_table.column("asked_at", "Asked"),
    data_table.column("status", "Status", cell_class: "card-top"),
  ]
  live table = data_table.table(
    @found.rows,
    row => row.id,
    @columns,
    @query,
    default_sort: if @pile is :answered { "-asked_at" } else { "asked_at" },
    server_total: @found.total,
    is_loading: @found.query != @query,
    on.query: (@search, @filter, @sort, @page, @page_size) = value.parts(),
  )

  <title>"Question desk"</title>
  <header>
    <hgroup>
      <h1>"Question desk"</h1><p>"Open a question, make a draft, check it and send it."</p>
    </hgroup>
  </header>
  if @all.is_empty() { <StarterOffer/> }
  <tabs.Tabs
    id="piles"
    aria-label="Questions"
    items={Pile.all}
    selected={@pile}
    on.select={(@pile, @page) = (value, 1)}
  >
    view label(tab) { {tab.label} }
  </tabs.Tabs>
  <tabs.Panel id="piles">
    <DataTable table={@table} label="Questions" empty={when_empty(@pile)} cell={DeskCell}/>
  </tabs.Panel>
}

table when_empty(pile: Pile) -> Str {
  :waiting   => "Nobody is waiting."
  :with_cook => "No check is open."
  :answered  => "Nothing has been sent yet."
}

view DeskCell(row: DeskRow, field: Text) {
  match field {
    "ingredient" => <div class="two-lines">
      <a class="row-link" href="/desk/{row.id}"><strong>{row.ingredient}</strong></a>
      <small>{row.dish}</small>
    </div>
    "job" => "{row.job}"
    "cook" => <span class="typed">{row.cook}</span>
    "asked_at" => <RelativeTime at={row.asked_at} is_past={true}/>
    else => <span class="badge {tone(row.status)}">{row.status.label}</span>
  }
}

table tone(status: Status) -> Literal {
  :replied or :ready                    => "primary"
  :outdated                             => "danger"
  :unlisted                             => "warning"
  :sent                                 => "success"
  :undrafted or :checking or :explained => "muted"
}

// Where a cook ticks what they have and what they avoid.
import icons { Icon }
import ../../share/choices { ChosenTick }
import ../../share/food { Kind, Shelf }
import ../../share/ticks { Ticks }
import ../../src/ingredients { ListedIngredient }
import ../../src/kitchen
import ./catalog { choice_of, matching }
import ./layout { Shell }

view KitchenScreen() at "/kitchen" in Shell {
  live all = await Server.ingredients.list()
  live mine = await Server.kitchen.mine()

  <title>"My kitchen"</title>
  <header>
    <hgroup>
      <h1>"My kitchen"</h1>
      <p>
        "Answers use only what you have, and never what you avoid. Each tick is saved as you go."
      </p>
    </hgroup>
  </header>
  <KitchenEditor all={@all} mine={@mine}/>
}

pub view KitchenEditor(all: List<ListedIngredient>, mine: Ticks) {
  live usable = all.count(it => mine.is_usable(it.id, it.details))
  live avoided = all.count(it => mine.is_avoided(it.id, it.details))
  var search = ""
  live found = matching(all, @search)

  <div class="card stack" role="group" aria-label="Kinds of food to avoid">
    <h2>"I avoid anything with…"</h2>
    <div class="chips">
      for kind in Kind.all {
        <TickBox mine={mine} box={:avoids_kind(kind)} label={kind.label}/>
      }
    </div>
    <p>
      "Avoiding one ingredient doesn't cover what's made from it, so avoiding katsuobushi won't rule out dashi. To cover them all, tick a kind here, such as Fish."
    </p>
    <small class="muted">
      "Brands differ, so if you have an allergy, always read the label too."
    </small>
  </div>
  <div class="row">
    <input
      class="search"
      type="search"
      aria-label="Find an ingredient"
      placeholder="Find an ingredient"
      value={edit @search}
    />
    <span class="badge success end">"{@usable} to cook with"</span>
    <span class="badge danger">"{@avoided} avoided"</span>
  </div>
  if all.is_empty() {
    <p class="empty">"The editors haven't listed any ingredients yet."</p>
  } else if @found.is_empty() {
    <p class="empty">"No ingredient matches that."</p>
  }
  <div class="shelves">
    for shelf in Shelf.all {
      <ShelfCard
        shelf={shelf}
        items={all.filter(it => it.details.shelf == shelf)}
        search={@search}
        mine={mine}
      />
    }
  </div>
}

view ShelfCard(shelf: Shelf, items: List<ListedIngredient>, search: Str, mine: Ticks) {
  live found = matching(items, search)

  if @found.is_empty() { return }
  <div class="card shelf">
    <div class="row">
      <Icon name={shelf_icon(shelf)}/>
      <h2>{shelf.label}</h2>
      if shelf is :basics {
        <button
          class="small end"
          on.click={for item in items { Server.kitchen.set(:has(choice_of(item)), true) }}
        >
          "I have all the basics"
        </button>
      }
    </div>
    <ul class="list">
      for item in @found { <ShelfRow item={item} mine={mine}/> }
    </ul>
  </div>
}

view ShelfRow(item: ListedIngredient, mine: Ticks) {
  live name = item.details.name
  live avoided_kind = item.details.contains.first_where(kind => mine.avoided_kinds.has(kind))

  <li class.avoided={mine.is_avoided(item.id, item.details)}>
    <div class="two-lines"><strong>{@name}</strong><small>{item.details.description}</small></div>
    <TickBox mine={mine} box={:has(choice_of(item))} label="Have" aria-label="Have {@name}"/>
    if @avoided_kind is some(kind) {
      <label class="tick avoid">
        <input type="checkbox" aria-label="Avoid {@name}" checked disabled/>
        {kind.label}
      </label>
    } else {
      <TickBox mine={mine} box={:avoids(choice_of(item))} label="Avoid" aria-label="Avoid {@name}"/>
    }
  </li>
}

// The box shows what's being saved until the server replies, and goes back if that fails.
view TickBox(mine: Ticks, box: ChosenTick, label: Str, ...input) {
  live is_ticked = Server.kitchen.set.pending_for(box)?.is_ticked else mine.is_ticked(box.tick())

  <label class="tick" class.avoid={box is not :has(_)}>
    <input type="checkbox" checked={@is_ticked} on.change={Server.kitchen.set(box, checked)} .../>
    {label}
  </label>
}

table shelf_icon(shelf: Shelf) -> icons.Drawing {
  :basics     => icons.cooking_pot
  :seasonings => icons.droplets
  :bottles    => icons.wine
  :sweeteners => icons.candy
  :stocks     => icons.fish
  :flours     => icons.wheat
  :fresh      => icons.leafy_green
  :spices     => icons.flame
}

// Named fields for choosing an ingredient and its unit.
import text_search
import widgets/combobox { Option, SearchableSelect }
import ../../share/amounts { Measure, Unit }
import ../../src/ingredients { ListedIngredient }
import ./catalog { matching, name_of }

// `on.choose` is given the ingredient's id.
pub view IngredientPicker(
  name: HtmlName,
  label: Str,
  all: List<ListedIngredient>,
  initial: Text? = none,
  on.choose: Text,
) {
  var search = ""

  // Typing a whole name chooses it, just as picking it from the list does.
  fn choose_by_name(typed: Str) {
    for listed in all {
      if text_search.equals_no_case(listed.details.name.trim(), typed.trim()) {
        on.choose(listed.id)
      }
    }
  }

  <SearchableSelect
    name={name}
    aria-label={label}
    placeholder="Type an ingredient"
    required
    mode={:auto_highlight}
    options={best_matches(all, @search)}
    initial={initial.map(id => Option { value: id, label: name_of(all, id) })}
    not_an_option="Choose an ingredient from the list."
    on.search={
      @search = value
      choose_by_name(value)
    }
    on.change={choose_by_name(value)}
  />
}

// Enter picks the first, so "sugar" has to offer Sugar before Brown sugar.
fn best_matches(all: [ListedIngredient], search: Str) -> List<Option> {
  typed = text_search.fold(search.trim())
  var found = matching(all, search)
  found.sort_by(it => not text_search.fold(it.details.name).starts_with(typed))
  found.truncate(100)
  found.map(it => Option { value: it.id, label: it.details.name })
}

// Offers only the units of `measure`, once that's known, and keeps the chosen one if it's among
// them.
pub view UnitPicker(name: HtmlName, label: Str, measure: Measure?, initial: Unit? = none) {
  live units = Unit.all.filter(unit => measure is none or measure == unit.measure)
  var chosen = initial
  live default = @units.first_where(unit => @chosen == unit) else @units[0]

  <select
    name={name}
    aria-label={label}
    key={measure}
    value={@default.name}
    on.input={@chosen = Unit.from_name(value)}
  >
    for unit in @units { <option value={unit.name}>{unit.name}</option> }
  </select>
}

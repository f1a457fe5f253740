// Named fields for choosing an ingredient and its amount.
import text_search
import widgets/combobox { Option, SearchableSelect }
import ../../share/amounts { Amount, Measure, Unit }
import ../../src/ingredients { ListedIngredient }
import ./catalog { matching, name_of }

// The form is given a Choice, and `on.choose` just the ingredient's id.
pub view IngredientPicker(
  name: HtmlName,
  label: Str,
  all: List<ListedIngredient>,
  initial: Text? = none,
  on.choose: Text,
) {
  var search = ""
  var chosen: Option? = none
  live first = initial.map(id => Option { value: id, label: name_of(all, id) })
  live options = options_for(all, @search, @chosen)

  // Typing a whole name chooses it, just as picking it from the list does.
  fn choose_by_name(typed: Str) {
    for listed in all {
      if is_name(typed, listed.details.name) {
        @chosen = Option { value: listed.id, label: listed.details.name }
        on.choose(listed.id)
      }
    }
  }

  <SearchableSelect
    name="{name}.id"
    aria-label={label}
    placeholder="Type an ingredient"
    required
    mode={:auto_highlight}
    options={@options}
    initial={@first}
    not_an_option="Choose an ingredient from the list."
    on.search={
      @search = value
      choose_by_name(value)
    }
    on.change={choose_by_name(value)}
  />
  <input type="hidden" name="{name}.name" form-value={@chosen?.label else @first?.label else ""}/>
}

// A name that was typed in full stays an option after a rename, so that the server can judge it.
fn options_for(all: [ListedIngredient], search: Str, chosen: Option?) -> List<Option> {
  found = best_matches(all, search)
  earlier = chosen else return found
  is_gone = is_name(search, earlier.label) and not found.any(it => is_name(search, it.label))
  if is_gone { found + [earlier] } else { found }
}

fn is_name(typed: Str, name: Str) -> Bool { text_search.equals_no_case(name.trim(), typed.trim()) }

// Enter picks the first, so "sugar" has to offer Sugar before Brown sugar.
pub fn best_matches(all: [ListedIngredient], search: Str) -> List<Option> {
  typed = text_search.fold(search.trim())
  var found = matching(all, search)
  found.sort_by(it => not text_search.fold(it.details.name).starts_with(typed))
  found.truncate(100)
  found.map(it => Option { value: it.id, label: it.details.name })
}

// The unit follows `measure` until an amount has been entered, and then only the person changes it.
// Otherwise 200 g could become 200 tbsp. If it doesn't fit, the server says so.
pub view AmountFields(
  name: HtmlName,
  number_label: Str,
  unit_label: Str,
  measure: Measure?,
  initial: Amount? = none,
) {
  var entered = initial?.unit
  live offered =
    Unit.all.filter(unit => measure is none or measure == unit.measure or @entered == unit)
  live chosen = @entered else @offered[0]

  <div>
    <input
      name="{name}.number"
      aria-label={number_label}
      inputmode="decimal"
      value={initial?.number_text() else "1"}
      required
      on.input={@entered = @chosen}
    />
  </div>
  <div>
    <select
      name="{name}.unit"
      aria-label={unit_label}
      key={measure}
      value={@chosen.name}
      on.input={@entered = Unit.from_name(value)}
    >
      for unit in @offered { <option value={unit.name}>{unit.name}</option> }
    </select>
  </div>
}

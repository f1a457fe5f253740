// Tries the forms that have an amount, with their fields filled in any order.
import test_tabs { BrowserTab, css }
import server/scenarios
import ../share/amounts { Measure, Unit }
import ../share/food { Ingredient }
import ../share/recipes { Recipe }
import ./account { signed_in }
import ./main { play }
import ./scenes { add_spoonful, new_recipe }

table Form | ingredient: Str          | number: Str          | unit: Str {
  asking   | "Ingredient"             | "Amount"             | "Unit"
  writing  | "Instead of: ingredient" | "Instead of: amount" | "Instead of: unit"
  revising | "Part 1: ingredient"     | "Part 1: amount"     | "Part 1: unit"
}

fn Form.open(self) -> BrowserTab {
  editor = signed_in("admin")
  foods =
    Measure.all.map(measure => add_spoonful(editor, Ingredient { name: food_by(measure), measure }))
  sugar = add_spoonful(editor, Ingredient { name: "Sugar" })
  _ = editor.send(new_recipe(editor, Recipe { replaces: sugar, parts: [foods[0]] }))
  tab = editor.open_tab(if self is :asking { "/ask" } else { "/library" })
  if self is :writing { tab.click("Write a substitution") }
  if self is :revising {
    tab.click("Change Sugar for sweetness")
    tab.click("Revise")
  }

  tab
}

fn Form.amount(self, tab: BrowserTab) -> (Text, Text) { (tab.value(@number), tab.value(@unit)) }

fn Form.units(self, tab: BrowserTab) -> List<Text> {
  tab.texts(css("select[aria-label='{@unit}'] option"))
}

table food_by(measure: Measure) -> Str {
  :volume => "Mirin"
  :weight => "Kombu"
  :count  => "Shiso"
}

type Entry = ingredient(Measure) | number | last_unit

test "an ingredient brings its units, and never changes an amount that has been entered" (
  first: Entry,
  second: Entry,
) with scenarios, test_tabs {
  play(() => {
    form = each(Form.all)
    tab = form.open()
    var is_entered = form is :revising
    for i, entry in [first, second] + Measure.all.map(measure => Entry.ingredient(measure)) {
      before = form.amount(tab)
      match entry {
        :number => tab.type(form.number, "{i + 2}")
        :last_unit => tab.type(form.unit, form.units(tab).reversed()[0])
        :ingredient(measure) => {
          tab.type(form.ingredient, food_by(measure))
          tab.press("tab")
          fitting = Unit.all.filter(unit => unit.measure == measure).map(unit => Text(unit.name))
          for unit in fitting { expect form.units(tab).has(unit) }
          expect form.amount(tab) == if is_entered { before } else { ("1", fitting[0]) }
        }
      }

      // A browser tells the page nothing if the unit that's picked is the one that was showing.
      if entry is not :ingredient(_) and form.amount(tab) != before { is_entered = true }
    }
  })
}

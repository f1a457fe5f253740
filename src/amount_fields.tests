// Tries the forms that have an amount, with their fields filled in any order.
import test_tabs { BrowserTab, css }
import server/scenarios
import ../share/amounts { Measure, Unit }
import ./main { play }
import ./scenes { stocked_desk }

table Form | ingredient: Str          | number: Str          | unit: Str {
  asking   | "Ingredient"             | "Amount"             | "Unit"
  writing  | "Instead of: ingredient" | "Instead of: amount" | "Instead of: unit"
  revising | "Part 1: ingredient"     | "Part 1: amount"     | "Part 1: unit"
}

fn Form.open(self) -> BrowserTab {
  tab = stocked_desk().open_tab(if self is :asking { "/ask" } else { "/library" })
  if self is :writing { tab.click("Write a substitution") }
  if self is :revising {
    tab.click("Change Daikon for texture")
    tab.click("Revise")
  }

  tab
}

fn Form.amount(self, tab: BrowserTab) -> (Text, Text) { (tab.value(@number), tab.value(@unit)) }

fn Form.units(self, tab: BrowserTab) -> List<Text> {
  tab.texts(css("select[aria-label='{@unit}'] option"))
}

table food_by(measure: Measure) -> Str {
  :volume => "Mirin"
  :weight => "Kombu"
  :count  => "Shiso"
}

type Entry = ingredient(Measure) | number | unit(position: u8)

test "an ingredient brings its units, and never changes an amount that has been entered" (
  entries: [Entry; 8],
) with scenarios, test_tabs {
  play(() => {
    form = each(Form.all)
    tab = form.open()
    var is_entered = form is :revising
    for i, entry in entries {
      (before, units) = (form.amount(tab), form.units(tab))
      match entry {
        :number => tab.type(form.number, "{i + 2}")
        :unit(position) => tab.type(form.unit, units[Int(position) % units.size])
        :ingredient(measure) => {
          tab.type(form.ingredient, food_by(measure))
          tab.press("tab")
          fitting = Unit.all.filter(unit => unit.measure == measure).map(unit => Text(unit.name))
          for unit in fitting { expect form.units(tab).has(unit) }
          expect form.amount(tab) == if is_entered { before } else { ("1", fitting[0]) }
        }
      }

      // A browser tells the page nothing if the unit that's picked is the one that was showing.
      if entry is not :ingredient(_) and form.amount(tab) != before { is_entered = true }
    }
  })
}

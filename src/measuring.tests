// When an editor may change how an ingredient is measured.
import calls { Edit, ExportCall }
import test_tabs { css }
import server/scenarios { TestClient, wait }
import ../share/amounts { Amount, Measure }
import ../share/asking { Asked }
import ../share/food { Ingredient }
import ../share/recipes { Part, Recipe }
import ./drafts
import ./ingredients
import ./kitchen
import ./library
import ./main { play }
import ./questions
import ./scenes {
  approval, cook_with, expect_one_winner, listed, new_question, new_recipe, new_tick, stocked_desk,
}
import ./starter/substitutions { part }

with scenarios, test_tabs

const is_fixed = "A saved substitution has an amount of this, so how it's measured can't be changed. Retired ones count too."

fn remeasuring(editor: TestClient, name: Str, measure: Measure) -> ExportCall<Ingredient> {
  saved = listed(editor, name)
  Server.ingredients.update(saved.id, Edit.of(saved.details, Ingredient {
    ..saved.details,
    measure,
  }))
}

test "tofu that was added by the spoon can be weighed, until a substitution has an amount of it" {
  play(() => {
    (eri, ann, bo) = (stocked_desk(), cook_with("Ann", [:turnip]), cook_with("Bo", [:turnip]))
    tofu = eri.send(Server.ingredients.add(Ingredient { name: "Tofu" }))
    ann.send(new_tick(:has(tofu), true, name: "Tofu"))
    spoons = Asked {
      subject: :listed(tofu),
      job: :texture,
      amount: Amount { number: 2, unit: :tbsp },
    }

    anns = ann.send(new_question(spoons, name: "Tofu"))
    expect ann.send(remeasuring(ann, "Tofu", :weight)) fails e and e.kind is :forbidden
    expect eri.send(remeasuring(eri, "Tofu", :weight)) succeeds

    grams = Asked { ..spoons, amount: Amount { number: 300, unit: :g } }
    bos = bo.send(new_question(grams, name: "Tofu"))
    turnip = part(100, :g, :turnip, :texture)
    recipe = Recipe { replaces: Part { ..turnip, ingredient: tofu }, parts: [turnip] }
    saved = eri.send(new_recipe(eri, recipe))
    for id in [anns, bos] {
      eri.send(Server.drafts.make(id, saved, []))
      eri.send(approval(eri, id))
    }

    expect bo.open_tab("/questions/{bos}").texts(css(".totals dt, .totals dd"))
      == ["Turnip", "300 g"]
    tab = ann.open_tab("/questions/{anns}")
    expect tab.texts(css(".totals dt, .totals dd")) == ["Turnip", "100 g"]
    expect tab.is_visible("2 tbsp for texture") and tab.is_visible("For 100 g Tofu, measure out")
    expect ann.send(Server.kitchen.mine()).has.has(tofu)

    if each(false, true) { eri.send(Server.library.retire(saved)) }
    for name in ["Tofu", "Sugar"] {
      expect eri.send(remeasuring(eri, name, :count)) fails e and e.message == is_fixed
    }
  })
}

test "the form says until when a measure can be changed, and why it no longer can" {
  play(() => {
    eri = stocked_desk()
    (tab, hint) = (eri.open_tab("/ingredients"), "until a saved substitution replaces or uses")
    tab.click("Add an ingredient")
    expect tab.has_text(css("dialog[open]"), hint)
    tab.type("Name", "Tofu")
    tab.click("Save")
    for name in ["Tofu", "Sugar"] {
      tab.type("Search", name)
      tab.click("Edit {name}")
      expect tab.has_text(css("dialog[open]"), hint)
      tab.type("How it's measured", "By weight")
      tab.click("Save")
    }

    expect tab.texts(css(".field-error")) == [is_fixed]
    expect ["Tofu", "Sugar"].map(name => listed(eri, name).details.measure) == [:weight, :volume]
  })
}

test "of a new measure and a substitution in the old one at the same moment, exactly one is saved" {
  play(() => {
    (eri, spoon) = (stocked_desk(), part(1, :tbsp, :miso, :texture))
    tofu = eri.send(Server.ingredients.add(Ingredient { name: "Tofu" }))
    adding =
      new_recipe(eri, Recipe { replaces: spoon, parts: [Part { ..spoon, ingredient: tofu }] })
    _ = expect_one_winner([eri.new_call(adding), eri.new_call(remeasuring(eri, "Tofu", :weight))])
  })
}

test "a new measure doesn't change an amount that a cook has entered" {
  play(() => {
    (eri, ann) = (stocked_desk(), cook_with("Ann", []))
    _ = eri.send(Server.ingredients.add(Ingredient { name: "Tofu" }))
    tab = ann.open_tab("/ask")
    tab.type("Ingredient", "Tofu")
    tab.type("Amount", "2")
    tab.click("Texture")
    _ = eri.send(remeasuring(eri, "Tofu", :weight))
    wait(20s)
    tab.click("Send to the editors")
    expect tab.texts(css(".field-error")) == ["Tofu is measured by weight."]
    expect tab.value("Unit") == "tbsp" and ann.send(Server.questions.mine()).is_empty()
  })
}

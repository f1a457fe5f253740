import tasks
import test_tabs { css }
import server/scenarios { TestClient }
import ../share/food { Ingredient }
import ../share/recipes { Part }
import ./account { joined, signed_in }
import ./main { play }
import ./pages { type_part }
import ./scenes { add_spoonful, new_recipe, new_revision }

with scenarios

fn sugar_for_mirin(editor: TestClient) -> Recipe {
  Recipe {
    replaces: add_spoonful(editor, Ingredient { name: "Mirin" }),
    parts: [add_spoonful(editor, Ingredient { name: "Sugar" })],
  }
}

test "an editor writes a substitution, revises it and retires it" with test_tabs {
  play(() => {
    editor = signed_in("admin")
    _ = (
      sugar_for_mirin(editor),
      add_spoonful(editor, Ingredient { name: "Dates", measure: :weight }),
    )
    tab = editor.open_tab("/library")
    tab.click("Write a substitution")
    type_part(tab, "Instead of", "2", "tbsp", "Mirin", "Sweetness")
    type_part(tab, "Part 1", "1.5", "tsp", "Sugar", "Sweetness")
    tab.click("Add a part")
    type_part(tab, "Part 2", "12", "g", "Dates", "Aroma")
    tab.click("Save")
    expect tab.texts(css("tbody strong")) == ["2 tbsp Mirin"]
    expect tab.is_visible("1½ tsp Sugar + 12 g Dates")

    tab.click("Change Mirin for sweetness")
    tab.click("Revise")
    tab.click("Remove part 1")
    tab.click("Save")
    expect tab.texts(css("tbody .formula")) == ["12 g Dates"]

    tab.click("Change Mirin for sweetness")
    tab.click("Retire")
    tab.click("Retire it")
    expect tab.is_visible("There are no substitutions yet.")
  })
}

test "a substitution that makes no sense is refused, with the reason" {
  play(() => {
    editor = signed_in("admin")
    recipe = sugar_for_mirin(editor)
    (mirin, sugar) = (recipe.replaces, recipe.parts[0])
    kombu = add_spoonful(editor, Ingredient { name: "Kombu", measure: :weight })
    for (second, reason) in [
      (mirin, "An ingredient can't stand in for itself."),
      (sugar, "That's in this substitution already."),
      (kombu, "Kombu is measured by weight."),
      (Part { ..sugar, ingredient: "nonsense" }, "That ingredient isn't on the list."),
    ] {
      adding = new_recipe(editor, Recipe { ..recipe, parts: [sugar, second] })
      expect editor.send(adding) fails e and e.message == reason
    }
  })
}

test "of two revisions that are sent at once, only one is saved" {
  play(() => {
    editor = signed_in("admin")
    recipe = sugar_for_mirin(editor)
    id = editor.send(new_recipe(editor, recipe))
    racing =
      List.filled_by(2, i => new_revision(editor, id, Recipe { ..recipe, note: "Version {i}" }))
    replies = tasks.map_index(2, i => editor.post_call(racing[i]))

    expect replies.count(reply => reply.contains("Someone has retired or revised")) == 1
    expect editor.send(Server.library.list()).size == 1
  })
}

test "a cook can't read or change the saved substitutions" {
  play(() => {
    (editor, cook) = (signed_in("admin"), joined("ann"))
    recipe = sugar_for_mirin(editor)
    id = editor.send(new_recipe(editor, recipe))
    expect cook.send(Server.library.list()) fails e and e.kind is :forbidden
    expect cook.send(new_recipe(editor, recipe)) fails e and e.kind is :forbidden
    expect cook.send(new_revision(editor, id, recipe)) fails e and e.kind is :forbidden
    expect cook.send(Server.library.retire(id)) fails e and e.kind is :forbidden
  })
}

test "an editor stocks an empty desk, once" with test_tabs {
  play(() => {
    editor = signed_in("admin")
    expect joined("ann").send(Server.library.load_starter()) fails e and e.kind is :forbidden
    tab = editor.open_tab("/library")
    tab.click("Load the starter set")
    tab.type("Search", "sake sugar")
    expect tab.texts(css("tbody .formula")) == ["1 tbsp Sake + 1 tsp Sugar"]
    expect not tab.is_visible("Load the starter set")
    expect editor.send(Server.library.load_starter()) fails e
      and e.message == "The desk has ingredients already."
  })
}

// This follows the navigation, so a screen that's added there is covered too.
test "each offer of the starter set says that its marks need checking" with test_tabs {
  play(() => {
    tab = signed_in("admin").open_tab("/")
    var offers = List<Text>()
    for label in tab.texts(css("header nav a")) {
      tab.click(css("header nav a", text: label))
      offers += tab.texts(css("main")).filter(screen => screen.contains("Load the starter set"))
    }

    expect not offers.is_empty()
    for offer in offers {
      expect offer.contains("No expert has checked")
      expect offer.contains("read what each ingredient is marked as containing")
    }
  })
}

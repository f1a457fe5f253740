// An ingredient is renamed after someone has chosen it, and before their choice is saved.
import test_tabs { BrowserTab, css }
import server/scenarios { TestClient, checkpoint, wait }
import ../share/asking { Asked }
import ../share/food { Ingredient }
import ../share/ticks { Ticks }
import ./ingredients
import ./kitchen
import ./library
import ./main { play }
import ./pages { type_part }
import ./people { invited }
import ./questions
import ./scenes {
  about_mirin, asking_for, cook_with, expect_one_winner, new_name, new_question, new_tick,
  present_name, rename, stocked_desk,
}

with scenarios, test_tabs

test "a question about kuzu isn't saved as one about arrowroot" {
  play(() => {
    (ken, ann) = (stocked_desk(), cook_with("Ann", []))
    tab = ann.open_tab("/ask")
    tab.type("Ingredient", "Kuz")
    tab.press("enter")
    tab.click("Thickening")
    tab.type("What are you making?", "Ankake")
    name = each("Arrowroot", "KUZU")
    rename(ken, "Kuzu", name)
    wait(20s)
    tab.click("Send to the editors")
    if name == "Arrowroot" {
      expect ann.send(Server.questions.mine()).is_empty()
      expect tab.texts(css(".field-error"))
        == ["Kuzu has been renamed to Arrowroot, so nothing was saved."]
      expect tab.value("What are you making?") == "Ankake"
      tab.type("Ingredient", "Arrow")
      tab.press("enter")
      tab.click("Send to the editors")
    }

    expect ann.send(Server.questions.mine()).map(it => "{it.name} in {it.asked.dish}")
      == ["{name} in Ankake"]
  })
}

test "a check for tahini doesn't ask about almond butter" {
  play(() => {
    (eri, (ken, _), bo) = (stocked_desk(), invited("Ken", :editor), cook_with("Bo", []))
    id = bo.send(new_question(asking_for(2, :tbsp, :nerigoma, :richness)))
    (tab, since) = (eri.open_tab("/desk/{id}"), checkpoint())
    tab.click("Check with Bo first?")
    tab.type("Do you have…?", "tahini")
    tab.press("enter")
    tab.type("A note to Bo", "Any brand.")
    rename(ken, "Tahini", "Almond butter")
    wait(20s)
    tab.click("Send the check")
    wait(1m)
    expect bo.send(Server.questions.one(id)).checks == []
    expect since.outgoing_calls("MAIL Bo@example.com").is_empty()
    expect tab.texts(css(".field-error")) == [tahini_is_renamed]
    expect tab.value("A note to Bo") == "Any brand."
  })
}

const tahini_is_renamed = "Tahini has been renamed to Almond butter, so nothing was saved."

test "a tick for tahini doesn't land on almond butter, whichever of them came first" {
  play(() => {
    (ken, ann) = (stocked_desk(), cook_with("Ann", []))
    (tab, box, is_late) = (ann.open_tab("/kitchen"), each("Avoid", "Have"), each(true, false))
    tab.set_network(if is_late { :late_request(5s) } else { :offline })
    if is_late { tab.click("{box} Tahini") }
    rename(ken, "Tahini", "Almond butter")
    if not is_late { tab.click("{box} Tahini") }
    tab.set_network(:ok)
    wait(20s)
    expect ann.send(Server.kitchen.mine()) == Ticks {}
    expect tab.has_text(css("body"), tahini_is_renamed)
      and not tab.is_checked("{box} Almond butter")
  })
}

test "a basic that's renamed isn't ticked, and the other basics are" {
  play(() => {
    (ken, bo) = (stocked_desk(), cook_with("Bo", []))
    tab = bo.open_tab("/kitchen")
    tab.set_network(:late_request(1s))
    tab.click("I have all the basics")
    rename(ken, "Salt", "MSG")
    tab.set_network(:ok)
    wait(20s)
    expect tab.has_text(css("body"), "Salt has been renamed to MSG")
    expect bo.send(Server.kitchen.mine()).has.sorted() == ["oil", "sugar", "water"]
  })
}

// Returns a tab with a substitution for white miso that's written, and not yet saved.
fn written_for_miso(editor: TestClient, parts: [Str]) -> BrowserTab {
  tab = editor.open_tab("/library")
  tab.click("Write a substitution")
  type_part(tab, "Instead of", "1", "tbsp", "White miso", "Seasoning")
  for i, name in parts {
    if i > 0 { tab.click("Add a part") }
    type_part(tab, "Part {i + 1}", "1", "tbsp", name, "Seasoning")
  }

  tab
}

fn expect_only_tahini_marked(tab: BrowserTab, row: Str) {
  expect tab.texts(css(".field-error")) == [tahini_is_renamed]
  expect tab.attribute("{row}: ingredient", "aria-invalid") == "true"
}

test "only the renamed part of a substitution is marked, though a row above it was removed" {
  play(() => {
    eri = stocked_desk()
    tab = written_for_miso(eri, ["Salt", "Tamari", "Tahini"])
    tab.click("Remove part 1")
    rename(eri, "Tahini", "Almond butter")
    wait(20s)
    tab.click("Save")
    expect_only_tahini_marked(tab, "Part 2")

    tab.type("Part 2: ingredient", "Almond")
    tab.press("enter")
    tab.click("Save")
    tab.type("Search", "almond")
    expect tab.texts(css("tbody .formula")).has("1 tbsp Tamari + 1 tbsp Almond butter")
  })
}

test "of two parts that are one ingredient, it's the one under the old name that's marked" {
  play(() => {
    eri = stocked_desk()
    tab = written_for_miso(eri, ["Tahini", "Tahini"])
    rename(eri, "Tahini", "Almond butter")
    wait(20s)
    (picked_again, left) = each(("Part 1", "Part 2"), ("Part 2", "Part 1"))
    tab.type("{picked_again}: ingredient", "Almond")
    tab.press("enter")
    tab.click("Save")
    expect_only_tahini_marked(tab, left)
  })
}

// Every control that chooses an ingredient and saves something about it.
table Chooser | field: Str?          | button: Str {
  question    | "Ingredient"         | "Send to the editors"
  check       | "Do you have…?"      | "Send the check"
  identity    | "Ingredient"         | "That's the one"
  recipe      | "Part 1: ingredient" | "Save"
  revision    | "Part 1: ingredient" | "Save"
  have        | none                 | "Have Salt"
  avoid       | none                 | "Avoid Salt"
  basics      | none                 | "I have all the basics"
}

// Chooses Salt, and leaves just the button to press.
fn Chooser.open(self, eri: TestClient, ann: TestClient, id: Str, is_picked: Bool) -> BrowserTab {
  tab = match self {
    :question => ann.open_tab("/ask")
    :check | :identity => eri.open_tab("/desk/{id}")
    :recipe | :revision => eri.open_tab("/library")
    :have | :avoid | :basics => return ann.open_tab("/kitchen")
  }

  if self is :question { tab.click("Seasoning") }
  if self is :check { tab.click("Check with Ann first?") }
  if self is :recipe {
    tab.click("Write a substitution")
    type_part(tab, "Instead of", "1", "tsp", "Kuzu", "Thickening")
    tab.type("Part 1: job", "Thickening")
  }

  if self is :revision {
    tab.type("Search", "kuzu")
    tab.click("Change Kuzu for thickening")
    tab.click("Revise")
  }

  tab.type(@field else "", if is_picked { "sal" } else { "Salt" })
  tab.press(if is_picked or self is :check { "enter" } else { "tab" })
  tab
}

fn is_salt_saved(eri: TestClient, ann: TestClient) -> Bool {
  lists = ann.send(Server.kitchen.mine())
  (lists.has + lists.avoids).has("salt")
    or ann.send(Server.questions.mine()).any(question => {
      question.asked.subject == :listed("salt")
        or question.checks.any(it => it.inquiry.ingredients.has("salt"))
    })
    or eri.send(Server.library.list()).any(saved => {
      saved.recipe.replaces.ingredient == "kuzu" and saved.recipe.parts[0].ingredient == "salt"
    })
}

// Each is a series of renames, and whether Salt still has its name after them.
const renames: List<(List<(Text, Text)>, Bool)> = [
  ([("Salt", "MSG")], false),
  ([("Salt", "Salt flakes")], false),
  ([("Salt", " Ｓａｌｔ")], true),
  ([("Salt", "MSG"), ("MSG", "salt")], true),
]

test "whatever is chosen, it's saved just if the ingredient still has the name that was read" {
  set_time_limit(2m)
  play(() => {
    (eri, ann) = (stocked_desk(), cook_with("Ann", []))
    id = ann.send(new_question(Asked { ..about_mirin(), subject: :unlisted("Shio") }))
    (chooser, (series, keeps_name)) = (each(Chooser.all), each(renames))

    // A form can wait until its page has heard of the rename, but a tick is sent at once.
    is_pressed_first = chooser.field is none or each(true, false)
    tab = chooser.open(eri, ann, id, is_picked: is_pressed_first or each(true, false))
    if is_pressed_first {
      tab.set_network(:late_request(1s))
      tab.click(chooser.button)
    }

    for (from, to) in series { rename(eri, from, to) }
    tab.set_network(:ok)
    wait(20s)
    if not is_pressed_first { tab.click(chooser.button) }
    expect is_salt_saved(eri, ann) == keeps_name
    expect tab.has_text(css("body"), "Salt has been renamed") == not keeps_name
  })
}

test "a pick that Escape has brought back is sent under its own name" {
  play(() => {
    (_, ann) = (stocked_desk(), cook_with("Ann", []))
    tab = ann.open_tab("/ask")
    tab.click("Thickening")
    tab.type("Ingredient", "Kuz")
    tab.press("enter")
    tab.type("Ingredient", each("Sake", "Sak"))
    for _ in 0..2 { tab.press("escape") }
    expect tab.value("Ingredient") == "Kuzu"
    tab.click("Send to the editors")
    expect ann.send(Server.questions.mine()).map(it => it.name) == ["Kuzu"]
  })
}

test "a name that was typed before it was listed still has to be chosen" {
  play(() => {
    (eri, ann) = (stocked_desk(), cook_with("Ann", []))
    tab = ann.open_tab("/ask")
    tab.type("Ingredient", "Tofu")
    tab.click("Texture")
    _ = eri.send(Server.ingredients.add(Ingredient { name: "Tofu" }))
    wait(20s)
    tab.click("Send to the editors")
    expect tab.texts(css(".field-error")) == ["Choose an ingredient from the list."]
  })
}

test "of a tick and a rename at the same moment, exactly one happens" {
  play(() => {
    (ken, ann) = (stocked_desk(), cook_with("Ann", []))
    _ = expect_one_winner([
      ann.new_call(new_tick(:avoids("tahini"), true)),
      ken.new_call(new_name(ken, "Tahini", "Almond butter")),
    ])
    expect ann.send(Server.kitchen.mine()).avoids.all(id => present_name(ann, id) == "Tahini")
  })
}

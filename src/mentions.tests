// The warning that an editor's words mention something that the cook avoids.
import calls { Seen }
import test_tabs { BrowserTab, becomes_true, css }
import server/scenarios { TestClient, kill, start, wait }
import ../share/food { Ingredient }
import ../share/recipes { Recipe }
import ../share/ticks { Tick }
import ./answers
import ./bench
import ./drafts
import ./ingredients
import ./kitchen
import ./main { play }
import ./pages { screens_with }
import ./scenes {
  asking_for, cook_with, draft_of, drafted, drafted_for_ann, new_question, new_recipe, new_tick,
  rename, sent_totals, sent_words, stocked_desk, substitution_id, tick_salt,
}
import ./starter/foods { Food }
import ./starter/substitutions { part }

with scenarios, test_tabs

fn alerts(tab: BrowserTab) -> List<Text> { tab.texts(css(".alert")) }

// `who` is "you avoid", or such as "Cy avoids".
fn warning(who: Str, names: Str) -> List<Text> {
  ["The words of this answer mention something that {who}: {names}."]
}

// Returns Eri, Cy, and the id of Cy's question about dashi, which has a draft. Cy avoids fish.
fn drafted_for_cy() -> (TestClient, TestClient, Text) {
  (eri, cy) = (stocked_desk(), cook_with("Cy", [:shiitake, :water]))
  cy.send(new_tick(:avoids_kind(:fish), true))
  id = cy.send(new_question(asking_for(500, :ml, :dashi, :stock)))
  eri.send(Server.drafts.make(id, substitution_id(eri, :dashi, :shiitake), []))
  (eri, cy, id)
}

test "a message about fish sauce comes with a warning, for as long as the cook avoids fish" {
  play(() => {
    (eri, cy, id) = drafted_for_cy()
    desk = eri.open_tab("/desk/{id}")
    expect desk.texts(css(".totals dt")) == ["Dried shiitake", "Water"]
    expect desk.texts(css(".totals dd")) == ["3 pieces", "550 ml"] and alerts(desk) == []
    desk.type("A word to Cy", "Add some FISH  sauce.")
    expect alerts(desk) == warning("Cy avoids", "Fish sauce")
    desk.click("Approve and send")

    tab = cy.open_tab("/questions/{id}")
    expect alerts(tab) == warning("you avoid", "Fish sauce")
    cy.send(new_tick(:avoids_kind(:fish), false))
    expect becomes_true(15s, () => alerts(tab) == [])
  })
}

test "an editor's warning comes back with their words after a reload, and follows the lists" {
  play(() => {
    (eri, cy, id) = drafted_for_cy()
    desk = eri.open_tab("/desk/{id}")
    field = each("A word to Cy", "Tell Cy why")
    if field == "Tell Cy why" { desk.click("Nothing will work?") }
    desk.type(field, "Honey or fish sauce.")
    desk.reload()
    if field == "Tell Cy why" { desk.click("Nothing will work?") }
    expect desk.value(field) == "Honey or fish sauce."
    expect alerts(desk) == warning("Cy avoids", "Fish sauce")
    cy.send(new_tick(:avoids("honey"), true))
    expect becomes_true(15s, () => alerts(desk) == warning("Cy avoids", "Fish sauce, Honey"))
  })
}

test "a name is found inside a longer word, in any script, but its accents count" {
  play(() => {
    (eri, cy, id) = drafted_for_cy()
    for name in ["ダシ", "Pâté", "Γαύρος"] {
      _ = eri.send(Server.ingredients.add(Ingredient { name, contains: [:fish] }))
    }

    desk = eri.open_tab("/desk/{id}")
    for (words, name) in [
      ("白ﾀﾞｼを少々", "ダシ"),
      ("PA\u{302}TE\u{301}S", "Pâté"),
      ("ΓΑΎΡΟΣΑ", "Γαύρος"),
    ] {
      desk.type("A word to Cy", words)
      expect alerts(desk) == warning("Cy avoids", name)
    }

    desk.type("A word to Cy", "タシ or pate")
    expect alerts(desk) == []
  })
}

test "another name for a food isn't noticed" {
  play(() => {
    (eri, cy, id) = drafted_for_cy()
    desk = eri.open_tab("/desk/{id}")
    desk.type("A word to Cy", "Add some nam pla.")
    expect alerts(desk) == []
    desk.click("Approve and send")
    tab = cy.open_tab("/questions/{id}")
    expect tab.is_visible("Add some nam pla.") and alerts(tab) == []
  })
}

test "the note of a swap comes with a warning, though no message is typed" {
  play(() => {
    (eri, di) = (stocked_desk(), cook_with("Di", [:grape_juice, :lemon, :water]))
    di.send(new_tick(:avoids("sugar"), true))
    id = di.send(new_question(asking_for(1, :tbsp, :sake, :aroma)))
    eri.send(Server.drafts.make(id, substitution_id(eri, :sake, :wine), []))
    desk = eri.open_tab("/desk/{id}")
    expect desk.has_text(css(".method"), "taste before adding sugar.")
    expect alerts(desk) == warning("Di avoids", "Sugar")
    desk.click("Approve and send")
    tab = di.open_tab("/questions/{id}")
    expect alerts(tab) == warning("you avoid", "Sugar")
    expect tab.texts(css(".method li:has(.badge) strong"))
      == ["Replace the White wine with White grape juice and Lemon juice."]
  })
}

test "an answer in words alone comes with a warning, which names each ingredient once" {
  play(() => {
    (eri, ed) = (stocked_desk(), cook_with("Ed", []))
    ed.send(new_tick(:avoids_kind(:peanuts), true))
    id = ed.send(new_question(asking_for(2, :tbsp, :nerigoma, :richness)))
    desk = eri.open_tab("/desk/{id}")
    desk.click("Nothing will work?")
    desk.type("Tell Ed why", "Buy peanut butter. Any peanut butter will do.")
    expect alerts(desk) == warning("Ed avoids", "Peanut butter")
    desk.click("Send without a substitution")
    expect alerts(ed.open_tab("/questions/{id}")) == warning("you avoid", "Peanut butter")
  })
}

test "an editor who sends with one press is warned beside that button, and can still send" {
  play(() => {
    (eri, di) = (stocked_desk(), cook_with("Di", [:grape_juice, :lemon, :water]))
    id = drafted(eri, di, asking_for(1, :tbsp, :sake, :aroma))
    di.send(new_tick(:avoids("sugar"), true))
    desk = eri.open_tab("/desk/{id}")
    expect alerts(desk) == warning("Di avoids", "Sugar")
    expect desk.count(css(".outdated + .alert")) == 1
    desk.click("Make it again and send")
    expect alerts(di.open_tab("/questions/{id}")) == warning("you avoid", "Sugar")
  })
}

test "a tick that overtakes one press stops it just when there's a new warning to see" {
  play(() => {
    (eri, di) = (stocked_desk(), cook_with("Di", [:grape_juice, :lemon, :water]))
    id = drafted(eri, di, asking_for(1, :tbsp, :sake, :aroma))
    tick_salt(di)
    desk = eri.open_tab("/desk/{id}")
    desk.type("A word to Di", "Add some FISH  sauce.")
    desk.set_network(:late_request(2s))
    desk.click("Make it again and send")

    // Sugar is in the note of a swap.
    (tick, mentioned) = each<(Tick, Text?)>(
      (:avoids_kind(:fish), "Fish sauce"),
      (:avoids("sugar"), "Sugar"),
      (:avoids("honey"), none),
    )
    di.send(new_tick(tick, true))
    desk.set_network(:ok)
    wait(15s)
    if mentioned is some(name) {
      expect sent_totals(di, id) is none and alerts(desk) == warning("Di avoids", name)
      expect desk.has_text(css("body"), "mention {name}, which the cook now avoids.")
      desk.click("Make it again and send")
    }

    expect sent_words(di, id) == "Add some FISH  sauce."
  })
}

test "a press is stopped for the warning that its page hadn't heard of, and not for an older one" {
  play(() => {
    (eri, di) = (stocked_desk(), cook_with("Di", [:cornstarch]))
    id = drafted(eri, di, asking_for(2, :tbsp, :katakuriko, :thickening))
    di.send(new_tick(:avoids("ketchup"), true))
    desk = eri.open_tab("/desk/{id}")
    desk.type("A word to Di", "No ketchup or honey.")
    desk.set_network(:late_request(2s))
    desk.click("Make it again and send")
    di.send(new_tick(:avoids("honey"), true))
    desk.set_network(:ok)
    wait(15s)
    expect desk.is_visible(
      "These words mention Honey, which the cook now avoids. Nothing was sent."
    )
    expect sent_words(di, id) is none
  })
}

test "words that hold a name which another ingredient has taken mention both" {
  play(() => {
    (eri, _, id) = drafted_for_ann()
    rename(eri, "Fish sauce", "Nam pla")
    _ = eri.send(Server.ingredients.add(Ingredient { name: "Fish sauce", contains: [:fish] }))
    desk = eri.open_tab("/desk/{id}")
    desk.type("A word to Ann", "Add fish sauce.")
    expect alerts(desk) == warning("Ann avoids", "Fish sauce, Nam pla")
    desk.type("A word to Ann", "Add nam pla.")
    expect alerts(desk) == warning("Ann avoids", "Nam pla")
  })
}

test "a rename doesn't take the warning off an answer, or off words that use an earlier name" {
  play(() => {
    (eri, cy) = (stocked_desk(), cook_with("Cy", [:horseradish]))
    cy.send(new_tick(:avoids_kind(:fish), true))
    id = drafted(eri, cy, asking_for(1, :tsp, :wasabi, :heat))
    eri.send(Server.answers.approve(Seen.of(draft_of(eri, id)), "Add fish sauce."))
    for (from, to) in [
      ("Fish sauce", "Fish sauce (nam pla)"),
      ("Fish sauce (nam pla)", "Nam pla"),
    ] {
      rename(eri, from, to)
      expect alerts(cy.open_tab("/questions/{id}")) == warning("you avoid", to)
    }

    kill()
    start([])
    expect alerts(cy.open_tab("/questions/{id}")) == warning("you avoid", "Nam pla")

    desk = eri.open_tab("/desk/{drafted(eri, cy, asking_for(1, :tsp, :wasabi, :heat))}")
    desk.click("Check with Cy first?")
    for (field, within) in [("A word to Cy", "answer"), ("A note to Cy", "check")] {
      desk.type(field, "fish sauce")
      expect alerts(desk)
        == ["The words of this {within} mention something that Cy avoids: Nam pla."]
      desk.type(field, "anchovies")
      expect alerts(desk) == []
    }
  })
}

table Alias | text: Str {
  first     | "Fish sauce"
  shouted   | "FISH SAUCE"
  thai      | "Nam pla"
  japanese  | "魚醤"
}

type Aliases = List<Alias> where it.size <= 4

test "words mention an ingredient just if they hold a name that it has had" (
  renames: Aliases,
  written: Alias,
  is_in_note: Bool,
) {
  set_time_limit(2m)
  play(() => {
    (eri, ann, words) = (stocked_desk(), cook_with("Ann", [:salt]), "Try {written.text}.")
    parts = [Food.miso, :salt].map(food => part(1, :tbsp, food, :texture))
    note = if is_in_note { words } else { "" }
    _ = eri.send(new_recipe(eri, Recipe { replaces: parts[0], parts: [parts[1]], note }))
    id = drafted(eri, ann, asking_for(1, :tbsp, :miso, :texture))
    var name = Alias.first
    for next in renames {
      rename(eri, name.text, next.text)
      name = next
    }

    // The first press is from a page that hasn't heard of the tick.
    is_mentioned = written is :first | :shouted or renames.has(written)
    unwarned = eri.send(Server.bench.open(id)).lists
    ann.send(new_tick(:avoids_kind(:fish), true))
    (seen, message) = (Seen.of(draft_of(eri, id)), if is_in_note { "" } else { words })
    first_press = eri.post_call(Server.answers.remake_and_send(seen, unwarned, message))
    expect first_press.contains("These words mention {name.text},") == is_mentioned
    if is_mentioned {
      _ = eri.send(Server.answers.remake_and_send(seen, ann.send(Server.kitchen.mine()), message))
    }

    tab = ann.open_tab("/questions/{id}")
    expect alerts(tab) == if is_mentioned { warning("you avoid", name.text) } else { [] }
    expect tab.is_visible("Mentions something to avoid") == (is_mentioned and is_in_note)
  })
}

table Remark | words: Str                            | has_fish_sauce: Bool | has_honey: Bool {
  plain      | "Stir it."                            | false                | false
  shouted    | "FISH\nSAUCE helps."                  | true                 | false
  pasted     | "Try ｆｉｓｈ\u{a0}sau\u{ad}ce."      | true                 | false
  inside     | "It goes with honeydew."              | false                | true
  both       | "Honey, fish sauce, honey or tahini." | true                 | true
  broken_off | "sauce-like, and good with any fish"  | false                | false
}

// `notes` are those of the editor's substitution, and of the swap at each level below it.
data Wording { message: Remark, notes: [Remark; 3], avoids_fish: Bool, avoids_honey: Bool }

// Returns the id of the first of three substitutions, which lead from miso to salt.
fn save_chain(editor: TestClient, notes: [Remark; 3]) -> Text {
  chain = [Food.miso, :tamari, :ketchup, :salt].map(food => part(1, :tbsp, food, :texture))
  ids = List.filled_by(3, level => editor.send(new_recipe(editor, Recipe {
    replaces: chain[level],
    parts: [chain[level + 1]],
    note: notes[level].words,
  })))

  ids[0]
}

fn Wording.expect_warning(self, screen: Str, who: Str, remarks: [Remark]) {
  var names = List<Str>()
  if @avoids_fish and remarks.any(it => it.has_fish_sauce) { names.push("Fish sauce") }
  if @avoids_honey and remarks.any(it => it.has_honey) { names.push("Honey") }
  expect screen.split_text("mention something").list().size == if names.is_empty() { 1 } else { 2 }
  expect names.is_empty() or screen.contains(warning(who, names.join(", "))[0])
}

test "every screen that has an editor's words warns of just what they mention" (drawn: Wording) {
  set_time_limit(2m)
  play(() => {
    (eri, ann) = (stocked_desk(), cook_with("Ann", [:salt]))
    ann.send(new_tick(:avoids_kind(:fish), drawn.avoids_fish))
    ann.send(new_tick(:avoids("honey"), drawn.avoids_honey))
    id = ann.send(new_question(asking_for(1, :tbsp, :miso, :texture)))
    (desk, message) = (eri.open_tab("/desk/{id}"), "{drawn.message.words} Good luck!")
    var remarks: List<Remark> = [drawn.message]
    button = each("Approve and send", "Send without a substitution")
    if button == "Approve and send" {
      eri.send(Server.drafts.make(id, save_chain(eri, drawn.notes), []))
      remarks.extend(drawn.notes)
      desk.reload()
      desk.type("A word to Ann", message)
    } else {
      desk.click("Nothing will work?")
      desk.type("Tell Ann why", message)
    }

    drawn.expect_warning(desk.screen(), "Ann avoids", remarks)
    desk.click(button)
    drawn.expect_warning(desk.screen(), "Ann avoids", remarks)
    for screen in screens_with(ann, id, "Good luck!") {
      drawn.expect_warning(screen, "you avoid", remarks)
    }
  })
}

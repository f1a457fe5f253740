// An editor answers questions through the page.
import test_tabs { BrowserTab, becomes_true, css }
import server/scenarios
import ../share/amounts { Amount }
import ./account { joined, signed_in }
import ./library
import ./main { play }
import ./pages { type_part }
import ./people { invited }
import ./scenes {
  about_mirin, approval, asking_for, cook_with, drafted_for_ann, identified_for_ann, new_choice,
  new_question, new_tick, sent_words, stocked_desk, substitution_id,
}
import ./drafts

with scenarios, test_tabs

test "the example in README.md goes as it says" {
  play(() => {
    (desk, tab) = (signed_in("admin").open_tab("/"), joined("Ann").open_tab("/"))
    desk.click("Load the starter set")
    tab.click("My kitchen")
    for name in ["White wine", "Water", "Sugar"] { tab.click("Have {name}") }
    tab.click("Ask")
    tab.type("Ingredient", "Mirin")
    tab.type("Amount", "3")
    tab.click("Sweetness")
    tab.click("Send to the editors")

    expect becomes_true(15s, () => desk.is_visible("Mirin"))
    desk.click("Mirin")
    desk.click(css("button", text: "Make a draft"))
    desk.type("A word to Ann", "Simmer it well.")
    desk.click("Approve and send")
    expect becomes_true(15s, () => tab.is_visible("Simmer it well."))
    expect tab.is_visible("For 3 tbsp Mirin, measure out")
    expect tab.texts(css(".totals dt, .totals dd"))
      == ["White wine", "2 tbsp", "Water", "1 tbsp", "Sugar", "1 tbsp"]
  })
}

test "an editor sees which saved substitutions work for this cook, and why the others don't" {
  play(() => {
    (eri, ann) = (stocked_desk(), cook_with("Ann", [:porcini, :water, :dashi_powder]))
    ann.send(new_tick(:avoids_kind(:fish), true))
    id = ann.send(new_question(asking_for(1000, :ml, :dashi, :stock)))
    tab = eri.open_tab("/desk/{id}")
    expect tab.texts(css(".has li")) == ["Dried porcini", "Water"]
    expect tab.texts(css(".verdict span")) == [
      "Ann can use 16 g Dried porcini + 1100 ml Water.",
      "Ann avoids Dashi powder.",
      "Ann has no Chicken stock, and nothing saved can replace it.",
      "Ann avoids Katsuobushi.",
    ]
    expect tab.texts(css(".suggestion strong"))[0] == "3 pieces Dried shiitake + 550 ml Water"
    expect tab.texts(css(".suggestion small"))[0] == "For 500 ml, from Eri"
    expect tab.count(css("button", text: "Make a draft")) == 1
    expect ann.send(Server.bench.open(id)) fails e and e.kind is :forbidden
  })
}

test "the suggestions go by the ingredient's job" {
  play(() => {
    (eri, ann) = (stocked_desk(), cook_with("Ann", [:cornstarch]))
    id = ann.send(new_question(asking_for(2, :tbsp, :katakuriko, :thickening)))
    expect eri.open_tab("/desk/{id}").texts(css(".verdict span"))
      == ["Ann can use 3 tbsp Cornstarch."]
  })
}

test "water alone would do, though the substitution lacks both dashi and mirin" {
  play(() => {
    (eri, ann) = (stocked_desk(), cook_with("Ann", [:shiitake, :soy_sauce, :honey]))
    id = ann.send(new_question(asking_for(6, :tbsp, :mentsuyu, :seasoning)))
    tab = eri.open_tab("/desk/{id}")
    expect tab.texts(css(".verdict span")) == [
      "Ann has no Dashi, and nothing saved can replace it.",
      "Ann has no Mirin, and nothing saved can replace it.",
    ]
    expect tab.texts(css(".would-do li")) == ["Water"] and tab.count(css(".other-jobs")) == 0
  })
}

test "what would do is under its own substitution, alphabetically, and is never avoided" {
  play(() => {
    (eri, bo) = (stocked_desk(), cook_with("Bo", [:water]))
    bo.send(new_tick(:avoids_kind(:fish), true))
    id = bo.send(new_question(asking_for(500, :ml, :dashi, :stock)))
    shown = eri.send(Server.bench.open(id)).suggestions
    expect shown.map(it => "{it.saved.recipe.parts[0].ingredient}: {it.would_do.join(", ")}") == [
      "dashi_powder: ",
      "shiitake: Dried porcini, Dried shiitake",
      "chicken_stock: Chicken stock",
      "kombu: ",
    ]
    tab = eri.open_tab("/desk/{id}")
    expect tab.count(css(".would-do")) == 2
    expect tab.texts(css(".would-do li")) == ["Dried porcini", "Dried shiitake", "Chicken stock"]
  })
}

test "an editor sees the other jobs that have substitutions in use, and which could be drafted" {
  play(() => {
    (eri, cy) = (stocked_desk(), cook_with("Cy", [:sherry]))
    id = cy.send(new_question(asking_for(1, :tbsp, :sake, :seasoning)))
    tab = eri.open_tab("/desk/{id}")
    expect tab.texts(css(".other-jobs p")) == ["A draft could be made for aroma."]
    eri.send(Server.library.retire(substitution_id(eri, :sake, :sherry)))
    tab.reload()
    expect tab.texts(css(".other-jobs p")) == ["No draft could be made for aroma."]
    eri.send(Server.library.retire(substitution_id(eri, :sake, :wine)))
    tab.reload()
    expect tab.count(css(".other-jobs")) == 0
  })
}

test "an editor makes a draft, tries another swap, and sends it" {
  play(() => {
    (eri, ann) = (stocked_desk(), cook_with("Ann", [:sherry, :wine, :water, :sugar]))
    id = ann.send(new_question(about_mirin()))
    tab = eri.open_tab("/desk")
    tab.click("Mirin")
    tab.click("Make a draft of 3 tbsp Dry sherry + 1 tbsp Sugar")
    tab.click("Try another swap for Sake")
    expect tab.texts(css(".totals dt")) == ["White wine", "Water", "Sugar"]
    tab.type("A word to Ann", "Simmer it well.")
    tab.set_network(each(:ok, :lost_reply(1)))
    tab.click("Approve and send")
    expect becomes_true(45s, () => tab.is_visible("Use this instead"))
    expect ann.open_tab("/questions/{id}").is_visible("Simmer it well.")

    tab.visit("/library")
    tab.type("Search", "sake aroma")
    expect tab.texts(css("tbody td:nth-child(5)")) == ["0", "1"]
  })
}

// The page sends the draft back to be compared, so a fraction that it altered would stop it.
test "a draft with awkward amounts is sent from the page, and the cook reads the same list" {
  play(() => {
    (eri, ann) = (stocked_desk(), cook_with("Ann", [:grape_juice, :lemon, :water, :sugar]))
    (asked, amounts) = each(
      (asking_for(0.01, :ml, :mirin, :sweetness), "a tiny bit, a tiny bit, a tiny bit, a tiny bit"),
      (asking_for(100, :ml, :mirin, :sweetness), "56 ml, 2¼ tsp, 33 ml, 33 ml"),
    )
    id = ann.send(new_question(asked))
    eri.send(Server.drafts.make(id, substitution_id(eri, :mirin, :sake), []))
    tab = eri.open_tab("/desk/{id}")
    expect tab.texts(css(".totals dd")).join(", ") == amounts
    tab.click("Approve and send")
    expect ann.open_tab("/questions/{id}").texts(css(".totals dd")).join(", ") == amounts
  })
}

test "an editor writes a substitution, and then another for the part that the cook lacks" {
  play(() => {
    (eri, ann) = (stocked_desk(), cook_with("Ann", [:salt]))
    id = ann.send(new_question(asking_for(2, :tbsp, :miso, :seasoning)))
    tab = eri.open_tab("/desk/{id}")
    expect tab.is_visible("Nobody has replaced White miso for seasoning yet.")
    tab.click("Write a new one")
    type_part(tab, "Part 1", "1", "tbsp", "Tamari", "Seasoning")
    tab.click("Save")
    tab.click("Write one for Tamari")
    type_part(tab, "Part 1", "0.5", "tsp", "Salt", "Seasoning")
    tab.click("Save")
    tab.click("Make a draft of ½ tsp Salt")
    expect tab.is_visible("For 2 tbsp White miso, measure out")
    expect tab.texts(css(".step strong")) == ["1 tbsp Tamari", "½ tsp Salt"]
  })
}

test "a tick that overtakes an approval stops it, and the editor's words are kept" {
  play(() => {
    (eri, ann, id) = drafted_for_ann()
    tab = eri.open_tab("/desk/{id}")
    tab.type("A word to Ann", "Simmer it well.")
    tab.set_network(:late_request(2s))
    tab.click("Approve and send")
    ann.send(new_tick(:has("sake"), true))
    tab.set_network(:ok)
    expect becomes_true(15s, () => tab.has_text(css("body"), "It wasn't sent."))
    expect tab.is_disabled("Approve and send") and ann.send(Server.questions.one(id)).answer is none

    tab.click("Make it again")
    expect tab.texts(css(".totals dt")) == ["Sake", "Sugar"]
    tab.click("Approve and send")
    expect sent_words(ann, id) == "Simmer it well."
  })
}

// Returns Eri's screen for a draft in which she turned down sherry for sake, and which Ann has
// since outdated. `left` is the drinks that Ann has now.
fn outdated_after_turning_down_sherry(left: [Str]) -> BrowserTab {
  (eri, ann) = (stocked_desk(), cook_with("Ann", [:sherry, :wine, :water, :sugar]))
  id = ann.send(new_question(about_mirin()))
  sherry = substitution_id(eri, :sake, :sherry)
  eri.send(Server.drafts.make(id, substitution_id(eri, :mirin, :sake), [sherry]))
  for drink in ["sherry", "wine"] { ann.send(new_tick(:has(drink), false)) }
  for drink in left { ann.send(new_tick(:has(drink), true)) }
  eri.open_tab("/desk/{id}")
}

test "a draft isn't offered again if only a swap that was turned down is left" {
  play(() => {
    tab = outdated_after_turning_down_sherry(["sherry"])
    expect not tab.is_visible("Make it again")
    expect tab.is_visible("Make a draft of 3 tbsp Dry sherry + 1 tbsp Sugar")
  })
}

test "a draft is offered again just when that will work" {
  play(() => {
    var left = List<Str>()
    for drink in ["sake", "sherry", "wine"] {
      if each(false, true) { left.push(drink) }
    }

    tab = outdated_after_turning_down_sherry(left)
    expect tab.is_visible("Make it again") == (left.has("sake") or left.has("wine"))
    expect tab.is_visible("Make it again and send") == tab.is_visible("Make it again")
    if tab.is_visible("Make it again") {
      tab.click("Make it again")
      expect tab.is_enabled("Approve and send")
    }
  })
}

test "an editor is stopped once if a colleague has replaced the draft on their screen" {
  play(() => {
    (eri, (ken, _)) = (stocked_desk(), invited("Ken", :editor))
    ann = cook_with("Ann", [:sake, :sugar, :honey, :water])
    id = ann.send(new_question(about_mirin()))
    tab = eri.open_tab("/desk/{id}")
    tab.click("Make a draft of 3 tbsp Sake + 1 tbsp Sugar")
    ken.send(Server.drafts.make(id, substitution_id(ken, :mirin, :honey), []))
    expect becomes_true(15s, () => tab.is_visible("Made by Ken"))
    tab.click("Approve and send")
    expect tab.has_text(css("body"), "has changed since")
      and ann.send(Server.questions.one(id)).answer is none
    tab.click("Approve and send")
    expect tab.is_visible("Use this instead")
  })
}

test "an editor explains that nothing will work" {
  play(() => {
    (eri, ann, id) = drafted_for_ann()
    tab = eri.open_tab("/desk/{id}")
    if each(true, false) {  // Their own change to the draft doesn't stop them.
      ann.send(new_tick(:has("salt"), true))
      tab.reload()
      tab.click("Make it again")
    }

    tab.click("Nothing will work?")
    tab.type("Tell Ann why", "This dish needs the real thing.")
    tab.click("Send without a substitution")
    anns = ann.open_tab("/questions/{id}")
    expect anns.is_visible("This dish needs the real thing.") and anns.count(css(".totals")) == 0
  })
}

test "an editor who has given up is stopped once if a colleague has since made a draft" {
  play(() => {
    (eri, (ken, _)) = (stocked_desk(), invited("Ken", :editor))
    ann = cook_with("Ann", [:sake, :sugar])
    id = ann.send(new_question(about_mirin()))
    tab = eri.open_tab("/desk/{id}")
    tab.click("Nothing will work?")
    tab.type("Tell Ann why", "I can't think of anything.")
    ken.send(Server.drafts.make(id, substitution_id(ken, :mirin, :sake), []))
    if each(true, false) {
      expect becomes_true(15s, () => tab.is_visible("Made by Ken"))
    }

    tab.click("Send without a substitution")
    expect ann.send(Server.questions.one(id)).answer is none and tab.is_visible("Made by Ken")
    tab.click("Send without a substitution")
    expect tab.is_visible("No substitute this time")
  })
}

test "an editor is told when the question in front of them is withdrawn" {
  play(() => {
    (eri, ann, id) = drafted_for_ann()
    tab = eri.open_tab("/desk/{id}")
    ann.send(Server.questions.withdraw(id))
    expect becomes_true(15s, () => tab.has_text(css("body"), "That question has been withdrawn."))
  })
}

test "an editor says which ingredient a cook meant, and can then answer" {
  play(() => {
    (eri, ann) = (stocked_desk(), cook_with("Ann", [:cornstarch]))
    in_grams = asking_for(20, :g, :katakuriko, :thickening)
    id = ann.send(new_question(Asked { ..in_grams, subject: :unlisted("Potato flour") }))
    expect ann.send(new_choice(id, "kuzu")) fails e and e.kind is :forbidden
    expect eri.send(new_choice(id, "nonsense")) fails e and e.kind is :not_found
    tab = eri.open_tab("/desk/{id}")
    tab.type("Ingredient", "potato")
    tab.press("enter")
    tab.click("That's the one")

    // Grams can't be turned into spoons, so the draft is for the substitution's own amount.
    expect tab.is_visible("Ann can use 1½ tbsp Cornstarch for 1 tbsp Katakuriko.")
    tab.click("Make a draft of 1½ tbsp Cornstarch for 1 tbsp Katakuriko")
    expect tab.is_visible("For 1 tbsp Katakuriko, measure out")
  })
}

test "a new substitution starts from the cook's amount, in the cook's unit" {
  play(() => {
    (eri, _, id) = identified_for_ann(Amount { number: 200, unit: :g })
    tab = eri.open_tab("/desk/{id}")
    tab.click("Write a new one")
    expect (tab.value("Instead of: amount"), tab.value("Instead of: unit")) == ("200", "g")
  })
}

test "what a cook called an ingredient is still shown once an editor has said which it is" {
  play(() => {
    (eri, ann, id) = identified_for_ann(Amount { number: 2, unit: :tbsp })
    expect eri.open_tab("/desk/{id}")
      .is_visible("Asked about “Potato flour”, which an editor took to be Katakuriko.")
    eri.send(approval(eri, id))
    expect ann.open_tab("/questions/{id}").has_text(css("aside"), "“Potato flour”")
  })
}

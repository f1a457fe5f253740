// What a cook sees of an answer.
import test_tabs { becomes_true, css }
import server/scenarios
import ../share/amounts { Amount }
import ../share/ticks { Tick }
import ./drafts
import ./main { play }
import ./pages { screens_with }
import ./scenes {
  approval, asking_for, cook_with, drafted_for_ann, identified_for_ann, new_question, new_tick,
  stocked_desk, substitution_id,
}

with scenarios, test_tabs

test "an answer appears on the cook's screen when it's approved, and can be scaled" {
  play(() => {
    (eri, ann, id) = drafted_for_ann()
    tab = ann.open_tab("/questions/{id}")
    expect tab.is_visible("Your question is with the editors")
    eri.send(approval(eri, id))
    expect becomes_true(15s, () => tab.is_visible("Enjoy!"))
    expect tab.texts(css(".totals dt")) == ["White wine", "Water", "Sugar"]
    expect tab.texts(css(".totals dd")) == ["2 tbsp", "1 tbsp", "1 tbsp"]
    expect tab.texts(css(".level-1 strong")) == ["2 tbsp White wine", "1 tbsp Water"]
    expect not tab.is_visible("Withdraw this question") and tab.count(css(".alert")) == 0
    expect tab.texts(css(".method strong"))
      == ["Replace the Sake with White wine and Water.", "Replace the Mirin with Sake and Sugar."]

    tab.click("½×")
    expect tab.is_visible("For 1½ tbsp Mirin, measure out")
    expect tab.texts(css(".totals dd")) == ["1 tbsp", "1½ tsp", "1½ tsp"]
    expect tab.texts(css(".step strong"))
      == ["1½ tbsp Sake", "1 tbsp White wine", "1½ tsp Water", "1½ tsp Sugar"]
    tab.click("2×")
    expect tab.texts(css(".totals dd")) == ["4 tbsp", "2 tbsp", "2 tbsp"]
    tab.click("3×")
    expect tab.texts(css(".totals dd")) == ["6 tbsp", "3 tbsp", "3 tbsp"]

    tab.click("My questions")
    expect tab.is_visible("2 tbsp White wine + 1 tbsp Water + 1 tbsp Sugar")
    expect tab.is_visible("Answered by Eri")
  })
}

test "each step of a method names its own substitution's parts, and none from another level" {
  play(() => {
    (eri, ann) = (stocked_desk(), cook_with("Ann", [:porcini, :water, :tamari, :sherry, :honey]))
    id = ann.send(new_question(asking_for(6, :tbsp, :mentsuyu, :seasoning)))
    without_honey_water = [substitution_id(eri, :mirin, :honey)]
    eri.send(Server.drafts.make(id, substitution_id(eri, :mentsuyu, :dashi), without_honey_water))
    eri.send(approval(eri, id))
    expect ann.open_tab("/questions/{id}").texts(css(".method strong")) == [
      "Replace the Dried shiitake with Dried porcini.",
      "Replace the Sake with Dry sherry.",
      "Replace the Sugar with Honey.",
      "Replace the Dashi with Dried shiitake and Water.",
      "Replace the Soy sauce with Tamari.",
      "Replace the Mirin with Sake and Sugar.",
      "Replace the Mentsuyu with Dashi, Soy sauce and Mirin.",
    ]
  })
}

test "a cook is warned if an old answer no longer fits their lists" {
  play(() => {
    (eri, ann, id) = drafted_for_ann()
    eri.send(approval(eri, id))
    ann.send(new_tick(:avoids_kind(:alcohol), true))
    ann.send(new_tick(:has("sugar"), false))
    tab = ann.open_tab("/questions/{id}")
    expect tab.texts(css(".alert")) == [
      "This answer uses something that you now avoid: White wine.",
      "This answer uses something that you no longer have: Sugar.",
      "The words of this answer mention something that you avoid: Sake.",
    ]
    tab.click("Ask again with my current lists")
    expect tab.is_visible("Your question is with the editors")
      and tab.is_visible("3 tbsp for sweetness")
  })
}

test "the list of questions warns of an avoided ingredient too" {
  play(() => {
    (eri, ann, id) = drafted_for_ann()
    eri.send(approval(eri, id))
    ann.send(new_tick(:avoids_kind(:alcohol), true))
    expect ann.open_tab("/questions").texts(css(".question .alert"))
      == ["This answer uses something that you now avoid: White wine."]
  })
}

// How Ann's lists have changed since she was told to use wine, water and sugar.
data Changes { avoids_alcohol: Bool, avoids_sugar: Bool, lacks_sugar: Bool, lacks_wine: Bool }

fn expect_warning(screen: Str, opening: Str, of_sugar: Bool, of_wine: Bool) {
  match (of_sugar, of_wine) {
    (true, true) => expect screen.contains("{opening}: Sugar, White wine.")
    (true, false) => expect screen.contains("{opening}: Sugar.")
    (false, true) => expect screen.contains("{opening}: White wine.")
    (false, false) => expect not screen.contains(opening)
  }
}

test "every screen that has an answer says just what no longer fits" (changes: Changes) {
  play(() => {
    (eri, ann, id) = drafted_for_ann()
    eri.send(approval(eri, id))
    for (tick, is_ticked) in [
      (Tick.avoids_kind(:alcohol), changes.avoids_alcohol),
      (Tick.avoids("sugar"), changes.avoids_sugar),
      (Tick.has("sugar"), not changes.lacks_sugar),
      (Tick.has("wine"), not changes.lacks_wine),
    ] {
      ann.send(new_tick(tick, is_ticked))
    }

    for screen in screens_with(ann, id, "2 tbsp") {
      expect_warning(screen, "you now avoid", changes.avoids_sugar, changes.avoids_alcohol)
      expect_warning(screen, "you no longer have", changes.lacks_sugar, changes.lacks_wine)
    }
  })
}

test "the list of questions says so if an answer isn't for the amount that was asked" {
  play(() => {
    (eri, ann, id) = identified_for_ann(Amount { number: 200, unit: :g })
    eri.send(approval(eri, id))
    expect ann.open_tab("/questions").texts(css(".question p"))
      == ["1½ tbsp Cornstarch for 1 tbsp Katakuriko"]
  })
}

test "every screen has the amount as it was asked, and the one that its answer is for" (
  asked: Amount,
) {
  play(() => {
    (eri, ann, id) = identified_for_ann(asked)
    with_draft = eri.open_tab("/desk/{id}").texts(css("main"))
    eri.send(approval(eri, id))
    with_answer = eri.open_tab("/desk/{id}").texts(css("main"))
    unit = if asked.unit is :piece and asked.number > 1 { "pieces" } else { asked.unit.name }
    entered = "{asked.number_text()} {unit}"
    replaced = if asked.unit is :g | :piece { "1 tbsp" } else { entered }
    for screen in with_draft + with_answer + screens_with(ann, id, "for thickening") {
      expect screen.contains(" {entered} for thickening") and screen.contains(replaced)
      expect screen.contains("measure out") == screen.contains("For {replaced} Katakuriko, measure")
    }
  })
}

test "13 tbsp is shown as it was entered, and only what's worked out from it is rounded" {
  play(() => {
    (eri, hana) = (stocked_desk(), cook_with("Hana", [:sake, :sugar]))
    id = hana.send(new_question(asking_for(13, :tbsp, :mirin, :sweetness)))
    eri.send(Server.drafts.make(id, substitution_id(eri, :mirin, :sake), []))
    desk = eri.open_tab("/desk/{id}")
    expect desk.is_visible("13 tbsp for sweetness")
    expect desk.is_visible("For 13 tbsp Mirin, measure out")
    desk.click("Approve and send")

    tab = hana.open_tab("/questions/{id}")
    expect tab.is_visible("13 tbsp for sweetness")
    expect tab.is_visible("For 13 tbsp Mirin, measure out")
    expect tab.texts(css(".totals dt")) == ["Sake", "Sugar"]
    expect tab.texts(css(".totals dd")) == ["195 ml", "65 ml"]
    tab.click("2×")
    expect tab.is_visible("For 390 ml Mirin, measure out")

    _ = hana.send(new_question(asking_for(1, :ml, :mirin, :sweetness)))
    tab.click("My questions")
    expect tab.texts(css(".question .titled small"))
      == ["1 ml for sweetness", "13 tbsp for sweetness"]
  })
}

test "a question in grams can be asked again, though its ingredient turned out to go by spoons" {
  play(() => {
    (eri, ann, id) = identified_for_ann(Amount { number: 200, unit: :g })
    eri.send(approval(eri, id))
    tab = ann.open_tab("/questions/{id}")
    tab.click("Ask again with my current lists")
    expect tab.is_visible("Your question is with the editors")
  })
}

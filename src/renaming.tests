// When an editor may change an ingredient's name.
import calls { Edit }
import test_tabs { css }
import server/scenarios
import ../share/food { Ingredient }
import ../share/ticks { Tick }
import ./checks
import ./drafts
import ./ingredients
import ./main { play }
import ./questions
import ./scenes {
  approval, asking_for, cook_with, do_you_have, listed, new_check, new_question, new_tick, rename,
  sent_totals, stocked_desk, substitution_id,
}

with scenarios

const is_ticked = "A cook has ticked this, so it can't be renamed."
const is_asked_about = "A question is about this, so it can't be renamed."
const is_sent = "An answer that was sent uses this, so it can't be renamed."

test "renaming can't turn the sugar in an answer into honey" {
  play(() => {
    (eri, ann) = (stocked_desk(), cook_with("Ann", [:sake, :sugar]))
    ann.send(new_tick(:avoids("honey"), true))
    id = ann.send(new_question(asking_for(1, :tbsp, :mirin, :sweetness)))
    eri.send(Server.drafts.make(id, substitution_id(eri, :mirin, :sake), []))
    eri.send(approval(eri, id))
    expect rename(eri, "Honey", "Raw honey") fails e and e.message == is_ticked

    for tick in [Tick.has("sake"), Tick.has("sugar"), Tick.avoids("honey")] {
      ann.send(new_tick(tick, false))
    }

    rename(eri, "Honey", "Raw honey")
    expect rename(eri, "Sugar", "Honey") fails e and e.message == is_sent
    expect rename(eri, "Mirin", "Hon-mirin") fails e and e.message == is_asked_about

    rename(eri, "Sugar", "SUGAR")
    sugar = listed(eri, "SUGAR").details
    revised = Ingredient { ..sugar, description: "Caster", shelf: :sweeteners, contains: [:meat] }
    expect eri.send(Server.ingredients.update("sugar", Edit.of(sugar, revised))) == revised
    expect sent_totals(ann, id) == "1 tbsp Sake, 1 tsp SUGAR"
  })
}

test "a refused rename has its reason beside the name, names no cook and saves nothing"
    with test_tabs {
  play(() => {
    (eri, _) = (stocked_desk(), cook_with("Bo", [:turnip]))
    before = listed(eri, "Turnip")
    tab = eri.open_tab("/ingredients")
    tab.type("Search", "turnip")
    tab.click("Edit Turnip")
    tab.type("Name", "Swede")
    tab.type("What it is", "Yellow")
    tab.click("Save")
    expect tab.texts(css(".field-error")) == [is_ticked]
    expect tab.attribute("Name", "aria-invalid") == "true"
    expect listed(eri, "Turnip") == before

    rename(eri, "Kuzu", "Kudzu starch")
    expect listed(eri, "Kudzu starch").id == "kuzu"
  })
}

test "a name is fixed at every level of a sent answer, but not by a draft or an avoided kind" {
  play(() => {
    (eri, ann) = (stocked_desk(), cook_with("Ann", [:grape_juice, :lemon, :water, :sugar]))
    ann.send(new_tick(:avoids_kind(:fish), true))
    id = ann.send(new_question(asking_for(1, :tbsp, :mirin, :sweetness)))
    eri.send(Server.drafts.make(id, substitution_id(eri, :mirin, :sake), []))
    as_first_read = approval(eri, id)
    rename(eri, "Fish sauce", "Nam pla")
    rename(eri, "Sake", "Nihonshu")
    expect eri.send(as_first_read) fails e and e.message.contains("changed since you read it")

    eri.send(approval(eri, id))
    ann.send(new_tick(:has("lemon"), false))
    for name in ["Nihonshu", "White wine", "Lemon juice"] {
      expect rename(eri, name, "Honey dew") fails e and e.message == is_sent
    }
  })
}

test "a name is free again once its question is withdrawn" {
  play(() => {
    (eri, ann) = (stocked_desk(), cook_with("Ann", []))
    id = ann.send(new_question(asking_for(1, :tbsp, :mirin, :sweetness)))
    expect rename(eri, "Mirin", "Hon-mirin") fails e and e.message == is_asked_about
    ann.send(Server.questions.withdraw(id))
    expect rename(eri, "Mirin", "Hon-mirin") succeeds
  })
}

test "a check fixes the names that it asks about, open or closed, until its question is withdrawn" {
  play(() => {
    (eri, flo) = (stocked_desk(), cook_with("Flo", []))
    id = flo.send(new_question(asking_for(2, :tbsp, :nerigoma, :richness)))
    eri.send(new_check(eri, id, do_you_have([:tahini, :peanut_butter])))
    if each(true, false) { eri.send(Server.checks.cancel(id, 0)) }
    expect rename(eri, "Peanut butter", "Groundnut paste") fails e
      and e.message == "A check asks about this, so it can't be renamed."
    flo.send(Server.questions.withdraw(id))
    expect rename(eri, "Peanut butter", "Groundnut paste") succeeds
  })
}

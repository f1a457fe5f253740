import calls { Edit }
import server/scenarios { TestClient }
import ../share/food { Ingredient, Kind }
import ../share/ticks { Tick }
import ./ingredients
import ./main { play }
import ./scenes {
  about_mirin, asking_for, cook_with, draft_of, draft_totals, drafted_for_ann, listed, new_question,
  new_tick, stocked_desk, substitution_id,
}

with scenarios

fn steps_of(editor: TestClient, id: Str) -> List<Text> {
  draft_of(editor, id).outline.steps.map(step => "{step.portion.text()} {step.name}")
}

test "amounts are scaled at every level, and added up" {
  play(() => {
    eri = stocked_desk()
    ann = cook_with("Ann", [:porcini, :water, :tamari, :wine, :sugar])
    id = ann.send(new_question(asking_for(750, :ml, :mentsuyu, :seasoning)))
    eri.send(Server.drafts.make(id, substitution_id(eri, :mentsuyu, :dashi), []))
    expect steps_of(eri, id) == [
      "500 ml Dashi", "3 pieces Dried shiitake", "8 g Dried porcini", "550 ml Water",
      "125 ml Soy sauce", "125 ml Tamari",
      "125 ml Mirin", "125 ml Sake", "83 ml White wine", "42 ml Water", "42 ml Sugar",
    ]
    expect draft_totals(eri, id)
      == "8 g Dried porcini, 592 ml Water, 125 ml Tamari, 83 ml White wine, 42 ml Sugar"
  })
}

test "an editor can turn down a swap, as long as there's another" {
  play(() => {
    (eri, ann) = (stocked_desk(), cook_with("Ann", [:sherry, :wine, :water, :sugar]))
    id = ann.send(new_question(about_mirin()))
    chosen = substitution_id(eri, :mirin, :sake)
    (sherry, wine) = (substitution_id(eri, :sake, :sherry), substitution_id(eri, :sake, :wine))
    eri.send(Server.drafts.make(id, chosen, []))
    expect steps_of(eri, id) == ["3 tbsp Sake", "3 tbsp Dry sherry", "1 tbsp Sugar"]
    eri.send(Server.drafts.make(id, chosen, [sherry]))
    expect eri.send(Server.drafts.make(id, chosen, [sherry, wine])) fails e
      and e.message == no_other_way
    expect steps_of(eri, id) == ["3 tbsp Sake", "2 tbsp White wine", "1 tbsp Water", "1 tbsp Sugar"]
  })
}

test "a draft can't use a kind of food that the cook avoids" {
  play(() => {
    (eri, ann, id) = drafted_for_ann()
    ann.send(new_tick(:avoids_kind(:alcohol), true))
    expect eri.send(Server.drafts.make(id, substitution_id(eri, :mirin, :sake), [])) fails e
      and e.message == cannot_make
  })
}

test "the starter set doesn't offer white bread to a cook who avoids dairy or soy" {
  play(() => {
    (eri, flo) = (stocked_desk(), cook_with("Flo", [:bread]))
    flo.send(new_tick(:avoids_kind(each(Kind.dairy, Kind.soy)), true))
    id = flo.send(new_question(asking_for(200, :ml, :panko, :coating)))
    (bread, flakes) =
      (substitution_id(eri, :panko, :bread), substitution_id(eri, :panko, :cornflakes))
    for chosen in [bread, flakes] {
      expect eri.send(Server.drafts.make(id, chosen, [])) fails e and e.message == cannot_make
    }

    flo.send(new_tick(:has("cornflakes"), true))
    eri.send(Server.drafts.make(id, flakes, []))
    expect steps_of(eri, id) == ["300 ml Cornflakes"]
  })
}

test "a draft has to be for the ingredient and the job that the cook asked about" {
  play(() => {
    (eri, ann) = (stocked_desk(), cook_with("Ann", [:sake, :sugar]))
    chosen = substitution_id(eri, :mirin, :sake)
    for asked in [asking_for(1, :tbsp, :mirin, :aroma), asking_for(1, :tbsp, :honey, :sweetness)] {
      id = ann.send(new_question(asked))
      expect eri.send(Server.drafts.make(id, chosen, [])) fails e
        and e.message.contains("another job")
    }
  })
}

test "any change to the cook's lists outdates their draft, even if it's undone" {
  play(() => {
    (eri, ann, id) = drafted_for_ann()
    ann.send(new_tick(:has("sugar"), true))  // That was ticked already.
    _ = cook_with("Bo", [:salt])
    expect draft_of(eri, id).outdated is none

    tick = each(Tick.has("salt"), Tick.avoids("salt"), Tick.avoids_kind(:egg))
    for is_ticked in [true, false] {
      ann.send(new_tick(tick, is_ticked))
      expect draft_of(eri, id).outdated == :lists_changed
    }
  })
}

test "a draft is outdated by retiring a substitution at any level" {
  play(() => {
    (eri, _, id) = drafted_for_ann()
    used = each(substitution_id(eri, :mirin, :sake), substitution_id(eri, :sake, :wine))
    eri.send(Server.library.retire(used))
    expect draft_of(eri, id).outdated == :retired
  })
}

test "a draft is outdated if an ingredient turns out to contain what the cook avoids" {
  play(() => {
    (eri, _, id) = drafted_for_ann()
    wine = listed(eri, "White wine").details
    fined = Ingredient { ..wine, contains: [:alcohol, :fish] }
    _ = eri.send(Server.ingredients.update("wine", Edit.of(wine, fined)))
    expect draft_of(eri, id).outdated == :now_avoided
  })
}

test "a cook can't read or make a draft, even for their own question" {
  play(() => {
    (eri, ann, id) = drafted_for_ann()
    expect ann.send(Server.drafts.current(id)) fails e and e.kind is :forbidden
    expect ann.send(Server.drafts.make(id, substitution_id(eri, :mirin, :sake), [])) fails e
      and e.kind is :forbidden
  })
}

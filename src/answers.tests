import server/scenarios { TestClient, anonymous, kill, start }
import ../share/amounts { Number }
import ../share/asking { Asked }
import ../share/food { Ingredient }
import ../share/recipes { Part, Recipe, max_parts }
import ./account { joined, signed_in }
import ./library
import ./main { play, play_with }
import ./people { invited }
import ./questions
import ./scenes {
  about_mirin, add_spoonful, approval, asking_for, cook_with, draft_of, drafted_for_ann,
  expect_one_winner, new_question, new_recipe, new_tick, one_press, present_name, sent_totals,
  sent_words, stocked_desk, substitution_id,
}

with scenarios

test "a cook gets a draft once it's approved, in the name of the editor who approved it" {
  play(() => {
    ((_, ann, id), (ken, _)) = (drafted_for_ann(), invited("Ken", :editor))
    expect sent_totals(ann, id) is none
    ken.send(approval(ken, id))
    expect sent_totals(ann, id) == "2 tbsp White wine, 1 tbsp Water, 1 tbsp Sugar"
    expect ann.send(Server.questions.one(id)).answer?.editor == "Ken"
  })
}

test "changing their lists stops an older draft, even after a restart, until it's made again" {
  play(() => {
    (eri, ann, id) = drafted_for_ann()
    from_old_screen = approval(eri, id)
    ann.send(new_tick(:has("sake"), true))
    kill()
    start([])
    for approving in [copy from_old_screen, approval(eri, id)] {
      expect eri.send(approving) fails e
        and e.message
          == "The cook has changed their lists since this draft was made. It wasn't sent."
    }

    eri.send(Server.drafts.make(id, substitution_id(eri, :mirin, :sake), []))
    expect eri.send(from_old_screen) fails e and e.message.contains("changed since you read it")
    eri.send(approval(eri, id))
    expect sent_totals(ann, id) == "3 tbsp Sake, 1 tbsp Sugar"
  })
}

test "a draft that uses a retired substitution isn't sent" {
  play(() => {
    (eri, _, id) = drafted_for_ann()
    eri.send(Server.library.retire(substitution_id(eri, :sake, :wine)))
    expect eri.send(approval(eri, id)) fails e and e.message.contains("retired or revised")
  })
}

test "of two approvals and a withdrawal at the same moment, exactly one happens" {
  play(() => {
    ((eri, ann, id), (ken, _)) = (drafted_for_ann(), invited("Ken", :editor))
    _ = expect_one_winner([
      ken.new_call(approval(eri, id)),
      eri.new_call(approval(eri, id)),
      ann.new_call(Server.questions.withdraw(id)),
    ])
    expect ann.send(Server.questions.mine()).all(question => question.answer is not none)
  })
}

test "an answer is sent once, even if the server crashes or its disk fails" {
  play(() => {
    (eri, ann, id) = drafted_for_ann()
    (same_call, approving) = (eri.with_header("idempotency-key", "first"), approval(eri, id))
    _ = simulate(() => same_call.post_call(approving))
    same_call.send(approving)
    expect sent_totals(ann, id) == "2 tbsp White wine, 1 tbsp Water, 1 tbsp Sugar"
  })
}

test "an answer is final, and outlasts the substitutions that it came from" {
  play(() => {
    (eri, ann, id) = drafted_for_ann()
    (approving, chosen) = (approval(eri, id), substitution_id(eri, :mirin, :sake))
    eri.send(approving)
    for (caller, call) in [
      (copy eri, approving),
      (copy eri, Server.drafts.make(id, chosen, [])),
      (copy ann, Server.questions.withdraw(id)),
    ] {
      expect caller.send(call) fails e and e.message == "That question has already been answered."
    }

    eri.send(Server.library.retire(chosen))
    expect sent_totals(ann, id) == "2 tbsp White wine, 1 tbsp Water, 1 tbsp Sugar"
  })
}

test "saying that nothing works takes a reason, and the cook's latest lists" {
  play(() => {
    (eri, ann) = (stocked_desk(), cook_with("Ann", [:salt]))
    id = ann.send(new_question(about_mirin()))
    (earlier, latest) = (
      Reading { question_id: id, kitchen_revision: 0 },
      Reading { question_id: id, kitchen_revision: 1 },
    )
    expect eri.send(Server.answers.explain(Seen.of(latest), " ")) fails e
      and e.message == "Tell the cook why."
    expect eri.send(Server.answers.explain(Seen.of(earlier), "Sorry.")) fails e
      and e.message.contains("changed their lists")
    expect ann.send(Server.answers.explain(Seen.of(latest), "Sorry.")) fails e
      and e.kind is :forbidden
    eri.send(Server.answers.explain(Seen.of(latest), "Sorry."))
    expect sent_words(ann, id) == "Sorry." and sent_totals(ann, id) is none
  })
}

test "only an editor can approve a draft" {
  play(() => {
    (eri, ann, id) = drafted_for_ann()
    expect ann.send(approval(eri, id)) fails e and e.kind is :forbidden
    expect anonymous().send(approval(eri, id)) fails e and e.kind is :signed_out
  })
}

test "a substitution that has been sent is preferred to an older one that hasn't" {
  play(() => {
    (eri, _, first) = drafted_for_ann()
    eri.send(approval(eri, first))
    bo = cook_with("Bo", [:sherry, :wine, :water, :sugar])
    id = bo.send(new_question(about_mirin()))
    eri.send(Server.drafts.make(id, substitution_id(eri, :mirin, :sake), []))
    eri.send(approval(eri, id))
    expect sent_totals(bo, id) == "2 tbsp White wine, 1 tbsp Water, 1 tbsp Sugar"
  })
}

test "an answered question no longer counts as waiting" {
  play_with(["MAX_WAITING=1"], () => {
    (eri, ann, id) = drafted_for_ann()
    expect ann.send(new_question(about_mirin())) fails e and e.message.contains("waiting")
    eri.send(approval(eri, id))
    _ = ann.send(new_question(about_mirin()))
    expect ann.send(Server.questions.ask_again(id)) fails e and e.message.contains("waiting")
  })
}

// An approval carries the whole draft back to the server, and the proofs don't cover that trip.
fn expect_it_is_sent(editor: TestClient, cook: TestClient, id: Str) {
  read = draft_of(editor, id)
  editor.send(Server.answers.approve(Seen.of(read), ""))
  expect cook.send(Server.questions.one(id)).answer?.outline == read.outline
}

test "a draft is sent as it was read, whatever its amounts" (number: Number) {
  play(() => {
    (eri, ann) = (stocked_desk(), cook_with("Ann", [:grape_juice, :lemon, :water, :sugar]))
    id = ann.send(new_question(asking_for(number, :ml, :mirin, :sweetness)))
    eri.send(Server.drafts.make(id, substitution_id(eri, :mirin, :sake), []))
    expect_it_is_sent(eri, ann, id)
  })
}

// Adds enough ingredients for the largest substitution, with the longest names.
fn full_set(editor: TestClient, level: Int) -> List<Part> {
  List.filled_by(max_parts, i => add_spoonful(editor, Ingredient {
    name: "{level}{i}{"🍶".repeat(58)}",
  }))
}

test "a draft with the most lines, and the longest names and notes, is sent as it was read" {
  set_time_limit(2m)
  play(() => {
    (editor, ann) = (signed_in("admin"), joined("Ann"))
    (mirin, note) = (add_spoonful(editor, Ingredient { name: "Mirin" }), "🍶".repeat(1_000))
    sets = List.filled_by(3, level => full_set(editor, level))
    chosen = editor.send(new_recipe(editor, Recipe { replaces: mirin, parts: sets[0], note }))
    for level in 0..2 {
      for replaces in sets[level] {
        _ = editor.send(new_recipe(editor, Recipe { replaces, parts: sets[level + 1], note }))
      }
    }

    for part in sets[2] {
      ann.send(new_tick(:has(part.ingredient), true, name: present_name(ann, part.ingredient)))
    }

    asked = Asked { ..about_mirin(), subject: :listed(mirin.ingredient) }
    id = ann.send(new_question(asked, name: "Mirin"))

    editor.send(Server.drafts.make(id, chosen, []))
    expect draft_of(editor, id).outline.steps.size == 8 + 64 + 512
    if each(false, true) { return expect_it_is_sent(editor, ann, id) }

    read = draft_of(editor, id)
    ann.send(new_tick(:avoids_kind(:fish), true))
    expect editor.send(one_press(editor, id))
    expect ann.send(Server.questions.one(id)).answer?.outline == read.outline
  })
}

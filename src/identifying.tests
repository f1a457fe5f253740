// An editor corrects their choice of which ingredient a cook meant.
import test_tabs { becomes_true, css }
import server/scenarios { TestClient }
import ../share/amounts { Amount }
import ../share/asking { Asked, Subject }
import ../share/checking { Inquiry, Reply }
import ./drafts
import ./main { play }
import ./people { invited }
import ./questions
import ./replies
import ./scenes {
  approval, asking_for, cook_with, do_you_have, draft_of, draft_totals, expect_one_winner,
  explanation, identified_for_ann, new_check, new_choice, new_question, one_press, sent_words,
  stocked_desk, substitution_id,
}

with scenarios

// Returns Eri, Ken, Gus, and the id of Gus's question about "hon-mirin", which Eri took to be sake.
fn mistaken_for_sake() -> (TestClient, TestClient, TestClient, Text) {
  (eri, (ken, _), gus) = (stocked_desk(), invited("Ken", :editor), cook_with("Gus", [:sherry]))
  asked = Asked { ..asking_for(1, :tbsp, :mirin, :aroma), subject: :unlisted("hon-mirin") }
  id = gus.send(new_question(asked))
  eri.send(new_choice(id, "sake"))
  (eri, ken, gus, id)
}

fn draft_sherry(editor: TestClient, id: Str) {
  editor.send(Server.drafts.make(id, substitution_id(editor, :sake, :sherry), []))
}

test "a wrong choice can be corrected until the answer is sent, and takes its draft with it"
    with test_tabs {
  play(() => {
    (eri, ken, gus, id) = mistaken_for_sake()
    draft_sherry(eri, id)
    (read, approving) = (draft_of(eri, id), approval(eri, id))
    expect draft_totals(eri, id) == "1 tbsp Dry sherry"
    eri.send(new_choice(id, "sake"))
    expect draft_of(eri, id) == read

    tab = ken.open_tab("/desk/{id}")
    tab.click("Wrong ingredient?")
    tab.type("Ingredient", "Mirin")
    tab.click("That's the one")
    expect tab.is_visible("Instead of Mirin") and tab.count(css(".draft-card")) == 0
    expect eri.send(approving) fails e and e.message.contains("which ingredient this is")
    expect gus.open_tab("/questions/{id}")
      .is_visible("Asked about “hon-mirin”, which an editor took to be Mirin.")

    ken.send(explanation(ken, id))
    expect eri.send(new_choice(id, "sake")) fails e
      and e.message == "That question has already been answered."
  })
}

test "an answer that was begun before a correction is refused, even if that's changed back" {
  play(() => {
    (eri, ken, gus, id) = mistaken_for_sake()
    is_drafted = each(true, false)
    if is_drafted { draft_sherry(eri, id) }
    var begun = [explanation(eri, id)].list()
    if is_drafted { begun.push(approval(eri, id)) }
    for choice in ["mirin", "sake"] {
      ken.send(new_choice(id, choice))
      if choice == "sake" and is_drafted { draft_sherry(eri, id) }
      for call in begun {
        expect eri.send(call) fails e and e.message.contains("which ingredient this is")
      }
    }

    draft_sherry(eri, id)
    eri.send(approval(eri, id))
    expect sent_words(gus, id) == "Enjoy!"
  })
}

test "an editor who has missed a reply and a correction is told of the correction" {
  play(() => {
    (eri, ann, id) = identified_for_ann(Amount { number: 1, unit: :tbsp })
    (ken, _) = invited("Ken", :editor)
    begun = [
      (eri.new_call(approval(eri, id)), "answer"),
      (eri.new_call(one_press(eri, id)), "answer"),
      (eri.new_call(explanation(eri, id)), "answer"),
      (eri.new_call(new_check(eri, id, do_you_have([:flour]))), "check"),
    ]
    ken.send(new_check(ken, id, Inquiry { note: "Which brand?" }))
    ann.send(Server.replies.send(id, 0, Reply { words: "Any." }))
    is_corrected = each(false, true)
    if is_corrected { ken.send(new_choice(id, "kuzu")) }
    news = if is_corrected {
      "An editor has changed which ingredient this is."
    } else {
      "The cook has replied since you began."
    }

    for (call, unsent) in begun {
      expect call.send().contains("\"{news} Your {unsent} wasn't sent.\"")
    }
  })
}

test "words that were typed for the wrong ingredient don't stay ready to send" with test_tabs {
  play(() => {
    (eri, ken, _, id) = mistaken_for_sake()
    tab = eri.open_tab("/desk/{id}")
    tab.click("Nothing will work?")
    tab.type("Tell Gus why", "Nothing is like sake.")
    if each(true, false) {
      ken.send(new_choice(id, "mirin"))
    } else {
      tab.click("Wrong ingredient?")
      tab.type("Ingredient", "Mirin")
      tab.click("That's the one")
    }

    expect becomes_true(15s, () => tab.is_visible("Instead of Mirin"))
    tab.click("Nothing will work?")
    expect tab.value("Tell Gus why") == ""
    expect tab.has_text(css("main > .draft"), "Nothing is like sake.")
  })
}

test "of a correction and an approval at the same moment, exactly one happens" {
  play(() => {
    (eri, ken, gus, id) = mistaken_for_sake()
    draft_sherry(eri, id)
    _ = expect_one_winner([eri.new_call(approval(eri, id)), ken.new_call(new_choice(id, "mirin"))])
    shown = gus.send(Server.questions.one(id))
    expect shown.name == if shown.answer is none { "Mirin" } else { "Sake" }
  })
}

test "an ingredient that the cook picked, or that matched their word, can't be changed"
    with test_tabs {
  play(() => {
    (eri, gus) = (stocked_desk(), cook_with("Gus", []))
    subject = each(Subject.listed("mirin"), Subject.unlisted("MIRIN"))
    id = gus.send(new_question(Asked { ..asking_for(1, :tbsp, :mirin, :aroma), subject }))
    expect eri.send(new_choice(id, "sake")) fails e
      and e.message == "The cook chose this question's ingredient, so it can't be changed."
    expect not eri.open_tab("/desk/{id}").is_visible("Wrong ingredient?")
  })
}

test "a wrong choice that was answered can be corrected once the cook asks again" {
  play(() => {
    (eri, _, gus, first) = mistaken_for_sake()
    draft_sherry(eri, first)
    eri.send(approval(eri, first))
    eri.send(new_choice(gus.send(Server.questions.ask_again(first)), "mirin"))
    expect gus.send(Server.questions.mine()).map(it => it.name) == ["Mirin", "Sake"]
  })
}

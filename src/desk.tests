import test_tabs { css }
import server/scenarios { TestClient, wait }
import ../share/amounts { Amount }
import ../share/asking { Asked }
import ../share/checking { Inquiry, Reply }
import ./checks
import ./replies
import ./main { play }
import ./scenes {
  about_mirin, approval, asking_for, cook_with, drafted_for_ann, identified_for_ann, new_check,
  new_choice, new_question, new_tick, substitution_id,
}

with scenarios

test "the desk shows where each question stands, with the longest wait first" with test_tabs {
  play(() => {
    (eri, _, anns) = drafted_for_ann()
    bo = cook_with("Bo", [:bread])
    panko = bo.send(new_question(asking_for(100, :ml, :panko, :coating)))
    eri.send(Server.drafts.make(panko, substitution_id(eri, :panko, :bread), []))
    bo.send(new_tick(:has("salt"), true))
    _ = bo.send(new_question(asking_for(400, :ml, :dashi, :stock)))
    _ = bo.send(new_question(Asked { ..about_mirin(), subject: :unlisted("Amazake") }))

    tab = eri.open_tab("/")
    expect tab.texts(css("tbody a")) == ["Mirin", "Panko", "Dashi", "Amazake"]
    expect tab.texts(css("tbody .badge"))
      == ["Ready to check", "Draft out of date", "Needs a draft", "New ingredient"]
    tab.click("Instead of")
    expect tab.texts(css("tbody a")) == ["Amazake", "Dashi", "Mirin", "Panko"]
    tab.type("Search", "bo stock")
    wait(1s)
    expect tab.texts(css("tbody a")) == ["Dashi"]

    eri.send(approval(eri, anns))
    tab.visit("/desk")
    expect tab.texts(css("tbody a")) == ["Panko", "Dashi", "Amazake"]
    tab.click("Answered")
    expect tab.texts(css("tbody a")) == ["Mirin"] and tab.texts(css("tbody .badge")) == ["Sent"]
  })
}

// Gives a text such as "Mirin: Cook replied" for each row under a tab.
fn rows_under(editor: TestClient, pile: Pile) -> List<Text> {
  tab = editor.open_tab("/desk")
  tab.click(pile.label)
  statuses = tab.texts(css("tbody .badge"))
  List.filled_by(statuses.size, i => "{tab.texts(css("tbody a"))[i]}: {statuses[i]}")
}

test "a question is with the cook while its check is open, and then back in its old place"
    with test_tabs {
  play(() => {
    (eri, ann, id) = drafted_for_ann()
    _ = ann.send(new_question(asking_for(400, :ml, :dashi, :stock)))
    eri.send(new_check(eri, id, Inquiry { note: "Which brand?" }))
    expect rows_under(eri, :waiting) == ["Dashi: Needs a draft"]
    expect rows_under(eri, :with_cook) == ["Mirin: Check sent"]

    ann.send(Server.replies.send(id, 0, Reply { words: "Any." }))
    expect rows_under(eri, :waiting) == ["Mirin: Cook replied", "Dashi: Needs a draft"]
    expect rows_under(eri, :with_cook) == []

    eri.send(new_check(eri, id, Inquiry { note: "Sure?" }))
    eri.send(Server.checks.cancel(id, 1))
    expect rows_under(eri, :waiting) == ["Mirin: Ready to check", "Dashi: Needs a draft"]
  })
}

test "only a draft that's made after the reply clears its mark, which then stays cleared"
    with test_tabs {
  play(() => {
    (eri, ann, id) = identified_for_ann(Amount { number: 1, unit: :tbsp })
    drafting = Server.drafts.make(id, substitution_id(eri, :katakuriko, :cornstarch), [])
    eri.send(new_check(eri, id, Inquiry { note: "Which brand?" }))
    eri.send(drafting)
    expect rows_under(eri, :with_cook) == ["Katakuriko: Check sent"]
    ann.send(Server.replies.send(id, 0, Reply { words: "Any." }))
    for choice in ["kuzu", "katakuriko"] { eri.send(new_choice(id, choice)) }
    expect rows_under(eri, :waiting) == ["Katakuriko: Cook replied"]

    eri.send(drafting)
    expect rows_under(eri, :waiting) == ["Katakuriko: Ready to check"]
    eri.send(new_choice(id, "kuzu"))
    expect rows_under(eri, :waiting) == ["Kuzu: Needs a draft"]
  })
}

test "one cook's long words don't push every status off the desk" with test_tabs {
  play(() => {
    (eri, ann, _) = drafted_for_ann()
    _ = ann.send(new_question(Asked { ..about_mirin(), dish: "W".repeat(120) }))
    tab = eri.open_tab("/desk")
    tab.resize(1280, 800)
    expect tab.bounding_boxes(css("tbody .badge")).map(box => box.x + box.width <= 1280.0)
      == [true, true]
  })
}

test "a cook can't see the desk" {
  play(() => {
    (_, ann, _) = drafted_for_ann()
    expect ann.send(Server.desk.list(:waiting, Query {})) fails e and e.kind is :forbidden
  })
}

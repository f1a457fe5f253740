import server/scenarios { TestClient }
import ../share/asking { Asked }
import ./bench
import ./main { play }
import ./people { invited }
import ./questions
import ./scenes {
  about_mirin, approval, asking_for, cook_with, do_you_have, drafted_for_ann, explanation,
  new_check, new_choice, new_question, new_tick, stocked_desk,
}

with scenarios

// Whether each of a question's checks is open, oldest first. The cook and the editor see the same.
fn openness(editor: TestClient, cook: TestClient, id: Str) -> List<Bool> {
  all = cook.send(Server.questions.one(id)).checks
  expect editor.send(Server.bench.open(id)).checks == all
  all.map(it => it.is_open)
}

test "a check that the rules don't allow is refused, with the reason" {
  play(() => {
    (eri, bo) = (stocked_desk(), cook_with("Bo", [:water]))
    bo.send(new_tick(:avoids_kind(:fish), true))
    bo.send(new_tick(:avoids("honey"), true))
    id = bo.send(new_question(asking_for(500, :ml, :dashi, :stock)))
    empty = "Ask about an ingredient or a job, or write a note."
    refusals: List<(Inquiry, Text)> = [
      (do_you_have([:dashi_powder]), "The cook avoids Dashi powder."),
      (do_you_have([:porcini, :honey]), "The cook avoids Honey."),
      (do_you_have([:water]), "The cook already has Water."),
      (do_you_have([:dashi]), "Dashi is what's being replaced."),
      (do_you_have([:salt, :sugar, :oil, :miso, :sake, :wine]), "Ask about 5 ingredients at most."),
      (do_you_have([:salt, :sugar, :salt]), "Salt is in this check already."),
      (Inquiry { ingredients: ["nonsense"] }, "That ingredient isn't on the list."),
      (Inquiry { job: :stock }, "That's the question's job already."),
      (Inquiry { job: :other }, "Ask about a particular job, or ask in the note."),
      (Inquiry {}, empty),
      (Inquiry { note: " \n\u{3000}" }, empty),
    ]
    for (inquiry, reason) in refusals {
      expect eri.send(new_check(eri, id, inquiry)) fails e and e.message == reason
    }

    expect openness(eri, bo, id) == []
    largest = Inquiry {
      ..do_you_have([:salt, :sugar, :oil, :miso, :sake]),
      job: :aroma,
      note: "あ".repeat(1_000),
    }

    expect bo.send(new_check(eri, id, largest)) fails e and e.kind is :forbidden
    eri.send(new_check(eri, id, largest))
    expect bo.send(Server.questions.one(id)).checks.map(it => (it.editor, it.inquiry))
      == [("Eri", largest)]
    expect eri.send(new_check(eri, id, do_you_have([:porcini]))) fails e
      and e.message == "This question already has an open check."
  })
}

test "any editor can cancel an open check, but a late cancellation leaves a newer one open" {
  play(() => {
    ((eri, ann, id), (ken, _)) = (drafted_for_ann(), invited("Ken", :editor))
    eri.send(new_check(eri, id, do_you_have([:honey])))
    expect ann.send(Server.checks.cancel(id, 0)) fails e and e.kind is :forbidden
    ken.send(Server.checks.cancel(id, 0))
    ken.send(new_check(ken, id, do_you_have([:sake])))
    expect eri.send(Server.checks.cancel(id, 0)) fails e
      and e.message == "That check is no longer open."
    expect openness(eri, ann, id) == [false, true]
  })
}

test "an answer of either kind closes the open check, and no more can be sent" {
  play(() => {
    (eri, ann, id) = drafted_for_ann()
    answering = each(approval(eri, id), explanation(eri, id))
    eri.send(new_check(eri, id, do_you_have([:honey])))
    eri.send(answering)
    expect openness(eri, ann, id) == [false]
    expect eri.send(new_check(eri, id, do_you_have([:sake]))) fails e
      and e.message == "That question has already been answered."
    expect openness(eri, ann, ann.send(Server.questions.ask_again(id))) == []
  })
}

test "a different choice of ingredient closes the open check, and stops one that was begun" {
  play(() => {
    (eri, ann) = (stocked_desk(), cook_with("Ann", []))
    id = ann.send(new_question(Asked { ..about_mirin(), subject: :unlisted("hon-mirin") }))
    eri.send(new_check(eri, id, do_you_have([:sake])))
    eri.send(new_choice(id, "sake"))
    expect openness(eri, ann, id) == [false]

    begun = new_check(eri, id, do_you_have([:sherry]))
    eri.send(new_check(eri, id, do_you_have([:wine])))
    eri.send(new_choice(id, "sake"))
    expect openness(eri, ann, id) == [false, true]
    for choice in ["mirin", "sake"] {
      eri.send(new_choice(id, choice))
      expect eri.send(begun) fails e and e.message.contains("which ingredient this is")
    }

    expect openness(eri, ann, id) == [false, false]
  })
}

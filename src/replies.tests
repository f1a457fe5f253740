import server/scenarios { TestClient, kill, start }
import ../share/asking { Asked }
import ../share/checking { Verdict }
import ./account { joined, signed_in }
import ./bench
import ./drafts
import ./main { play }
import ./people { invited }
import ./questions
import ./scenes {
  about_mirin, approval, asking_for, cook_with, do_you_have, draft_of, draft_totals, explanation,
  new_check, new_draft, new_question, new_tick, saying, stocked_desk, substitution_id,
}
import ./kitchen

with scenarios

const partial = "Say Yes or No to just what's asked now. Nothing was saved."
const closed = "That check needs no reply any more, so nothing was saved."
const overtaken = "The cook has replied since you began. Your answer wasn't sent."

fn at_home(cook: TestClient) -> List<Text> { cook.send(Server.kitchen.mine()).has }

test "a reply is saved once, and whole or not at all" {
  play(() => {
    (eri, bo) = (stocked_desk(), cook_with("Bo", [:water]))
    bo.send(new_tick(:avoids_kind(:fish), true))
    id = bo.send(new_question(asking_for(500, :ml, :dashi, :stock)))
    eri.send(new_check(eri, id, do_you_have([:porcini, :chicken_stock])))
    whole = saying([(:porcini, :yes), (:chicken_stock, :no)])
    for faulty in [
      saying([(:porcini, :yes)]),
      saying([(:porcini, :yes), (:porcini, :yes)]),
      saying([(:porcini, :yes), (:chicken_stock, :no), (:water, :no)]),
      Reply { ..whole, job: :yes },
    ] {
      expect bo.send(Server.replies.send(id, 0, faulty)) fails e and e.message == partial
    }

    expect at_home(bo) == ["water"]
    bo.send(new_tick(:has("chicken_stock"), true))
    bo.send(Server.replies.send(id, 0, whole))
    again = saying([(:porcini, :no), (:chicken_stock, :yes)])
    expect bo.send(Server.replies.send(id, 0, again)) fails e and e.message == closed
    expect at_home(bo) == ["water", "porcini"]
    eri.send(Server.drafts.make(id, substitution_id(eri, :dashi, :shiitake), []))
    expect draft_totals(eri, id) == "8 g Dried porcini, 550 ml Water"
  })
}

test "only the cook's own Yes changes the job, and asking again keeps that job alone" {
  play(() => {
    (eri, cy) = (stocked_desk(), cook_with("Cy", [:sherry]))
    id = cy.send(new_question(asking_for(1, :tbsp, :sake, :seasoning)))
    drafting = Server.drafts.make(id, substitution_id(eri, :sake, :sherry), [])
    eri.send(new_check(eri, id, Inquiry { job: :aroma }))
    for other in [signed_in("admin"), joined("Bo")] {
      expect other.send(Server.replies.send(id, 0, Reply { job: :yes })) fails e
        and e.kind is :not_found
    }

    expect cy.send(Server.replies.send(id, 0, Reply { words: "Yes" })) fails e
      and e.message == partial
    expect eri.send(drafting) fails e and e.message.contains("another job")
    cy.send(Server.replies.send(id, 0, Reply { job: :no }))
    expect eri.send(drafting) fails e and e.message.contains("another job")

    eri.send(new_check(eri, id, Inquiry { job: :aroma }))
    cy.send(Server.replies.send(id, 1, Reply { job: :yes }))
    eri.send(drafting)
    expect draft_totals(eri, id) == "1 tbsp Dry sherry"
    eri.send(approval(eri, id))
    again = cy.send(Server.questions.one(cy.send(Server.questions.ask_again(id))))
    expect again.asked.job is :aroma and again.first_job is none and again.checks == []
    expect cy.send(Server.questions.one(id)).first_job == :seasoning
  })
}

test "Yes to a job discards the draft, and nothing begun for the old job is ever sent" {
  play(() => {
    (eri, (ken, _), di) = (stocked_desk(), invited("Ken", :editor), cook_with("Di", [:cornstarch]))
    id = di.send(new_question(asking_for(2, :tbsp, :katakuriko, :thickening)))
    explaining = explanation(eri, id)
    checking_flour = new_check(eri, id, do_you_have([:flour]))
    for_thickening = eri.send(Server.bench.open(id)).suggestions[0].saved.id
    eri.send(Server.drafts.make(id, for_thickening, []))
    expect draft_totals(eri, id) == "3 tbsp Cornstarch"
    approving = approval(eri, id)

    ken.send(new_check(ken, id, Inquiry { job: :coating }))
    di.send(Server.replies.send(id, 0, Reply { job: :yes }))
    expect eri.send(Server.drafts.current(id)) is none
    expect eri.send(approving) fails e and e.message == overtaken
    expect eri.send(explaining) fails e and e.message == overtaken
    expect eri.send(checking_flour) fails e and e.message.contains("Your check wasn't sent.")
    eri.send(new_draft(eri, id))
    expect draft_totals(eri, id) == "2 tbsp Cornstarch"

    ken.send(new_check(ken, id, Inquiry { job: :thickening }))
    di.send(Server.replies.send(id, 1, Reply { job: :yes }))
    eri.send(Server.drafts.make(id, for_thickening, []))
    expect eri.send(approving) fails e and e.message == overtaken
    expect di.send(Server.questions.one(id)).first_job == :thickening
  })
}

test "a reply stops its own question's approval, and drafts only if it changes the lists" {
  play(() => {
    (eri, ed) = (stocked_desk(), cook_with("Ed", [:sake, :sugar]))
    asked = asking_for(1, :tbsp, :mirin, :sweetness)
    ids = List.filled_by(2, _ => ed.send(new_question(asked)))
    for id in ids {
      eri.send(Server.drafts.make(id, substitution_id(eri, :mirin, :sake), []))
    }

    eri.send(new_check(eri, ids[0], do_you_have([:honey])))
    begun = ids.map(id => approval(eri, id))
    verdict = each(Verdict.no, Verdict.yes)
    ed.send(Server.replies.send(ids[0], 0, saying([(:honey, verdict)])))
    expect eri.send(begun[0]) fails e and e.message == overtaken
    if verdict is :yes {
      for id in ids { expect draft_of(eri, id).outdated == :lists_changed }
    } else {
      for id in ids { expect draft_of(eri, id).outdated is none }
      expect eri.send(approval(eri, ids[0])) succeeds
      expect eri.send(begun[1]) succeeds
    }
  })
}

test "what the cook has come to avoid isn't asked and keeps its ticks, which may leave only words" {
  play(() => {
    (eri, flo) = (stocked_desk(), cook_with("Flo", []))
    id = flo.send(new_question(asking_for(2, :tbsp, :nerigoma, :richness)))
    eri.send(new_check(eri, id, do_you_have([:peanut_butter])))
    flo.send(new_tick(each(Tick.avoids_kind(:peanuts), Tick.avoids("peanut_butter")), true))
    flo.send(new_tick(:has("peanut_butter"), true))
    lists = flo.send(Server.kitchen.mine())
    expect flo.send(Server.replies.send(id, 0, saying([(:peanut_butter, :no)]))) fails e
      and e.message == partial
    expect flo.send(Server.replies.send(id, 0, Reply {})) fails e
      and e.message == "Write your reply."
    flo.send(Server.replies.send(id, 0, Reply { words: "I'm allergic." }))
    expect flo.send(Server.kitchen.mine()) == lists
  })
}

test "a question with a check counts toward the ten, and its words outlast a restart" {
  play(() => {
    (eri, hana, bo) = (stocked_desk(), cook_with("Hana", []), joined("Bo"))
    id = hana.send(new_question(Asked { ..about_mirin(), subject: :unlisted("dashi no moto") }))

    for _ in 0..9 { _ = hana.send(new_question(about_mirin())) }
    eri.send(new_check(eri, id, Inquiry { note: "What does the packet say?" }))
    expect hana.send(new_question(about_mirin())) fails e
      and e.message.contains("10 questions waiting")
    expect hana.send(Server.replies.send(id, 0, Reply { words: each("", " \u{3000}\n") })) fails e
      and e.message == "Write your reply."
    hana.send(Server.replies.send(id, 0, Reply { words: "Bonito granules" }))

    kill()
    start([])
    for all in [
      hana.send(Server.questions.one(id)).checks,
      eri.send(Server.bench.open(id)).checks,
    ] {
      expect all.map(it => "{it.inquiry.note} {it.reply?.words else ""}")
        == ["What does the packet say? Bonito granules"]
    }

    expect bo.send(Server.questions.one(id)) fails e and e.kind is :not_found
    expect bo.send(Server.bench.open(id)) fails e and e.kind is :forbidden
  })
}

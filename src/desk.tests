import test_tabs { css }
import server/scenarios { wait }
import ../share/asking { Asked }
import ./kitchen
import ./main { play }
import ./scenes { about_mirin, approval, asking_for, cook_with, drafted_for_ann, substitution_id }

with scenarios

test "the desk shows where each question stands, with the longest wait first" with test_tabs {
  play(() => {
    (eri, _, anns) = drafted_for_ann()
    bo = cook_with("Bo", [:bread])
    panko = bo.send(Server.questions.ask(asking_for(100, :ml, :panko, :coating)))
    eri.send(Server.drafts.make(panko, substitution_id(eri, :panko, :bread), []))
    bo.send(Server.kitchen.set(:has("salt"), true))
    _ = bo.send(Server.questions.ask(asking_for(400, :ml, :dashi, :stock)))
    _ = bo.send(Server.questions.ask(Asked { ..about_mirin(), subject: :unlisted("Amazake") }))

    tab = eri.open_tab("/")
    expect tab.texts(css("tbody a")) == ["Mirin", "Panko", "Dashi", "Amazake"]
    expect tab.texts(css("tbody .badge"))
      == ["Ready to check", "Draft out of date", "Needs a draft", "New ingredient"]
    tab.click("Instead of")
    expect tab.texts(css("tbody a")) == ["Amazake", "Dashi", "Mirin", "Panko"]
    tab.type("Search", "bo stock")
    wait(1s)
    expect tab.texts(css("tbody a")) == ["Dashi"]

    eri.send(approval(eri, anns))
    tab.visit("/desk")
    expect tab.texts(css("tbody a")) == ["Panko", "Dashi", "Amazake"]
    tab.click("Answered")
    expect tab.texts(css("tbody a")) == ["Mirin"] and tab.texts(css("tbody .badge")) == ["Sent"]
  })
}

test "one cook's long words don't push every status off the desk" with test_tabs {
  play(() => {
    (eri, ann, _) = drafted_for_ann()
    _ = ann.send(Server.questions.ask(Asked { ..about_mirin(), dish: "W".repeat(120) }))
    tab = eri.open_tab("/desk")
    tab.resize(1280, 800)
    expect tab.bounding_boxes(css("tbody .badge")).map(box => box.x + box.width <= 1280.0)
      == [true, true]
  })
}

test "a cook can't see the desk" {
  play(() => {
    (_, ann, _) = drafted_for_ann()
    expect ann.send(Server.desk.list(:waiting, Query {})) fails e and e.kind is :forbidden
  })
}

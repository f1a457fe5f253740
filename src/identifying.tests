// An editor corrects their choice of which ingredient a cook meant.
import calls { Seen }
import test_tabs { css }
import server/scenarios { TestClient }
import ../share/asking { Asked }
import ./answers
import ./bench
import ./drafts
import ./main { play }
import ./people { invited }
import ./questions
import ./scenes { approval, asking_for, cook_with, draft_of, stocked_desk, substitution_id }

with scenarios

// Returns Eri, Ken, Gus, and the id of Gus's question about "hon-mirin", which Eri took to be sake.
fn mistaken_for_sake() -> (TestClient, TestClient, TestClient, Text) {
  (eri, (ken, _), gus) = (stocked_desk(), invited("Ken", :editor), cook_with("Gus", [:sherry]))
  asked = Asked { ..asking_for(1, :tbsp, :mirin, :aroma), subject: :unlisted("hon-mirin") }
  id = gus.send(Server.questions.ask(asked))
  eri.send(Server.bench.identify(id, "sake"))
  (eri, ken, gus, id)
}

fn draft_sherry(editor: TestClient, id: Str) {
  editor.send(Server.drafts.make(id, substitution_id(editor, :sake, :sherry), []))
}

test "a wrong choice can be corrected until the answer is sent, and takes its draft with it"
    with test_tabs {
  play(() => {
    (eri, ken, gus, id) = mistaken_for_sake()
    draft_sherry(eri, id)
    (read, approving) = (draft_of(eri, id), approval(eri, id))
    expect read.outline.totals.map(it => "{it.portion.text()} {it.name}") == ["1 tbsp Dry sherry"]
    eri.send(Server.bench.identify(id, "sake"))
    expect draft_of(eri, id) == read

    tab = ken.open_tab("/desk/{id}")
    tab.click("Wrong ingredient?")
    tab.type("Ingredient", "Mirin")
    tab.press("enter")
    tab.click("That's the one")
    expect tab.is_visible("Instead of Mirin") and tab.count(css(".draft")) == 0
    expect eri.send(approving) fails e and e.message.contains("which ingredient this is")
    expect gus.open_tab("/questions/{id}")
      .is_visible("Asked about “hon-mirin”, which an editor took to be Mirin.")

    ken.send(Server.answers.explain(Seen.of(ken.send(Server.bench.open(id)).reading), "Sorry."))
    expect eri.send(Server.bench.identify(id, "sake")) fails e
      and e.message == "That question has already been answered."
  })
}

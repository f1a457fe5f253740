// An ingredient is renamed after someone has chosen it, and before their choice is saved.
import test_tabs { css }
import server/scenarios { checkpoint, wait }
import ../share/ticks { Ticks }
import ./kitchen
import ./main { play }
import ./people { invited }
import ./questions
import ./renaming { rename }
import ./scenes { asking_for, cook_with, stocked_desk }

with scenarios, test_tabs

test "a question about kuzu isn't saved as one about arrowroot" {
  play(() => {
    (ken, ann) = (stocked_desk(), cook_with("Ann", []))
    tab = ann.open_tab("/ask")
    tab.type("Ingredient", "Kuz")
    tab.press("enter")
    tab.click("Thickening")
    tab.type("What are you making?", "Ankake")
    name = each("Arrowroot", "KUZU")
    rename(ken, "Kuzu", name)
    wait(20s)
    tab.click("Send to the editors")
    if name == "Arrowroot" {
      expect ann.send(Server.questions.mine()).is_empty()
      expect tab.texts(css(".field-error"))
        == ["Kuzu has been renamed to Arrowroot, so nothing was saved."]
      expect tab.value("What are you making?") == "Ankake"
      tab.type("Ingredient", "Arrow")
      tab.press("enter")
      tab.click("Send to the editors")
    }

    expect ann.send(Server.questions.mine()).map(it => "{it.name} in {it.asked.dish}")
      == ["{name} in Ankake"]
  })
}

test "a check for tahini doesn't ask about almond butter" {
  play(() => {
    (eri, (ken, _), bo) = (stocked_desk(), invited("Ken", :editor), cook_with("Bo", []))
    id = bo.send(Server.questions.ask(asking_for(2, :tbsp, :nerigoma, :richness)))
    (tab, since) = (eri.open_tab("/desk/{id}"), checkpoint())
    tab.click("Check with Bo first?")
    tab.type("Do you have…?", "tahini")
    tab.press("enter")
    tab.type("A note to Bo", "Any brand.")
    rename(ken, "Tahini", "Almond butter")
    wait(20s)
    tab.click("Send the check")
    wait(1m)
    expect bo.send(Server.questions.one(id)).checks == []
    expect since.outgoing_calls("MAIL Bo@example.com").is_empty()
    expect tab.texts(css(".field-error")) == [tahini_is_renamed]
    expect tab.value("A note to Bo") == "Any brand."
  })
}

const tahini_is_renamed = "Tahini has been renamed to Almond butter, so nothing was saved."

test "a tick for tahini doesn't land on almond butter, whichever of them came first" {
  play(() => {
    (ken, ann) = (stocked_desk(), cook_with("Ann", []))
    (tab, box, is_late) = (ann.open_tab("/kitchen"), each("Avoid", "Have"), each(true, false))
    tab.set_network(if is_late { :late_request(5s) } else { :offline })
    if is_late { tab.click("{box} Tahini") }
    rename(ken, "Tahini", "Almond butter")
    if not is_late { tab.click("{box} Tahini") }
    tab.set_network(:ok)
    wait(20s)
    expect ann.send(Server.kitchen.mine()) == Ticks {}
    expect tab.has_text(css("body"), tahini_is_renamed)
      and not tab.is_checked("{box} Almond butter")
  })
}

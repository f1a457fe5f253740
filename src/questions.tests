import tasks
import test_tabs { BrowserTab, css }
import server/scenarios { wait }
import ../share/amounts { Measure }
import ../share/food { Ingredient }
import ./account { joined, signed_in }
import ./ingredients
import ./main { play }
import ./scenes { about_mirin, asking_for, explanation, new_choice, new_question, stocked_desk }

with scenarios

fn type_question(tab: BrowserTab) {
  tab.type("Ingredient", "mir")
  tab.press("enter")
  tab.type("Amount", "1.5")
  tab.click("Sweetness")
}

test "a cook ticks their lists, asks, and then withdraws the question" with test_tabs {
  play(() => {
    (_, tab) = (stocked_desk(), joined("Ann").open_tab("/"))
    tab.click("Ask a question")
    type_question(tab)
    tab.type("What are you making?", "Teriyaki")
    tab.click("Tick what you have and avoid")
    for box in ["Have Sugar", "Have Sake", "Alcohol", "Avoid Honey", "Done"] { tab.click(box) }
    expect tab.texts(css(".has li")) == ["Sugar"]
    expect tab.texts(css(".avoids li")) == ["All alcohol", "Honey"]

    tab.click("Send to the editors")
    expect tab.is_visible("Instead of Mirin")
      and tab.is_visible("1.5 tbsp for sweetness, in Teriyaki")
    tab.click("Withdraw this question")
    tab.click("Withdraw")
    expect tab.is_visible("You haven't asked anything yet.")
  })
}

test "a question is asked once, whatever the network does" with test_tabs {
  play(() => {
    (_, ann) = (stocked_desk(), joined("Ann"))
    tab = ann.open_tab("/ask")
    type_question(tab)
    tab.set_network(each(:lost_request(1), :lost_reply(1), :repeat(5s)))
    tab.click("Send to the editors")
    wait(45s)
    expect ann.send(Server.questions.mine()).size == 1
  })
}

test "a cook can ask about an ingredient that isn't listed" with test_tabs {
  play(() => {
    (_, ann) = (stocked_desk(), joined("Ann"))
    _ = ann.send(new_question(Asked { ..about_mirin(), subject: :unlisted("MIRIN") }))
    tab = ann.open_tab("/ask")
    tab.click("It isn't on the list")
    tab.type("Ingredient", "Amazake")
    tab.click("Sweetness")
    tab.click("Send to the editors")
    tab.click("My questions")
    expect tab.texts(css(".question h2")) == ["Amazake", "Mirin"]
  })
}

test "a question that can't be answered as it stands is refused, with the reason" {
  play(() => {
    (_, ann) = (stocked_desk(), joined("Ann"))
    for (asked, reason) in [
      (asking_for(3, :g, :mirin, :sweetness), "Mirin is measured by spoon or ml."),
      (asking_for(3, :tbsp, :mirin, :other), "Tell us what it does in the dish."),
      (
        Asked { ..about_mirin(), subject: :listed("nonsense") },
        "That ingredient isn't on the list.",
      ),
    ] {
      expect ann.send(new_question(asked)) fails e and e.message == reason
    }
  })
}

test "only ten questions can wait, even if more are sent at once" {
  play(() => {
    (_, ann) = (stocked_desk(), joined("Ann"))
    replies = tasks.map_index(12, _ => ann.post_call(new_question(about_mirin())))
    expect replies.count(reply => reply.contains("You have 10 questions waiting.")) == 2
    _ = joined("Bo").send(new_question(about_mirin()))
  })
}

test "nobody else can open, repeat or withdraw a cook's question as their own" {
  play(() => {
    (eri, ann) = (stocked_desk(), joined("Ann"))
    id = ann.send(new_question(about_mirin()))
    for other in [eri, joined("Bo")] {
      expect other.send(Server.questions.mine()).is_empty()
      expect other.send(Server.questions.one(id)) fails e and e.kind is :not_found
      expect other.send(Server.questions.ask_again(id)) fails e and e.kind is :not_found
      expect other.send(Server.questions.withdraw(id)) fails e and e.kind is :not_found
    }
  })
}

test "a unit that's chosen before the ingredient is kept, even if it doesn't fit" with test_tabs {
  play(() => {
    (_, tab) = (stocked_desk(), joined("Ann").open_tab("/ask"))
    tab.type("Unit", "tsp")
    type_question(tab)
    expect tab.value("Unit") == "tsp"
    tab.type("Ingredient", "Kombu")
    expect tab.value("Unit") == "tsp" and tab.texts(css("select option")) == ["tsp", "g"]
  })
}

test "200 g of miso isn't sent as 200 tbsp" with test_tabs {
  play(() => {
    (_, ann) = (stocked_desk(), joined("Ann"))
    tab = ann.open_tab("/ask")
    tab.type("Amount", "200")
    tab.type("Unit", "g")
    tab.type("Ingredient", "White miso")
    tab.press("enter")
    tab.click("Seasoning")
    tab.click("Send to the editors")
    expect ann.send(Server.questions.mine()).map(it => it.asked.amount) == []
    expect tab.texts(css(".field-error")) == ["White miso is measured by spoon or ml."]

    tab.type("Unit", "ml")
    tab.click("Send to the editors")
    expect tab.is_visible("200 ml for seasoning")
  })
}

test "any answered question can be asked again, just as it was" (drawn: Asked, measure: Measure)
    with test_tabs {
  play(() => {
    (editor, ann) = (signed_in("admin"), joined("Ann"))
    kinako = editor.send(Server.ingredients.add(Ingredient { name: "Kinako", measure }))
    is_listed = drawn.subject is :listed(_) and drawn.amount.unit.measure == measure
    asked = Asked {
      ..drawn,
      subject: if is_listed { :listed(kinako) } else { :unlisted("Soybean flour") },
      details: "It's dusted on top.",
    }

    id = ann.send(new_question(asked, name: "Kinako"))
    if not is_listed { editor.send(new_choice(id, kinako, name: "Kinako")) }
    editor.send(explanation(editor, id))
    ann.open_tab("/questions/{id}").click("Ask again with my current lists")
    mine = ann.send(Server.questions.mine())
    expect mine.size == 2
    (again, first) = (mine[0], mine[1])
    expect again == OwnQuestion { ..first, id: again.id, asked_at: again.asked_at, answer: none }
  })
}

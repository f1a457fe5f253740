// An editor checks with a cook through the page.
import test_tabs { becomes_true, css }
import server/scenarios
import ../share/checking { Reply }
import ./main { play }
import ./pages { exchanges, pick_for_check, send_check }
import ./people { invited }
import ./questions
import ./replies
import ./scenes {
  asking_for, cook_with, do_you_have, drafted_for_ann, new_check, new_question, saying, sent_words,
  stocked_desk,
}

with scenarios, test_tabs

test "an editor checks for water, and the cook's Yes allows a draft" {
  play(() => {
    (eri, ann) = (stocked_desk(), cook_with("Ann", [:shiitake, :soy_sauce, :honey]))
    id = ann.send(new_question(asking_for(6, :tbsp, :mentsuyu, :seasoning)))
    desk = eri.open_tab("/desk/{id}")
    send_check(desk, "Ann", "water")
    expect exchanges(desk) == "Do you have Water?" and not desk.is_visible("Check with Ann first?")

    tab = ann.open_tab("/questions/{id}")
    tab.click("Do you have Water? Yes")
    tab.click("Send your reply")
    tab.click("My kitchen")
    expect tab.is_checked("Have Water")

    desk.visit("/desk")
    expect desk.texts(css("tbody .badge")) == ["Cook replied"]
    desk.click("Mentsuyu")
    expect exchanges(desk) == "Do you have Water? Yes"
    desk.click(
      "Make a draft of ⅜ piece Dried shiitake + 76 ml Water + 1 tbsp Soy sauce + 1 tsp Honey"
    )
    expect desk.texts(css(".method strong")).last()
      == "Replace the Mentsuyu with Dashi, Soy sauce and Mirin."
    desk.click("Approve and send")
    expect desk.is_visible("Use this instead") and exchanges(desk) == "Do you have Water? Yes"
  })
}

test "an editor asks about a job, and still sees the one that the cook first gave" {
  play(() => {
    (eri, cy) = (stocked_desk(), cook_with("Cy", [:sherry]))
    id = cy.send(new_question(asking_for(1, :tbsp, :sake, :seasoning)))
    desk = eri.open_tab("/desk/{id}")
    desk.click("Check with Cy first?")
    desk.type("Is it there for…?", "Aroma")
    desk.click("Send the check")
    desk.click("Nothing will work?")
    desk.type("Tell Cy why", "Nothing seasons like sake.")
    cy.send(Server.replies.send(id, 0, Reply { job: :yes }))
    expect becomes_true(15s, () => desk.is_visible("1 tbsp for aroma"))
    expect desk.is_visible("Cy first said seasoning, and then agreed that it's there for aroma.")

    // Words for the old job don't stay ready to send.
    desk.click("Nothing will work?")
    expect desk.value("Tell Cy why") == ""
    expect desk.has_text(css("main > .draft"), "Nothing seasons like sake.")
    desk.click("Make a draft of 1 tbsp Dry sherry")
    desk.click("Approve and send")
    expect cy.open_tab("/questions").is_visible("1 tbsp Dry sherry")
  })
}

test "an editor is told why a check is refused, is warned of its note, and can send and cancel it" {
  play(() => {
    (eri, _, id) = drafted_for_ann()
    desk = eri.open_tab("/desk/{id}")
    desk.click("Check with Ann first?")
    desk.click("Send the check")
    expect desk.has_text(css("main"), "Ask about an ingredient or a job, or write a note.")
    pick_for_check(desk, "honey")
    pick_for_check(desk, "dashi powder")
    desk.type("A note to Ann", "Or fish sauce?")
    warning = "The words of this check mention something that Ann avoids: Fish sauce."
    expect desk.texts(css(".alert")) == [warning]
    desk.click("Send the check")
    expect desk.texts(css(".field-error")) == ["The cook avoids Dashi powder."]

    desk.click("Remove: Dashi powder")
    desk.click("Send the check")
    expect exchanges(desk) == "Do you have Honey?" and desk.texts(css(".alert")) == [warning]
    desk.click("Cancel this check")
    expect desk.is_visible("Closed, and needs no reply")
    desk.click("Check with Ann first?")
    expect desk.value("A note to Ann") == "" and desk.count(css(".chip")) == 0
  })
}

test "a check isn't sent without an ingredient that was typed but not chosen" {
  play(() => {
    (eri, ann, id) = drafted_for_ann()
    desk = eri.open_tab("/desk/{id}")
    desk.click("Check with Ann first?")
    desk.type("Do you have…?", "Honey")
    desk.type("A note to Ann", "Any kind.")
    desk.click("Send the check")
    expect desk.texts(css(".field-error")) == ["Choose an ingredient from the list, or clear this."]
    expect ann.send(Server.questions.one(id)).checks == []
    pick_for_check(desk, "hon")
    desk.click("Send the check")
    expect exchanges(desk) == "Do you have Honey?"
  })
}

test "an answer that was being written when the cook replied is stopped once, and keeps its words" {
  play(() => {
    ((eri, ann, id), (ken, _)) = (drafted_for_ann(), invited("Ken", :editor))
    ken.send(new_check(ken, id, do_you_have([:honey])))
    desk = eri.open_tab("/desk/{id}")
    (field, button) =
      each(("A word to Ann", "Approve and send"), ("Tell Ann why", "Send without a substitution"))
    desk.click("Nothing will work?")
    desk.type(field, "Good luck!")
    ann.send(Server.replies.send(id, 0, saying([(:honey, :no)])))
    if each(true, false) { expect becomes_true(15s, () => desk.is_visible("Replied")) }

    desk.click(button)
    expect ann.send(Server.questions.one(id)).answer is none and desk.is_visible("Replied")
    desk.click(button)
    expect sent_words(ann, id) == "Good luck!"
  })
}

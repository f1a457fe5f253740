// A cook reads a check, and replies to it, through the page.
import test_tabs { becomes_true, css }
import server/scenarios
import ../share/checking { Inquiry }
import ./checks
import ./kitchen
import ./main { play }
import ./pages { exchanges }
import ./questions
import ./replies
import ./starter/foods { Food }
import ./scenes {
  asking_for, cook_with, do_you_have, drafted_for_ann, explanation, new_check, new_question,
  new_tick, saying, stocked_desk,
}

with scenarios, test_tabs

test "a cook has to say Yes or No to everything, and then reads back their reply" {
  play(() => {
    (eri, ann, id) = drafted_for_ann()
    eri.send(new_check(eri, id, Inquiry { ..do_you_have([:honey, :sherry]), job: :aroma }))
    tab = ann.open_tab("/questions")
    expect tab.is_visible("Needs your reply") and not tab.is_visible("With the editors")
    tab.click(css(".question"))
    expect tab.is_visible("A check from Eri") and not tab.has_text(css("main"), "White wine")
    tab.click("Do you have Honey? No")
    tab.click("Is it there for aroma? Yes")
    tab.click("Send your reply")
    expect tab.count(css(".field-error")) == 1 and tab.is_visible("Waiting for a reply")

    tab.click("Do you have Dry sherry? Yes")
    tab.type("Your reply", "It's a fino.")
    tab.set_network(each(:ok, :lost_reply(1)))
    tab.click("Send your reply")
    expect becomes_true(45s, () => tab.is_visible("Your reply has been sent."))
    expect exchanges(tab)
      == "Do you have Honey? No Do you have Dry sherry? Yes Is it there for aroma? Yes"
    expect tab.is_visible("It's a fino.") and tab.is_visible("3 tbsp for aroma")
    expect tab.is_visible("You first said sweetness, and then agreed that it's there for aroma.")
    expect ann.send(Server.kitchen.mine()).has == ["wine", "water", "sugar", "sherry"]
    tab.click("My questions")
    expect tab.is_visible("With the editors") and not tab.is_visible("Needs your reply")
  })
}

test "an ingredient that the cook has come to avoid is marked, isn't asked, and is warned of" {
  play(() => {
    (eri, flo) = (stocked_desk(), cook_with("Flo", []))
    id = flo.send(new_question(asking_for(2, :tbsp, :nerigoma, :richness)))
    inquiry = do_you_have(each([Food.tahini, :peanut_butter], [Food.peanut_butter, :tahini]))
    eri.send(new_check(eri, id, Inquiry { ..inquiry, note: "Smooth peanut butter is fine." }))
    tab = flo.open_tab("/questions/{id}")
    tab.click("Do you have Peanut butter? Yes")
    expect tab.count(css(".alert")) == 0
    flo.send(new_tick(:avoids_kind(:peanuts), true))
    expect becomes_true(15s, () => tab.texts(css("legend")) == ["Do you have Tahini?"])
    expect tab.texts(css(".not-asked > span")) == ["Peanut butter", "Avoided, so not asked"]
    warning = "The words of this check mention something that you avoid: Peanut butter."
    expect tab.texts(css(".alert")) == [warning]

    tab.click("Do you have Tahini? Yes")
    tab.click("Send your reply")
    expect flo.send(Server.kitchen.mine()).has == ["tahini"]
    expect tab.texts(css(".alert")) == [warning]
    flo.send(new_tick(:avoids_kind(:peanuts), false))
    tab.reload()
    expect exchanges(tab).contains("Peanut butter Avoided, so not asked")
  })
}

test "a reply from a page that still shows a closed check is refused, and ticks nothing" {
  play(() => {
    (eri, gus) = (stocked_desk(), cook_with("Gus", []))
    id = gus.send(new_question(asking_for(1, :tsp, :wasabi, :heat)))
    eri.send(new_check(eri, id, do_you_have([:horseradish])))
    tab = gus.open_tab("/questions/{id}")
    tab.click("Do you have Horseradish? Yes")
    tab.set_network(:late_request(2s))
    tab.click("Send your reply")
    eri.send(Server.checks.cancel(id, 0))
    eri.send(new_check(eri, id, do_you_have([:chili])))
    tab.set_network(:ok)
    expect becomes_true(15s, () => tab.has_text(css("body"), "so nothing was saved."))
    expect not tab.is_checked("Do you have Chili flakes? Yes")

    eri.send(explanation(eri, id))
    expect gus.send(Server.replies.send(id, 1, saying([(:chili, :yes)]))) fails e
      and e.message.contains("needs no reply")
    expect gus.send(Server.kitchen.mine()).has == []
    tab.reload()
    expect exchanges(tab) == "Do you have Horseradish? Do you have Chili flakes?"
    expect tab.texts(css(".check .status")) == List.filled(2, Text("Closed, and needs no reply"))
    expect not tab.is_visible("Send your reply")
  })
}

test "a Yes that was never sent doesn't come back as a Yes to a newer check" {
  play(() => {
    (eri, ann, id) = drafted_for_ann()
    eri.send(new_check(eri, id, Inquiry { ..do_you_have([:honey]), job: :aroma }))
    tab = ann.open_tab("/questions/{id}")
    tab.click("Do you have Honey? Yes")
    tab.click("Is it there for aroma? Yes")
    eri.send(Server.checks.cancel(id, 0))
    eri.send(new_check(eri, id, Inquiry { ..do_you_have([:sake]), job: :heat }))
    if each(true, false) { tab.reload() }
    expect becomes_true(15s, () => tab.is_visible("Do you have Sake? Yes"))
    expect not tab.is_checked("Do you have Sake? Yes")
    expect not tab.is_checked("Is it there for heat? Yes")
  })
}

test "a check that's only a note needs words, and its question can still be withdrawn" {
  play(() => {
    (eri, ann, id) = drafted_for_ann()
    eri.send(new_check(eri, id, Inquiry { note: "What does the packet say?" }))
    tab = ann.open_tab("/questions/{id}")
    tab.type("Your reply", " ")
    tab.click("Send your reply")
    expect tab.texts(css(".field-error")) == ["Write your reply."]
    tab.click("Withdraw this question")
    tab.click("Withdraw")
    expect ann.send(Server.questions.mine()) == []
  })
}

// An editor sends an out-of-date draft with one press, through the page.
import test_tabs { BrowserTab, becomes_true, css, role }
import server/scenarios { checkpoint, wait }
import ./drafts
import ./main { play }
import ./people { invited }
import ./questions
import ./replies
import ./scenes {
  about_mirin, asking_for, cook_with, do_you_have, drafted, drafted_for_ann, new_check,
  new_question, new_tick, one_press, saying, sent_totals, sent_words, stocked_desk, substitution_id,
  tick_salt,
}

with scenarios, test_tabs

const button = "Make it again and send"
const both: List<Text> = ["Make it again", button]

fn offered(tab: BrowserTab) -> List<Text> { both.filter(label => tab.is_visible(label)) }

test "a Yes on one question outdates another's draft, which one press then sends" {
  play(() => {
    (eri, ann) = (stocked_desk(), cook_with("Ann", [:sake, :sugar]))
    mirin = drafted(eri, ann, asking_for(1, :tbsp, :mirin, :sweetness))
    wasabi = ann.send(new_question(asking_for(1, :tsp, :wasabi, :heat)))
    eri.send(new_check(eri, wasabi, do_you_have([:horseradish])))
    tab = eri.open_tab("/desk/{mirin}")
    expect offered(tab) == []
    ann.send(Server.replies.send(wasabi, 0, saying([(:horseradish, :yes)])))
    expect becomes_true(15s, () => offered(tab) == both)

    tab.type("A word to Ann", "Enjoy!")
    tab.set_network(each(:ok, :lost_reply(1)))
    tab.click(button)
    expect becomes_true(45s, () => tab.is_visible("Your answer has been sent."))
    anns = ann.open_tab("/questions/{mirin}")
    expect anns.texts(css(".totals dt")) == ["Sake", "Sugar"]
    expect anns.texts(css(".totals dd")) == ["1 tbsp", "1 tsp"] and anns.is_visible("Enjoy!")
    tab.visit("/desk")
    tab.click("Answered")
    expect tab.texts(css("tbody a")) == ["Mirin"]
  })
}

test "a swap that was turned down stays turned down" {
  play(() => {
    (eri, cy) =
      (stocked_desk(), cook_with("Cy", [:dashi, :soy_sauce, :sake, :sugar, :honey, :water]))
    id = drafted(eri, cy, asking_for(6, :tbsp, :mentsuyu, :seasoning))
    tab = eri.open_tab("/desk/{id}")
    expect tab.texts(css(".totals dt")) == ["Dashi", "Soy sauce", "Sake", "Sugar"]
    tab.click("Try another swap for Mirin")
    tick_salt(cy)
    expect becomes_true(15s, () => offered(tab) == both)
    tab.click(button)
    expect sent_totals(cy, id) == "4 tbsp Dashi, 1 tbsp Soy sauce, 1 tsp Honey, 2 tsp Water"
  })
}

test "a press for a draft that can no longer be made is refused, and the draft and words stay" {
  play(() => {
    (eri, di) = (stocked_desk(), cook_with("Di", [:sherry]))
    (id, since) = (drafted(eri, di, asking_for(1, :tbsp, :sake, :aroma)), checkpoint())
    tick_salt(di)
    tab = eri.open_tab("/desk/{id}")
    tab.type("A word to Di", "Good luck")
    tab.set_network(:late_request(2s))
    tab.click(button)
    di.send(new_tick(:has("sherry"), false))
    tab.set_network(:ok)
    expect becomes_true(15s, () => tab.is_visible("That can't be made from what this cook has."))
    wait(1m)
    expect di.send(Server.questions.one(id)).answer is none
    expect since.outgoing_calls("MAIL Di@example.com").is_empty()
    expect tab.texts(css(".totals dt, .totals dd")) == ["Dry sherry", "1 tbsp"]
    expect tab.value("A word to Di") == "Good luck" and offered(tab) == []
  })
}

test "a press that's overtaken by an answer or a withdrawal is refused, with the reason" {
  play(() => {
    ((eri, ann, id), (ken, _)) = (drafted_for_ann(), invited("Ken", :editor))
    tick_salt(ann)
    (tab, is_withdrawn) = (eri.open_tab("/desk/{id}"), each(false, true))
    tab.set_network(:late_request(2s))
    tab.click(button)
    if is_withdrawn {
      ann.send(Server.questions.withdraw(id))
    } else {
      expect ken.send(one_press(ken, id))
    }

    tab.set_network(:ok)
    wait(15s)
    reason = if is_withdrawn { "has been withdrawn." } else { "has already been answered." }
    expect tab.has_text(css("body"), reason) and not tab.is_visible("Your answer has been sent.")
    expect ann.send(Server.questions.mine()).all(it => it.answer?.editor == "Ken")
  })
}

test "a draft that comes out differently keeps its words, and its notice goes once it's sent" {
  play(() => {
    (eri, ann, id) = drafted_for_ann()
    ann.send(new_tick(:has("sake"), true))
    tab = eri.open_tab("/desk/{id}")
    tab.type("A word to Ann", "Simmer it well.")
    tab.click(button)
    expect tab.has_text(css("body"), "The draft came out differently, so it wasn't sent.")
    expect not tab.is_visible("Your answer has been sent.") and sent_totals(ann, id) is none
    expect tab.texts(css(".totals dt")) == ["Sake", "Sugar"] and offered(tab) == []
    match each("reload", "back", "stay") {
      "reload" => tab.reload()
      "back" => {
        tab.click("Substitutions")
        tab.back()
      }
      else => {}
    }

    expect tab.value(role(:field, "A word to Ann")) == "Simmer it well."
    tab.click("Approve and send")
    expect sent_totals(ann, id) == "3 tbsp Sake, 1 tbsp Sugar"
    expect sent_words(ann, id) == "Simmer it well."
    expect tab.is_visible("Your answer has been sent.")
    expect not tab.has_text(css("body"), "wasn't sent")
  })
}

test "the notice of a different draft goes when that's out of date too, and the words stay" {
  play(() => {
    (eri, ann, id) = drafted_for_ann()
    ann.send(new_tick(:has("sake"), true))
    tab = eri.open_tab("/desk/{id}")
    tab.type("A word to Ann", "Simmer it well.")
    tab.click(button)
    expect tab.has_text(css("body"), "came out differently")
    tick_salt(ann)
    expect becomes_true(15s, () => offered(tab) == both)
    expect not tab.has_text(css("body"), "came out differently")
    tab.click(button)
    expect sent_totals(ann, id) == "3 tbsp Sake, 1 tbsp Sugar"
    expect sent_words(ann, id) == "Simmer it well."
  })
}

test "the press is stopped once after a reply, even if it's the reply that brought the button" {
  play(() => {
    (eri, ann, id) = drafted_for_ann()
    eri.send(new_check(eri, id, do_you_have([:honey])))
    if each(false, true) { tick_salt(ann) }
    tab = eri.open_tab("/desk/{id}")
    tab.type("A word to Ann", "Good luck!")
    ann.send(Server.replies.send(id, 0, saying([(:honey, :yes)])))
    expect becomes_true(15s, () => tab.is_visible("Replied") and offered(tab) == both)
    tab.click(button)
    expect sent_totals(ann, id) is none and tab.has_text(css("body"), "has changed since")
    tab.click(button)
    expect sent_words(ann, id) == "Good luck!"
  })
}

test "the press is stopped once if a colleague has replaced the draft on the screen" {
  play(() => {
    (eri, (ken, _)) = (stocked_desk(), invited("Ken", :editor))
    ann = cook_with("Ann", [:sake, :sugar, :honey, :water])
    id = drafted(eri, ann, about_mirin())
    tab = eri.open_tab("/desk/{id}")
    ken.send(Server.drafts.make(id, substitution_id(ken, :mirin, :honey), []))
    tick_salt(ann)
    expect becomes_true(15s, () => tab.is_visible("Made by Ken") and offered(tab) == both)
    tab.click(button)
    expect sent_totals(ann, id) is none and tab.has_text(css("body"), "has changed since")
    tab.click(button)
    expect sent_totals(ann, id) == "1 tbsp Honey, 2 tbsp Water"
  })
}

test "words that are too long are refused at their field" {
  set_time_limit(2m)
  play(() => {
    (eri, ann, id) = drafted_for_ann()
    tick_salt(ann)
    tab = eri.open_tab("/desk/{id}")
    tab.type("A word to Ann", "a".repeat(1_001))
    tab.click(button)
    expect tab.texts(css(".field-error")) == ["Keep this to 1,000 characters."]
    expect sent_totals(ann, id) is none and offered(tab) == both
  })
}

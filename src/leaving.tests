// What becomes of an editor's unsent words when they leave a question's page and come back.
import test_tabs { BrowserTab, css }
import server/scenarios { TestClient, checkpoint, wait }
import ./main { play }
import ./questions
import ./remaking { sent_totals }
import ./replies
import ./scenes { asking_for, cook_with, drafted_for_ann, saying, stocked_desk }

with scenarios, test_tabs

fn send_check(tab: BrowserTab, cook: Str, ingredient: Str) {
  tab.click("Check with {cook} first?")
  tab.type("Do you have…?", ingredient)
  tab.press("enter")
  tab.click("Send the check")
}

fn sent_words(cook: TestClient, id: Str) -> Text? {
  cook.send(Server.questions.one(id)).answer?.message
}

fn is_told_why(tab: BrowserTab) -> Bool {
  tab.is_visible("The cook has replied since you began. Your answer wasn't sent.")
    or tab.has_text(css(".form-error"), "has changed since you opened it")
}

test "words from before a reply are stopped once, though the editor went to the desk" {
  play(() => {
    (eri, ann, id) = drafted_for_ann()
    (tab, has_typed) = (eri.open_tab("/desk/{id}"), each(true, false))
    send_check(tab, "Ann", "honey")
    if has_typed { tab.type("A word to Ann", "Pity you have no honey.") }
    tab.click("Desk")
    has_honey = each(true, false)
    ann.send(Server.replies.send(id, 0, saying([(:honey, if has_honey { :yes } else { :no })])))
    wait(5s)
    if each(true, false) { tab.click("Mirin") } else { tab.back() }
    wait(5s)

    button = if has_honey { "Make it again and send" } else { "Approve and send" }
    if has_typed {
      tab.click(button)
      expect sent_words(ann, id) is none and is_told_why(tab)
      expect tab.value("A word to Ann") == "Pity you have no honey."
    }

    tab.type("A word to Ann", "Enjoy!")
    tab.click(button)
    expect sent_totals(ann, id) == "2 tbsp White wine, 1 tbsp Water, 1 tbsp Sugar"
    expect sent_words(ann, id) == "Enjoy!"
  })
}

test "an answer in words from before a reply is stopped once, however often it's reloaded" {
  play(() => {
    (eri, bo) = (stocked_desk(), cook_with("Bo", []))
    id = bo.send(Server.questions.ask(asking_for(1, :tsp, :wasabi, :heat)))
    (tab, words) = (eri.open_tab("/desk/{id}"), "Nothing you have will do.")
    send_check(tab, "Bo", "horseradish")
    tab.click("Nothing will work?")
    tab.type("Tell Bo why", words)
    bo.send(Server.replies.send(id, 0, saying([(:horseradish, :yes)])))
    wait(1m)
    since = checkpoint()
    for _ in 0..each(1, 2) { tab.reload() }
    tab.click("Nothing will work?")
    tab.click("Send without a substitution")
    wait(1m)
    expect sent_words(bo, id) is none and since.outgoing_calls("MAIL Bo@example.com").is_empty()
    expect tab.value("Tell Bo why") == words and is_told_why(tab)

    tab.reload()
    tab.click("Nothing will work?")
    tab.click("Send without a substitution")
    expect sent_words(bo, id) == words
  })
}

// What becomes of an editor's unsent words when they leave a question's page and come back.
import test_tabs { BrowserTab, css, role }
import server/scenarios { TestClient, checkpoint, wait }
import ../share/amounts { Amount }
import ../share/checking { Inquiry, Reply }
import ../share/recipes { Job }
import ./account { sign_in_by_form }
import ./bench
import ./main { play }
import ./pages { send_check }
import ./people { invited }
import ./questions
import ./replies
import ./scenes {
  asking_for, cook_with, do_you_have, drafted, drafted_for_ann, identified_for_ann, new_check,
  new_choice, new_draft, new_question, new_tick, saying, sent_totals, sent_words, stocked_desk,
  tick_salt,
}

with scenarios, test_tabs

fn is_on_device(tab: BrowserTab, words: Str) -> Bool {
  tab.stored_keys(:unsent).any(key => tab.stored(:unsent, key)?.contains(words) == true)
}

fn is_told_why(tab: BrowserTab) -> Bool {
  tab.is_visible("The cook has replied since you began. Your answer wasn't sent.")
    or tab.has_text(css(".form-error"), "has changed since you opened it")
}

test "words from before a reply are stopped once, though the editor went to the desk" {
  play(() => {
    (eri, ann, id) = drafted_for_ann()
    (tab, has_typed) = (eri.open_tab("/desk/{id}"), each(true, false))
    send_check(tab, "Ann", "honey")
    if has_typed { tab.type("A word to Ann", "Pity you have no honey.") }
    tab.click("Desk")
    has_honey = each(true, false)
    ann.send(Server.replies.send(id, 0, saying([(:honey, if has_honey { :yes } else { :no })])))
    wait(5s)
    if each(true, false) { tab.click("Mirin") } else { tab.back() }
    wait(5s)

    button = if has_honey { "Make it again and send" } else { "Approve and send" }
    if has_typed {
      tab.click(button)
      expect sent_words(ann, id) is none and is_told_why(tab)
      expect tab.value("A word to Ann") == "Pity you have no honey."
    }

    tab.type("A word to Ann", "Enjoy!")
    tab.click(button)
    expect sent_totals(ann, id) == "2 tbsp White wine, 1 tbsp Water, 1 tbsp Sugar"
    expect sent_words(ann, id) == "Enjoy!"
  })
}

test "an answer in words from before a reply is stopped once, however often it's reloaded" {
  play(() => {
    (eri, bo) = (stocked_desk(), cook_with("Bo", []))
    id = bo.send(new_question(asking_for(1, :tsp, :wasabi, :heat)))
    (tab, words) = (eri.open_tab("/desk/{id}"), "Nothing you have will do.")
    send_check(tab, "Bo", "horseradish")
    tab.click("Nothing will work?")
    tab.type("Tell Bo why", words)
    bo.send(Server.replies.send(id, 0, saying([(:horseradish, :yes)])))
    wait(1m)
    since = checkpoint()
    for _ in 0..each(1, 2) { tab.reload() }
    tab.click("Nothing will work?")
    tab.click("Send without a substitution")
    wait(1m)
    expect sent_words(bo, id) is none and since.outgoing_calls("MAIL Bo@example.com").is_empty()
    expect tab.value("Tell Bo why") == words and is_told_why(tab)

    tab.reload()
    tab.click("Nothing will work?")
    tab.click("Send without a substitution")
    expect sent_words(bo, id) == words
  })
}

test "words that were erased before a reply stop nothing, but rewriting them after it is no way past" {
  play(() => {
    (eri, ann, id) = drafted_for_ann()
    eri.send(new_check(eri, id, Inquiry { note: "Which dish?" }))
    (tab, is_erased_first) = (eri.open_tab("/desk/{id}"), each(true, false))
    tab.type("A word to Ann", "Early words")
    if is_erased_first { tab.type("A word to Ann", "") }
    ann.send(Server.replies.send(id, 0, Reply { words: "Teriyaki" }))
    tab.reload()
    tab.type("A word to Ann", "")
    tab.type("A word to Ann", "Enjoy!")
    tab.click("Approve and send")
    expect (sent_words(ann, id) == "Enjoy!") == is_erased_first
  })
}

test "being stopped in one tab doesn't let another tab's words past" {
  play(() => {
    (eri, ann, id) = drafted_for_ann()
    eri.send(new_check(eri, id, Inquiry { note: "Which dish?" }))
    tabs = [eri.open_tab("/desk/{id}"), eri.open_tab("/desk/{id}")]
    for i, tab in tabs { tab.type("A word to Ann", "Words {i}") }
    ann.send(Server.replies.send(id, 0, Reply { words: "Teriyaki" }))
    for i, tab in tabs {
      tab.reload()
      tab.click("Approve and send")
      expect sent_words(ann, id) is none and tab.value("A word to Ann") == "Words {i}"
    }
  })
}

test "words don't stay on the device once they're sent, or once the editor signs out" {
  play(() => {
    (eri, _, id) = drafted_for_ann()
    tab = eri.open_tab("/desk/{id}")
    tab.type("A word to Ann", "Early words")
    wait(5s)
    expect is_on_device(tab, "Early words")
    if each(true, false) {
      tab.click("Approve and send")
    } else {
      tab.click("Account menu")
      tab.click("Sign out")
      sign_in_by_form(tab, "eri", "a-password")
    }

    wait(5s)
    expect not is_on_device(tab, "Early words")
  })
}

test "words from before a reply stop nothing once they're discarded" {
  play(() => {
    (eri, ann, id) = drafted_for_ann()
    tab = eri.open_tab("/desk/{id}")
    send_check(tab, "Ann", "honey")
    tab.type("A word to Ann", "Pity.")
    ann.send(Server.replies.send(id, 0, saying([(:honey, :no)])))
    tab.reload()
    tab.click("Discard")
    expect tab.value("A word to Ann") == ""
    tab.click("Approve and send")
    expect sent_words(ann, id) == ""
  })
}

test "words under a draft aren't sent with an answer in words, and are quoted until discarded" {
  play(() => {
    (eri, ann, id) = drafted_for_ann()
    tab = eri.open_tab("/desk/{id}")
    tab.type("A word to Ann", "Enjoy!")
    tab.click("Nothing will work?")
    tab.type("Tell Ann why", "Sorry.")
    tab.click("Send without a substitution")
    anns = ann.open_tab("/questions/{id}")
    expect anns.is_visible("Sorry.") and not anns.has_text(css("body"), "Enjoy!")
    expect tab.has_text(css("main > .draft"), "Enjoy!")
    tab.reload()
    expect tab.has_text(css("main > .draft"), "Enjoy!")
    tab.click("Discard")
    tab.reload()
    expect not tab.has_text(css("body"), "Enjoy!")
  })
}

// What an earlier release left on a device, for words that were typed before any reply. ID stands
// for the question's id, and NAME for the form's.
const kept_words = `{"id":"827998e0-62a5-4361-bb8c-054b779ed814","place":"/desk/ID#NAME 0 0","path":"/desk/ID","key":"0 0[]","presets":[],"changes":[[["text"],"{\"kind\":\"text\",\"isOptional\":false,\"names\":[],\"parts\":[],\"rowKey\":null,\"hasPassword\":false}",[0,"","",null,false,[]],[0,"Early words","Early words",null,false,[]]],[["begun_at"],"{\"kind\":\"number\",\"isOptional\":true,\"names\":[],\"parts\":[],\"rowKey\":null,\"hasPassword\":false}",[5,"","",null,false,[]],[1,"0","0",null,false,[]]]],"fields":{"text":[{"label":"A word to Ann","text":"Early words"}]},"changedAt":1803891600423}`

test "words that an earlier release kept on the device come back, and are stopped after a reply" {
  play(() => {
    (eri, ann, id) = drafted_for_ann()
    (press, name) = each((Press.approve, "message"), (Press.explain, "reason"))
    eri.send(new_check(eri, id, Inquiry { note: "Which dish?" }))
    ann.send(Server.replies.send(id, 0, Reply { words: "Teriyaki" }))
    tab = eri.open_tab("/desk")
    kept = kept_words.replace("ID", id).replace("NAME", name)
    tab.store(:unsent, "stet-draft/827998e0-62a5-4361-bb8c-054b779ed814", kept)
    tab.visit("/desk/{id}")
    press.unfold(tab)
    expect tab.value(role(:field, press.field)) == "Early words"
    tab.click(press.button)
    expect sent_words(ann, id) is none and is_told_why(tab)
    tab.click(press.button)
    expect sent_words(ann, id) == "Early words"
  })
}

test "a reason of spaces alone is refused at its field" {
  play(() => {
    (eri, ann, id) = drafted_for_ann()
    tab = eri.open_tab("/desk/{id}")
    tab.click("Nothing will work?")
    tab.type("Tell Ann why", "  ")
    tab.click("Send without a substitution")
    expect sent_words(ann, id) is none and tab.attribute("Tell Ann why", "aria-invalid") == "true"
  })
}

test "the reason for stopping a press is in sight, though the button is far from the words" {
  play(() => {
    (eri, ann, id) = drafted_for_ann()
    eri.send(new_check(eri, id, do_you_have([:honey])))
    tab = eri.open_tab("/desk/{id}")
    tab.resize(390, 600)
    tab.type("A word to Ann", "Pity you have no honey.")
    ann.send(Server.replies.send(id, 0, saying([(:honey, :yes)])))
    tab.reload()
    tab.click("Make it again and send")
    wait(2s)
    reason = tab.bounding_box(css(".form-error"))
    expect 60.0 <= reason.y and reason.y + reason.height <= 540.0
  })
}

type Way = stay | reload | back | link | reopen
type News = nothing | reply | new_job | correction

// The editor is away in this way while the news comes.
data Absence { way: Way, news: News }

type Absences = List<Absence> where 2 <= it.size <= 4

table Press | button: Str                   | field: Str      | fold: Str? {
  approve   | "Approve and send"            | "A word to Ann" | none
  remake    | "Make it again and send"      | "A word to Ann" | none
  explain   | "Send without a substitution" | "Tell Ann why"  | "Nothing will work?"
  check     | "Send the check"              | "A note to Ann" | "Check with Ann first?"
}

fn Press.unfold(self, tab: BrowserTab) {
  if @fold is some(fold) and not tab.is_visible(role(:field, @field)) { tab.click(fold) }
}

// The question is left with a draft. A correction is changed back, so that only its count shows it.
fn News.happen(self, ken: TestClient, ann: TestClient, id: Text) {
  before = ken.send(Server.bench.open(id))
  other_job: Job = if before.asked.job is :coating { :thickening } else { :coating }
  match self {
    :nothing => return
    :reply | :new_job => {
      ken.send(new_check(ken, id, Inquiry { job: other_job }))
      reply = Reply { job: if self is :new_job { :yes } else { :no } }
      ann.send(Server.replies.send(id, before.checks.size, reply))
      if self is :reply { return }
    }
    :correction => {
      for choice in ["kuzu", "katakuriko"] { ken.send(new_choice(id, choice)) }
    }
  }

  ken.send(new_draft(ken, id))
}

// Returns the tab that the editor ends up in.
fn Way.follow(self, editor: TestClient, tab: BrowserTab, id: Str, meanwhile: fn()) -> BrowserTab {
  if self is :back | :link { tab.click("Desk") }
  if self is :reopen { tab.close() }
  meanwhile()
  wait(5s)
  match self {
    :stay => {}
    :reload => tab.reload()
    :back => tab.back()
    :link => tab.click(css("a[href='/desk/{id}']"))
    :reopen => return editor.open_tab("/desk/{id}")
  }

  copy tab
}

fn expect_as_if_they_had_stayed(press: Press, absences: [Absence]) {
  play(() => {
    (eri, ann, id) = identified_for_ann(Amount { number: 1, unit: :tbsp })
    (ken, _) = invited("Ken", :editor)
    var tab = eri.open_tab("/desk/{id}")
    press.unfold(tab)
    tab.type(press.field, "Early words")
    var are_cleared = false
    for absence in absences {
      tab = absence.way.follow(eri, tab, id, () => absence.news.happen(ken, ann, id))
      wait(5s)
      press.unfold(tab)
      if absence.news is :new_job | :correction or (press is :check and absence.news is :reply) {
        // A check's note is quoted as the news comes, and a reload then clears that notice.
        is_quoted = not are_cleared and not (press is :check and absence.way is :reload)
        if is_quoted { expect tab.has_text(css("body"), "Early words") }
        are_cleared = true
      }

      expect tab.value(role(:field, press.field)) == if are_cleared { "" } else { "Early words" }
    }

    if are_cleared { return }
    if press is :remake {
      tick_salt(ann)
      wait(5s)
    }

    if absences.any(it => it.news is :reply) {
      tab.click(press.button)
      expect sent_words(ann, id) is none and is_told_why(tab)
      expect tab.value(role(:field, press.field)) == "Early words"
    }

    tab.click(press.button)
    shown = ann.send(Server.questions.one(id))
    expect (shown.answer?.message else shown.checks.last()?.inquiry.note else "") == "Early words"
  })
}

test "no way of leaving gets words past any news, whichever button would send them" {
  set_time_limit(2m)
  absence = Absence { way: each(Way.all), news: each(News.all) }
  expect_as_if_they_had_stayed(each(Press.all), [absence])
}

test "nor does leaving several times" (press: Press, absences: Absences) {
  set_time_limit(2m)
  expect_as_if_they_had_stayed(press, absences)
}

// Each thing that an editor can press in a draft's card, and that leaves its words unsent.
type Detour = remade | swapped | came_out_differently | refused | offline

fn Detour.follow(self, tab: BrowserTab, cy: TestClient) {
  if self is :came_out_differently { cy.send(new_tick(:has("mirin"), true)) }
  if self is :remade | :refused | :offline { tick_salt(cy) }
  wait(5s)
  if self is :refused { tab.set_network(:late_request(2s)) }
  if self is :offline { tab.set_network(:offline) }
  tab.click(match self {
    :remade => "Make it again"
    :swapped => "Try another swap for Mirin"
    :came_out_differently | :refused | :offline => "Make it again and send"
  })

  if self is :refused { cy.send(new_tick(:avoids("ketchup"), true)) }
  if self is :offline { wait(1m) }
  tab.set_network(:ok)
  wait(if self is :came_out_differently { 1s } else { 1m })
}

test "words stay until they're sent, and then nothing says that they weren't" {
  set_time_limit(2m)
  play(() => {
    (eri, cy) =
      (stocked_desk(), cook_with("Cy", [:dashi, :soy_sauce, :sake, :sugar, :honey, :water]))
    id = drafted(eri, cy, asking_for(6, :tbsp, :mentsuyu, :seasoning))
    var tab = eri.open_tab("/desk/{id}")
    tab.type("A word to Cy", "No ketchup!")
    each(Detour.all).follow(tab, cy)
    tab = each(Way.all).follow(eri, tab, id, () => {})
    wait(1s)
    expect sent_words(cy, id) is none and tab.value(role(:field, "A word to Cy")) == "No ketchup!"

    is_current = tab.is_enabled("Approve and send")
    tab.click(if is_current { "Approve and send" } else { "Make it again and send" })
    expect sent_words(cy, id) == "No ketchup!" and tab.is_visible("Your answer has been sent.")
    for doubt in ["wasn't sent", "Nothing was sent", "been saved"] {
      expect not tab.has_text(css("body"), doubt)
    }
  })
}

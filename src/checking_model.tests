// Compares checks and replies with a plain model of the rules, and races them against each other.
import extra/data_table { Query }
import server/scenarios { TestClient }
import ../share/checking { Inquiry, Reply, Stocked, Verdict }
import ../share/recipes { Job }
import ./checks
import ./desk { Pile }
import ./drafts
import ./kitchen
import ./main { play }
import ./people { invited }
import ./questions
import ./replies
import ./scenes {
  approval, asking_for, cook_with, do_you_have, drafted_for_ann, expect_one_winner, explanation,
  new_check, new_draft, new_question, new_tick, one_press, saying, stocked_desk,
}

with scenarios

type Staple = honey | salt | lemon
type Purpose = thickening | coating

// `is_late` aims at the check before the latest one.
type Step =
  | have(Staple, Bool)
  | avoid(Staple, Bool)
  | ask(first: Staple?, second: Staple?, job: Purpose?)
  | cancel(is_late: Bool)
  | reply(has: Bool, agrees: Bool, has_words: Bool, is_late: Bool)
  | draft

type Steps = List<Step> where it.size <= 30

type Model {
  has: Set<Text> = Set.of([Text("cornstarch")]),
  avoids: Set<Text> = Set(),
  job: Job = :thickening,
  sent: Int = 0,
  open: Inquiry? = none,
  is_replied: Bool = false,
  draft_is_current: Bool? = none,
}

fn Model.tick(edit self, id: Text, is_had: Bool) {
  if @has.has(id) == is_had { return }
  if is_had { @has.add(id) } else { @has.swap_remove(id) }
  @draft_is_current = @draft_is_current.map(_ => false)
}

fn Model.play(edit self, eri: TestClient, di: TestClient, id: Text, step: Step) {
  match step {
    :have(staple, is_had) => {
      di.send(new_tick(:has(staple.name), is_had))
      @tick(staple.name, is_had)
    }
    :avoid(staple, is_avoided) => {
      di.send(new_tick(:avoids(staple.name), is_avoided))
      is_change = if is_avoided {
        @avoids.add(staple.name)
      } else {
        @avoids.swap_remove(staple.name)
      }

      if is_change { @draft_is_current = @draft_is_current.map(_ => false) }
    }
    :ask(first, second, purpose) => {
      ingredients = [first, second].filter_map(it => it.map(staple => Text(staple.name)))
      inquiry = Inquiry { ingredients, job: Job.from_name(purpose?.name else ""), note: "Well?" }
      is_allowed = @open is none
        and (first is none or first != second)
        and ingredients.all(it => not @has.has(it) and not @avoids.has(it))
        and inquiry.job != @job
      expect (eri.post_call(new_check(eri, id, inquiry)).status() == 200) == is_allowed
      if is_allowed { (@sent, @open, @is_replied) = (@sent + 1, inquiry, false) }
    }
    :cancel(is_late) => {
      status = eri.post_call(Server.checks.cancel(id, @sent - if is_late { 2 } else { 1 })).status()
      expect (status == 200) == (@open is not none and not is_late)
      if not is_late { @open = none }
    }
    :reply(has, agrees, has_words, is_late) => {
      inquiry = copy (@open else Inquiry {})
      asked = inquiry.ingredients.filter(it => not @avoids.has(it))
      reply = Reply {
        ingredients: asked.map(it => Stocked { ingredient: it, verdict: verdict(has) }),
        job: inquiry.job.map(_ => verdict(agrees)),
        words: if has_words { "Well!" } else { "" },
      }

      number = @sent - if is_late { 2 } else { 1 }
      is_allowed = @open is not none and not is_late and reply != Reply {}
      expect (di.post_call(Server.replies.send(id, number, reply)).status() == 200) == is_allowed
      if not is_allowed { return }
      for it in asked { @tick(it, has) }
      if inquiry.job is some(job) and agrees { (@job, @draft_is_current) = (job, none) }
      (@open, @is_replied) = (none, true)
    }
    :draft => {
      eri.send(new_draft(eri, id))
      (@draft_is_current, @is_replied) = (true, false)
    }
  }
}

fn verdict(is_yes: Bool) -> Verdict {
  if is_yes { :yes } else { :no }
}

fn Model.status(self) -> Str {
  if @open is not none { return "Check sent" }
  if @is_replied { return "Cook replied" }
  is_current = @draft_is_current else return "Needs a draft"
  if is_current { "Ready to check" } else { "Draft out of date" }
}

test "the server agrees with a plain model of checks and replies" (steps: Steps) {
  set_time_limit(2m)
  play(() => {
    (eri, di) = (stocked_desk(), cook_with("Di", [:cornstarch]))
    id = di.send(new_question(asking_for(2, :tbsp, :katakuriko, :thickening)))
    var model = Model {}

    // The opening makes it likely that there's a check to reply to, and a draft to stop.
    opening: List<Step> = [:draft, :ask(:honey, :salt, :coating)]
    for step in opening + steps {
      model.play(eri, di, id, step)
      (lists, shown) = (di.send(Server.kitchen.mine()), di.send(Server.questions.one(id)))
      expect Set.of(lists.has).same_as(model.has) and Set.of(lists.avoids).same_as(model.avoids)
      expect shown.asked.job == model.job and (shown.first_job else shown.asked.job) is :thickening
      expect shown.checks.size == model.sent
      expect shown.checks.first_where(it => it.is_open)?.inquiry == model.open
      expect eri.send(Server.drafts.current(id)).map(it => it.outdated is none)
        == model.draft_is_current
      pile: Pile = if model.open is none { :waiting } else { :with_cook }
      expect eri.send(Server.desk.list(pile, Query {})).rows.map(it => it.status.label)
        == [model.status()]
    }

    // Di always has cornstarch, so any draft that's left comes out the same.
    if model.draft_is_current == false {
      expect eri.send(one_press(eri, id))
      shown = di.send(Server.questions.one(id))
      expect shown.answer?.outline?.steps.map(it => it.name) == ["Cornstarch"]
      expect shown.checks.size == model.sent and not shown.checks.any(it => it.is_open)
    }
  })
}

test "of a reply and whatever would close its check at the same moment, exactly one happens" {
  play(() => {
    (eri, ann, id) = drafted_for_ann()
    eri.send(new_check(eri, id, Inquiry { ..do_you_have([:honey]), job: :aroma }))
    replying = Server.replies.send(id, 0, Reply { ..saying([(:honey, :yes)]), job: :yes })
    rival = each(
      eri.new_call(approval(eri, id)),
      eri.new_call(explanation(eri, id)),
      eri.new_call(Server.checks.cancel(id, 0)),
      ann.new_call(Server.replies.send(id, 0, Reply { ..saying([(:honey, :no)]), job: :no })),
    )
    is_saved = expect_one_winner([ann.new_call(replying), rival]) == 0
    expect ann.send(Server.kitchen.mine()).has.has("honey") == is_saved
    expect (ann.send(Server.questions.one(id)).asked.job is :aroma) == is_saved
  })
}

test "of two editors' checks at the same moment, exactly one is sent" {
  play(() => {
    ((eri, ann, id), (ken, _)) = (drafted_for_ann(), invited("Ken", :editor))
    racing = [eri, ken].map(editor => editor.new_call(new_check(editor, id, do_you_have([:honey]))))
    winner = ["Eri", "Ken"][expect_one_winner(racing)]
    expect ann.send(Server.questions.one(id)).checks.map(it => it.editor) == [winner]
  })
}

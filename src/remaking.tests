// Making an out-of-date draft again and sending it, in one call.
import server/scenarios { anonymous, checkpoint, wait }
import ../share/amounts { Amount }
import ../share/recipes { Recipe }
import ../share/ticks { Tick }
import ./account { joined }
import ./drafts { ShownDraft }
import ./library
import ./main { play }
import ./people { invited }
import ./questions
import ./replies
import ./scenes {
  about_mirin, approval, asking_for, cook_with, do_you_have, draft_of, draft_totals, drafted,
  drafted_for_ann, expect_one_winner, identified_for_ann, new_check, new_choice, new_question,
  new_revision, new_tick, one_press, saying, sent_totals, stocked_desk, substitution_id, tick_salt,
}

with scenarios

test "a draft is sent in the name of the editor who pressed, and counts as sent" {
  play(() => {
    (eri, (ken, _), bo) = (stocked_desk(), invited("Ken", :editor), cook_with("Bo", [:cornstarch]))
    id = drafted(eri, bo, asking_for(2, :tbsp, :katakuriko, :thickening))
    chosen = draft_of(eri, id).outline.credit.id
    for is_ticked in [true, false] { bo.send(new_tick(:has("salt"), is_ticked)) }
    expect ken.send(one_press(ken, id))
    expect sent_totals(bo, id) == "3 tbsp Cornstarch"
    expect bo.send(Server.questions.one(id)).answer?.editor == "Ken"
    expect eri.send(Server.library.list())
        .filter(it => it.times_sent > 0)
        .map(it => (it.id, it.times_sent))
      == [(chosen, 1)]
  })
}

test "of two presses at the same moment one is refused, and the cook gets one answer and one mail" {
  play(() => {
    (eri, (ken, _), ed) = (stocked_desk(), invited("Ken", :editor), cook_with("Ed", [:cornstarch]))
    id = drafted(eri, ed, asking_for(2, :tbsp, :katakuriko, :coating))
    eri.send(new_check(eri, id, do_you_have([:flour])))
    tick_salt(ed)
    wait(1m)
    (racing, since) = ([eri, ken].map(it => (copy it, one_press(it, id))), checkpoint())
    winner =
      ["Eri", "Ken"][expect_one_winner(racing.map(((editor, press)) => editor.new_call(press)))]
    for (editor, press) in racing {
      expect editor.send(press) fails e and e.message == "That question has already been answered."
    }

    wait(1m)
    shown = ed.send(Server.questions.one(id))
    expect sent_totals(ed, id) == "2 tbsp Cornstarch"
    expect shown.answer?.editor == winner
    expect shown.checks.map(it => (it.is_open, it.reply is none)) == [(false, true)]
    expect since.outgoing_calls("MAIL Ed@example.com").size == 1
  })
}

test "a press is carried out once, even if the server crashes or its disk fails" {
  play(() => {
    (eri, ann, id) = drafted_for_ann()
    tick_salt(ann)
    (same_call, press) = (eri.with_header("idempotency-key", "first"), one_press(eri, id))
    _ = simulate(() => same_call.post_call(press))
    expect same_call.send(press)
    expect sent_totals(ann, id) == "2 tbsp White wine, 1 tbsp Water, 1 tbsp Sugar"
  })
}

test "only an editor can press, and not once the question is withdrawn" {
  play(() => {
    (eri, flo, bo) = (stocked_desk(), cook_with("Flo", [:cornstarch]), joined("Bo"))
    id = drafted(eri, flo, asking_for(2, :tbsp, :katakuriko, :thickening))
    tick_salt(flo)
    (press, since) = (one_press(eri, id), checkpoint())
    for cook in [copy flo, bo] { expect cook.send(press) fails e and e.kind is :forbidden }
    expect anonymous().send(press) fails e and e.kind is :signed_out
    flo.send(Server.questions.withdraw(id))
    expect eri.send(press) fails e and e.message == "That question has been withdrawn."
    wait(1m)
    expect since.outgoing_calls("MAIL Flo@example.com").is_empty()
  })
}

test "a draft that comes out differently is saved, and isn't sent until it's been read" {
  play(() => {
    (eri, ann, id) = drafted_for_ann()
    eri.send(new_check(eri, id, do_you_have([:honey])))
    wait(1m)
    ann.send(new_tick(:has("sake"), true))
    (press, since) = (one_press(eri, id), checkpoint())
    expect not eri.send(press)
    expect eri.send(press) fails e and e.message.contains("changed since you read it")
    wait(1m)
    expect sent_totals(ann, id) is none and since.outgoing_calls("MAIL Ann@example.com").is_empty()
    expect ann.send(Server.questions.one(id)).checks[0].is_open
    expect draft_totals(eri, id) == "3 tbsp Sake, 1 tbsp Sugar"
    eri.send(approval(eri, id))
    expect sent_totals(ann, id) == "3 tbsp Sake, 1 tbsp Sugar"
  })
}

test "a swap whose note was revised has to be read, though the amounts are the same" {
  play(() => {
    (eri, ann, id) = drafted_for_ann()
    (before, swap) = (draft_totals(eri, id), substitution_id(eri, :sake, :wine))
    recipe = eri.send(Server.library.list()).filter(it => it.id == swap)[0].recipe
    eri.send(new_revision(eri, swap, Recipe { ..recipe, note: "Boil it first." }))
    expect not eri.send(one_press(eri, id))
    expect draft_totals(eri, id) == before and sent_totals(ann, id) is none
  })
}

test "a colleague's draft stops a press from an older page, unless it's the same one made again" {
  play(() => {
    (eri, (ken, _)) = (stocked_desk(), invited("Ken", :editor))
    ann = cook_with("Ann", [:sherry, :wine, :water, :sugar, :honey])
    id = ann.send(new_question(about_mirin()))
    (sake, honey) = (substitution_id(eri, :mirin, :sake), substitution_id(eri, :mirin, :honey))
    eri.send(Server.drafts.make(id, sake, []))
    tick_salt(ann)
    press = one_press(eri, id)
    for other in [
      Server.drafts.make(id, honey, []),
      Server.drafts.make(id, sake, [substitution_id(eri, :sake, :sherry)]),
    ] {
      ken.send(other)
      kens = draft_of(ken, id)
      expect eri.send(press) fails e and e.message.contains("changed since you read it")
      expect draft_of(ken, id) == kens
    }

    ken.send(Server.drafts.make(id, sake, []))
    expect eri.send(press)
    expect sent_totals(ann, id) == "3 tbsp Dry sherry, 1 tbsp Sugar"
  })
}

test "a press that was begun before a reply is refused" {
  play(() => {
    (eri, ann, id) = drafted_for_ann()
    eri.send(new_check(eri, id, do_you_have([:honey])))
    tick_salt(ann)
    press = one_press(eri, id)
    ann.send(Server.replies.send(id, 0, saying([(:honey, each(:yes, :no))])))
    expect eri.send(press) fails e and e.message.contains("has replied since you began")
    expect eri.send(one_press(eri, id))
  })
}

test "a press that was begun before a correction is refused, even if that's changed back" {
  play(() => {
    (eri, ann, id) = identified_for_ann(Amount { number: 2, unit: :tbsp })
    tick_salt(ann)
    (press, chosen) = (one_press(eri, id), draft_of(eri, id).outline.credit.id)
    for ingredient in ["kuzu", "katakuriko"] { eri.send(new_choice(id, ingredient)) }
    eri.send(Server.drafts.make(id, chosen, []))
    expect eri.send(press) fails e and e.message.contains("changed which ingredient")
  })
}

type Staple = sake | sherry | wine | water | sugar | honey | salt
data Change { staple: Staple, is_avoid: Bool, is_ticked: Bool }
type Changes = List<Change> where it.size <= 5

test "one press does what making it again does, and only sends what was read" (
  changes: Changes,
  turns_down_sherry: Bool,
) {
  set_time_limit(2m)
  play(() => {
    (eri, ann) = (stocked_desk(), cook_with("Ann", [:sherry, :wine, :water, :sugar, :honey]))
    chosen = substitution_id(eri, :mirin, :sake)
    passed_over: List<Text> = if turns_down_sherry {
      [substitution_id(eri, :sake, :sherry)]
    } else {
      []
    }

    (id, twin) = (ann.send(new_question(about_mirin())), ann.send(new_question(about_mirin())))
    eri.send(Server.drafts.make(id, chosen, passed_over))
    tick_salt(ann)
    for change in changes {
      tick = if change.is_avoid {
        Tick.avoids(change.staple.name)
      } else {
        Tick.has(change.staple.name)
      }

      ann.send(new_tick(tick, change.is_ticked))
    }

    read = draft_of(eri, id)
    if eri.post_call(Server.drafts.make(twin, chosen, passed_over)).status() != 200 {
      expect eri.send(one_press(eri, id)) fails e and e.kind is :invalid
      expect draft_of(eri, id) == read and sent_totals(ann, id) is none
    } else if draft_of(eri, twin).outline == read.outline {
      expect eri.send(one_press(eri, id))
      expect ann.send(Server.questions.one(id)).answer?.outline == read.outline
    } else {
      expect not eri.send(one_press(eri, id)) and sent_totals(ann, id) is none
      expect draft_of(eri, id) == ShownDraft { ..draft_of(eri, twin), question_id: id }
    }
  })
}

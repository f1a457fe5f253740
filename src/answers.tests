import tasks
import server/scenarios { TestClient, anonymous, kill, start }
import ./kitchen
import ./library
import ./main { play, play_with }
import ./people { invited }
import ./questions
import ./scenes { about_mirin, approval, cook_with, drafted_for_ann, stocked_desk, substitution_id }

with scenarios

// The ingredients in the answer that a cook has been sent.
fn received(cook: TestClient, id: Str) -> List<Text>? {
  cook.send(Server.questions.one(id)).answer?.outline?.totals.map(total => total.name)
}

test "a cook gets a draft once it's approved, in the name of the editor who approved it" {
  play(() => {
    ((_, ann, id), (ken, _)) = (drafted_for_ann(), invited("Ken", :editor))
    expect received(ann, id) is none
    ken.send(approval(ken, id))
    expect received(ann, id) == ["White wine", "Water", "Sugar"]
    expect ann.send(Server.questions.one(id)).answer?.editor == "Ken"
  })
}

test "changing their lists stops an older draft, even after a restart, until it's made again" {
  play(() => {
    (eri, ann, id) = drafted_for_ann()
    from_old_screen = approval(eri, id)
    ann.send(Server.kitchen.set(:has("sake"), true))
    kill()
    start([])
    for approving in [copy from_old_screen, approval(eri, id)] {
      expect eri.send(approving) fails e
        and e.message
          == "The cook has changed their lists since this draft was made. It wasn't sent."
    }

    eri.send(Server.drafts.make(id, substitution_id(eri, :mirin, :sake), []))
    expect eri.send(from_old_screen) fails e and e.message.contains("changed since you read it")
    eri.send(approval(eri, id))
    expect received(ann, id) == ["Sake", "Sugar"]
  })
}

test "a draft that uses a retired substitution isn't sent" {
  play(() => {
    (eri, _, id) = drafted_for_ann()
    eri.send(Server.library.retire(substitution_id(eri, :sake, :wine)))
    expect eri.send(approval(eri, id)) fails e and e.message.contains("retired or revised")
  })
}

test "of two approvals and a withdrawal at the same moment, exactly one happens" {
  play(() => {
    ((eri, ann, id), (ken, _)) = (drafted_for_ann(), invited("Ken", :editor))
    racing = [
      (ken, approval(eri, id)),
      (copy eri, approval(eri, id)),
      (copy ann, Server.questions.withdraw(id)),
    ]
    replies = simulate(only: [], () => tasks.map_index(3, i => racing[i].0.post_call(racing[i].1)))
    expect replies.count(reply => reply.status() == 200) == 1
    expect ann.send(Server.questions.mine()).all(question => question.answer is not none)
  })
}

test "an answer is sent once, even if the server crashes or its disk fails" {
  play(() => {
    (eri, ann, id) = drafted_for_ann()
    (same_call, approving) = (eri.with_header("idempotency-key", "first"), approval(eri, id))
    _ = simulate(() => same_call.post_call(approving))
    same_call.send(approving)
    expect received(ann, id) == ["White wine", "Water", "Sugar"]
  })
}

test "an answer is final, and outlasts the substitutions that it came from" {
  play(() => {
    (eri, ann, id) = drafted_for_ann()
    (approving, chosen) = (approval(eri, id), substitution_id(eri, :mirin, :sake))
    eri.send(approving)
    for (caller, call) in [
      (copy eri, approving),
      (copy eri, Server.drafts.make(id, chosen, [])),
      (copy ann, Server.questions.withdraw(id)),
    ] {
      expect caller.send(call) fails e and e.message == "That question has already been answered."
    }

    eri.send(Server.library.retire(chosen))
    expect received(ann, id) == ["White wine", "Water", "Sugar"]
  })
}

test "saying that nothing works takes a reason, and the cook's latest lists" {
  play(() => {
    (eri, ann) = (stocked_desk(), cook_with("Ann", [:salt]))
    id = ann.send(Server.questions.ask(about_mirin()))
    (earlier, latest) = (
      Reading { question_id: id, kitchen_revision: 0 },
      Reading { question_id: id, kitchen_revision: 1 },
    )
    expect eri.send(Server.answers.explain(Seen.of(latest), " ")) fails e
      and e.message == "Tell the cook why."
    expect eri.send(Server.answers.explain(Seen.of(earlier), "Sorry.")) fails e
      and e.message.contains("changed their lists")
    expect ann.send(Server.answers.explain(Seen.of(latest), "Sorry.")) fails e
      and e.kind is :forbidden
    eri.send(Server.answers.explain(Seen.of(latest), "Sorry."))
    expect ann.send(Server.questions.one(id)).answer?.message == "Sorry."
      and received(ann, id) is none
  })
}

test "only an editor can approve a draft" {
  play(() => {
    (eri, ann, id) = drafted_for_ann()
    expect ann.send(approval(eri, id)) fails e and e.kind is :forbidden
    expect anonymous().send(approval(eri, id)) fails e and e.kind is :signed_out
  })
}

test "a substitution that has been sent is preferred to an older one that hasn't" {
  play(() => {
    (eri, _, first) = drafted_for_ann()
    eri.send(approval(eri, first))
    bo = cook_with("Bo", [:sherry, :wine, :water, :sugar])
    id = bo.send(Server.questions.ask(about_mirin()))
    eri.send(Server.drafts.make(id, substitution_id(eri, :mirin, :sake), []))
    eri.send(approval(eri, id))
    expect received(bo, id) == ["White wine", "Water", "Sugar"]
  })
}

test "an answered question no longer counts as waiting" {
  play_with(["MAX_WAITING=1"], () => {
    (eri, ann, id) = drafted_for_ann()
    expect ann.send(Server.questions.ask(about_mirin())) fails e and e.message.contains("waiting")
    eri.send(approval(eri, id))
    _ = ann.send(Server.questions.ask(about_mirin()))
  })
}

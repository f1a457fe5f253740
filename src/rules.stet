// The rules that every change to the saved data has to follow.
part of state

pub State is saved_state.Stored {
  keeps_members = true
  keeps_jobs = true
  staff_role = Role.editor.rank()  // The lowest rank for an export that takes `Staff`.

  // This runs after every change, whichever mutation, job or sign-up made it. If a rule is broken,
  // nothing is saved.
  fn rules(before: State, after: State, edit tx: saved_state.Tx) {
    // A new table won't compile until it's listed here. Give it a rule, or write `name: _`.
    State { names, ingredients, substitutions, kitchens, questions, drafts, answers } = after
    is_editor = tx.role >= Role.editor.rank()

    only_own_name = names.all_changes(before.names, (member_id, _, _) => member_id == tx.user_id)
    tx.guard_rule("only editors can set someone else's name", only_own_name or is_editor)

    by_editor = ingredients.all_changes(before.ingredients, (_, _, _) => is_editor)
    tx.guard_rule("only editors change the ingredients", by_editor)

    measures_stay = ingredients.all_changes(before.ingredients, (_, was, now) => {
      was is none or was?.details.measure == now?.details.measure
    })

    tx.guard_rule("an ingredient stays on the list, and keeps its measure", measures_stay)

    only_retired = substitutions.all_changes(before.substitutions, (_, was, now) => {
      previous = was else return is_editor and now?.author_id == tx.user_id
      is_editor and now == Substitution { ..previous, is_retired: true }
    })

    tx.guard_rule("editors sign their substitutions, and can then only retire them", only_retired)

    own_kitchen =
      kitchens.all_changes(before.kitchens, (id, _, now) => id == tx.user_id and now?.owner == id)
    tx.guard_rule("only a cook changes their own lists", own_kitchen)

    is_counted = kitchens.all_changes(before.kitchens, (id, _, _) => {
      after.kitchen_for_rules(id).revision > before.kitchen_for_rules(id).revision
    })

    tx.guard_rule("each change to a cook's lists makes a new revision", is_counted)

    own_questions = questions.all_changes(before.questions, (_, was, now) => {
      (was is not none or now?.cook_id == tx.user_id)
        and (now is not none or was?.cook_id == tx.user_id)
    })

    tx.guard_rule("only a cook asks or withdraws their own questions", own_questions)

    only_identified = questions.all_changes(before.questions, (_, was, now) => {
      (some(previous), some(edited)) = (was, now) else return true
      is_editor
        and previous.asked.subject is :unlisted(_)
        and edited.asked.subject is :listed(id)
        and edited == previous.about(id)
    })

    tx.guard_rule("a question only changes when an editor names its ingredient", only_identified)

    drafts_suit = drafts.all_changes(before.drafts, (id, _, now) => {
      stored = now else return true
      question = before.questions.get(id) else return false
      kitchen = before.kitchen_for_rules(question.cook_id)
      is_editor
        and stored.owner == drafts_owner
        and before.is_suitable(opened(stored).plan, question, kitchen)
    })

    tx.guard_rule("a draft is the editors' own, and suits the cook's lists", drafts_suit)

    is_signed = answers.all_changes(before.answers, (_, _, now) => {
      now is none or (is_editor and now?.editor_id == tx.user_id)
    })

    tx.guard_rule("only an editor sends an answer, and in their own name", is_signed)

    is_approved_draft = answers.all_changes(before.answers, (id, _, now) => {
      sent = now?.plan else return true
      question = before.questions.get(id) else return false
      stored = before.drafts.get(id) else return false
      (draft, kitchen) = (opened(stored), before.kitchen_for_rules(question.cook_id))
      sent == draft.plan
        and draft.kitchen_revision == kitchen.revision
        and before.is_suitable(sent, question, kitchen)
    })

    tx.guard_rule("only a draft for the cook's latest lists is sent", is_approved_draft)

    is_final = answers.all_old_rows(before.answers, _ => false)
      and questions.all_changes(
        before.questions,
        (id, was, _) => was is none or not before.answers.has(id),
      )
    tx.guard_rule("an answer is never changed or taken back", is_final)
  }
}

fn State.kitchen_for_rules(self, cook_id: Str) -> Kitchen {
  stored = @kitchens.get(cook_id) else return Kitchen {}
  opened(stored)
}

fn opened<T>(stored: Private<T>) -> read T {
  stored.read(private_rows.read_as(stored.owner)) else never
}

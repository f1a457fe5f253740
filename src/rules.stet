// The rules that every change to the saved data has to follow.
part of state

pub State is saved_state.Stored {
  keeps_members = true
  keeps_jobs = true
  staff_role = Role.editor.rank()  // The lowest rank for an export that takes `Staff`.

  // This runs after every change, whichever mutation, job or sign-up made it. If a rule is broken,
  // nothing is saved. Each `proved require` has `stet prove` show that no change can break it.
  fn rules(before: State, after: State, edit tx: Tx) {
    // A new table won't compile until it's listed here, as a reminder to give it rules.
    State {
      names: _,
      ingredients: _,
      substitutions: _,
      kitchens: _,
      questions: _,
      drafts: _,
      answers: _,
      checks: _,
      new_replies: _,
    } = after

    kept_names =
      tx.keeps_rule("only editors can set someone else's name", names_are_own(before, after, tx))
    proved require kept_names

    kept_ingredients = tx.keeps_rule(
      "only editors change the ingredients",
      ingredients_are_editors(before, after, tx),
    )
    proved require kept_ingredients

    kept_amounts = tx.keeps_rule(
      "an ingredient stays on the list, and no substitution's amount of it changes its meaning",
      amounts_keep_their_meaning(before, after),
    )
    proved require kept_amounts

    tx.guard_rule(
      "no ingredient takes a name that reads like another's",
      names_differ(before, after),
    )

    kept_meanings = tx.keeps_rule(
      "no rename changes which food a tick, a question, a check or an answer names",
      used_names_stay(before, after),
    )
    proved require kept_meanings

    kept_history = tx.keeps_rule(
      "an ingredient is still known by every name that it has had",
      names_are_remembered(before, after),
    )
    proved require kept_history

    kept_substitutions = tx.keeps_rule(
      "editors sign their substitutions, and can then only retire them",
      substitutions_stay(before, after, tx),
    )
    proved require kept_substitutions

    kept_units = tx.keeps_rule(
      "a substitution uses listed ingredients, in their own measures",
      units_fit(before, after),
    )
    proved require kept_units

    kept_kitchens =
      tx.keeps_rule("only a cook changes their own lists", kitchens_are_own(before, after, tx))
    proved require kept_kitchens

    kept_revisions = tx.keeps_rule(
      "each change to a cook's lists makes a new revision",
      revisions_rise(before, after),
    )
    proved require kept_revisions

    kept_askers = tx.keeps_rule(
      "only a cook asks or withdraws their own questions",
      questions_are_own(before, after, tx),
    )
    proved require kept_askers

    kept_questions = tx.keeps_rule(
      "a question only changes in its job, or when an editor names its ingredient",
      questions_stay(before, after, tx),
    )
    proved require kept_questions

    kept_jobs = tx.keeps_rule(
      "a question's job only changes when its own cook says Yes to that job",
      jobs_are_agreed(before, after, tx),
    )
    proved require kept_jobs

    kept_writing = tx.keeps_rule(
      "a question keeps all that its cook wrote",
      questions_keep_what_was_written(before, after),
    )
    proved require kept_writing

    kept_drafts = tx.keeps_rule(
      "a draft is the editors' own, and suits the cook's lists",
      drafts_suit(before, after, tx),
    )
    proved require kept_drafts

    kept_fidelity = tx.keeps_rule(
      "a draft follows saved substitutions for what was asked",
      drafts_are_faithful(before, after),
    )
    proved require kept_fidelity

    kept_withdrawals =
      tx.keeps_rule("a withdrawn question leaves no draft", no_draft_is_left(before, after))
    proved require kept_withdrawals

    kept_corrections = tx.keeps_rule(
      "nothing that was made for a question outlasts a change of its ingredient or job",
      changed_questions_start_afresh(before, after),
    )
    proved require kept_corrections

    kept_senders = tx.keeps_rule(
      "only an editor sends an answer, and in their own name",
      answers_are_signed(before, after, tx),
    )
    proved require kept_senders

    kept_sending = tx.keeps_rule(
      "only a draft that's current, or that comes out the same when it's made again, is sent",
      answers_are_current_or_remade_drafts(before, after),
    )
    proved require kept_sending

    kept_retirements =
      tx.keeps_rule("a retired substitution is never sent", nothing_retired_is_sent(before, after))
    proved require kept_retirements

    kept_answers =
      tx.keeps_rule("an answer is never changed or taken back", answers_stay(before, after))
    proved require kept_answers

    kept_checks = tx.keeps_rule(
      "a check is signed, is never edited, and takes only its cook's reply",
      checks_stay(before, after, tx),
    )
    proved require kept_checks

    kept_avoidance = tx.keeps_rule(
      "no check asks a cook for something that they avoid",
      checks_ask_nothing_avoided(before, after),
    )
    proved require kept_avoidance

    kept_ticks = tx.keeps_rule(
      "a reply only changes the Have ticks that its check asked about",
      replies_tick_what_was_asked(before, after, tx),
    )
    proved require kept_ticks

    kept_closings = tx.keeps_rule(
      "no check stays open once its question is answered or changed",
      no_check_is_left(before, after),
    )
    proved require kept_closings
  }
}

fn names_are_own(before: State, after: State, tx: Tx) -> Bool {
  is_editor(tx) or after.names.all_changes(before.names, (id, _, _) => id == tx.user_id)
}

fn ingredients_are_editors(before: State, after: State, tx: Tx) -> Bool {
  after.ingredients.all_changes(before.ingredients, (_, _, _) => is_editor(tx))
}

// An amount would lose its meaning if its ingredient were removed, too.
fn amounts_keep_their_meaning(before: State, after: State) -> Bool {
  after.ingredients.all_changes(before.ingredients, (id, was, now) => {
    previous = was else return true
    measure = now?.details.measure else return false
    measure == previous.details.measure or after.substitutions.all().keys().all(key => {
      recipe = after.substitutions.get(key)?.recipe else return true
      recipe.replaces.ingredient != id and recipe.parts.all(part => part.ingredient != id)
    })
  })
}

fn names_differ(before: State, after: State) -> Bool {
  after.ingredients.all_new_values(
    before.ingredients,
    saved => plain_name(saved.details.name),
    name => after.ingredients.count_by(it => it.plain_name, name) == 1,
  )
}

fn used_names_stay(before: State, after: State) -> Bool {
  after.ingredients.all_changes(before.ingredients, (id, was, now) => {
    (some(previous), some(edited)) = (was, now) else return true
    plain_name(previous.details.name) == plain_name(edited.details.name) or not after.refers_to(id)
  })
}

fn names_are_remembered(before: State, after: State) -> Bool {
  after.ingredients.all_changes(before.ingredients, (_, was, now) => {
    (some(previous), some(edited)) = (was, now) else return true
    edited.has_had_name(previous.details.name)
      and previous.earlier_names.all(name => edited.has_had_name(name))
  })
}

fn SavedIngredient.has_had_name(self, name: Str) -> Bool {
  plain_name(name) == plain_name(@details.name) or @earlier_names.any(it => it == name)
}

pub fn State.refers_to(self, ingredient: Str) -> Bool {
  @kitchens.all().keys().any(cook_id => {
    lists = @kitchen_for_rules(cook_id).ticks
    lists.has.has(ingredient) or lists.avoids.has(ingredient)
  })
    or @questions.all().keys().any(id => @questions.get(id)?.asked.subject == :listed(ingredient))
    or @answers.all().keys().any(id => {
      sent = @answers.get(id)?.plan else return false
      sent.lines.any(line => line.part.ingredient == ingredient)
    })
    or @checks.all().keys().any(id => {
      all = @checks.get(id) else return false
      all.closed.any(it => it.sent.inquiry.ingredients.has(ingredient))
        or (all.open is some(sent) and sent.inquiry.ingredients.has(ingredient))
    })
}

fn substitutions_stay(before: State, after: State, tx: Tx) -> Bool {
  after.substitutions.all_changes(before.substitutions, (_, was, now) => {
    previous = was else return is_editor(tx) and now?.author_id == tx.user_id
    is_editor(tx) and now == Substitution { ..previous, is_retired: true }
  })
}

// An outline relies on this to name each line, to scale a swap, and to add up an ingredient.
fn units_fit(before: State, after: State) -> Bool {
  after.substitutions.all_new_values(
    before.substitutions,
    saved => saved.recipe,
    recipe => { is_well_measured(after.ingredients, recipe) },
  )
}

pub fn is_well_measured(ingredients: Ingredients, recipe: Recipe) -> Bool {
  is_in_own_measure(ingredients, recipe.replaces)
    and recipe.parts.all(part => is_in_own_measure(ingredients, part))
}

fn is_in_own_measure(ingredients: Ingredients, part: Part) -> Bool {
  ingredients.get(part.ingredient)?.details.measure == part.amount.unit.measure
}

fn kitchens_are_own(before: State, after: State, tx: Tx) -> Bool {
  after.kitchens.all_changes(before.kitchens, (id, _, now) => id == tx.user_id and now?.owner == id)
}

fn revisions_rise(before: State, after: State) -> Bool {
  after.kitchens.all_changes(before.kitchens, (id, _, _) => {
    after.kitchen_for_rules(id).revision > before.kitchen_for_rules(id).revision
  })
}

fn questions_are_own(before: State, after: State, tx: Tx) -> Bool {
  after.questions.all_changes(before.questions, (_, was, now) => {
    if was is none { return now?.cook_id == tx.user_id }
    now is not none or was?.cook_id == tx.user_id
  })
}

fn questions_stay(before: State, after: State, tx: Tx) -> Bool {
  after.questions.all_changes(before.questions, (_, was, now) => {
    (some(previous), some(edited)) = (was, now) else return true
    if edited == previous.for_job(edited.asked.job) { return true }  // The next rule covers this.

    is_editor(tx)
      and previous.as_written().subject is :unlisted(_)
      and edited.asked.subject is :listed(id)
      and edited == previous.about(id)
  })
}

fn jobs_are_agreed(before: State, after: State, tx: Tx) -> Bool {
  after.questions.all_changes(before.questions, (id, was, now) => {
    (some(previous), some(edited)) = (was, now) else return true
    if edited.asked.job == previous.asked.job and edited.first_job == previous.first_job {
      return true
    }

    previous.cook_id == tx.user_id
      and before.checks.get(id)?.open?.inquiry.job == edited.asked.job
      and new_reply(before, after, id)?.job == :yes
  })
}

// The reply that this change gives to the check that was open.
fn new_reply(before: State, after: State, question_id: Str) -> Reply? {
  number = try before.checks.get(question_id)?.closed.size
  after.checks.get(question_id)?.closed.get(number)?.reply
}

fn questions_keep_what_was_written(before: State, after: State) -> Bool {
  after.questions.all_changes(before.questions, (_, was, now) => {
    (some(previous), some(edited)) = (was, now) else return true
    edited.as_written() == previous.as_written()
  })
}

pub fn Question.as_written(self) -> Asked {
  first = Asked { ..@asked, job: @first_job else @asked.job }
  (:listed(_), some(name)) = (@asked.subject, @typed_name) else return first
  Asked { ..first, subject: :unlisted(name) }
}

fn drafts_suit(before: State, after: State, tx: Tx) -> Bool {
  after.drafts.all_changes(before.drafts, (id, _, now) => {
    stored = now else return true
    is_editor(tx) and stored.owner == drafts_owner and before.is_current(id, opened(stored))
  })
}

fn drafts_are_faithful(before: State, after: State) -> Bool {
  after.drafts.all_changes(before.drafts, (id, _, now) => {
    stored = now else return true
    question = before.questions.get(id) else return false
    fidelity.is_faithful(before.substitutions, opened(stored).plan, question.asked)
  })
}

fn no_draft_is_left(before: State, after: State) -> Bool {
  after.questions.all_changes(
    before.questions,
    (id, _, now) => now is not none or not after.drafts.has(id),
  )
}

fn changed_questions_start_afresh(before: State, after: State) -> Bool {
  after.questions.all_changes(before.questions, (id, was, now) => {
    was is none or now is none or not (after.drafts.has(id) or after.answers.has(id))
  })
}

fn answers_are_signed(before: State, after: State, tx: Tx) -> Bool {
  after.answers.all_changes(before.answers, (_, _, now) => {
    now is none or (is_editor(tx) and now?.editor_id == tx.user_id)
  })
}

fn answers_are_current_or_remade_drafts(before: State, after: State) -> Bool {
  after.answers.all_changes(before.answers, (id, _, now) => {
    sent = now?.plan else return true
    stored = before.drafts.get(id) else return false
    draft = opened(stored)
    sent == draft.plan and (before.is_current(id, draft) or before.comes_out_the_same(id, draft))
  })
}

fn nothing_retired_is_sent(before: State, after: State) -> Bool {
  after.answers.all_changes(before.answers, (_, _, now) => {
    sent = now?.plan else return true
    fidelity.uses_nothing_retired(before.substitutions, sent)
  })
}

fn answers_stay(before: State, after: State) -> Bool {
  after.answers.all_old_rows(before.answers, _ => false)
    and after.questions.all_changes(
      before.questions,
      (id, was, _) => was is none or not before.answers.has(id),
    )
}

fn checks_stay(before: State, after: State, tx: Tx) -> Bool {
  after.checks.all_changes(before.checks, (id, was, now) => {
    edited = now else return not after.questions.has(id)
    previous = was else Checks {}
    match (previous.open, edited.open) {
      (none, some(sent)) =>
        is_editor(tx) and sent.editor_id == tx.user_id and edited.closed == previous.closed
      (some(sent), none) => {
        reply = edited.closed.last()?.reply
        edited.closed == previous.closed + [ClosedCheck { sent, reply }]
          and if reply is none {
            is_editor(tx)
          } else {
            before.questions.get(id)?.cook_id == tx.user_id
          }
      }
      else => false
    }
  })
}

fn checks_ask_nothing_avoided(before: State, after: State) -> Bool {
  after.checks.all_changes(before.checks, (id, _, now) => {
    sent = now?.open else return true
    question = after.questions.get(id) else return false
    avoided = avoided_ids(after.ingredients, after.kitchen_for_rules(question.cook_id).ticks)
    sent.inquiry.ingredients.all(ingredient => not avoided.has(ingredient))
  })
}

// Other rules see that it's the cook who replies, and that they change nobody else's lists.
fn replies_tick_what_was_asked(before: State, after: State, tx: Tx) -> Bool {
  after.checks.all_changes(before.checks, (id, was, _) => {
    (some(sent), some(_)) = (was?.open, new_reply(before, after, id)) else return true
    earlier = before.kitchen_for_rules(tx.user_id).ticks
    later = after.kitchen_for_rules(tx.user_id).ticks
    later.avoids == earlier.avoids
      and later.avoided_kinds == earlier.avoided_kinds
      and later.has.all(it => earlier.has.has(it) or sent.inquiry.ingredients.has(it))
      and earlier.has.all(it => later.has.has(it) or sent.inquiry.ingredients.has(it))
  })
}

fn no_check_is_left(before: State, after: State) -> Bool {
  after.answers.all_changes(before.answers, (id, _, _) => after.checks.get(id)?.open is none)
    and after.checks.all_changes(
      before.checks,
      (id, _, now) => now?.open is none or not after.answers.has(id),
    )
    and after.questions.all_changes(before.questions, (id, was, now) => {
      if now is none { return not after.checks.has(id) }
      was is none or after.checks.get(id)?.open is none
    })
}

// Whether a draft is for the lists that the cook has now, and suits them.
fn State.is_current(self, question_id: Str, draft: Draft) -> Bool {
  question = @questions.get(question_id) else return false
  kitchen = @kitchen_for_rules(question.cook_id)
  draft.kitchen_revision == kitchen.revision and @is_suitable(draft.plan, question, kitchen)
}

// Whether making a draft again, from the lists that the cook has now, gives that very plan.
fn State.comes_out_the_same(self, question_id: Str, draft: Draft) -> Bool {
  question = @questions.get(question_id) else return false
  kitchen = @kitchen_for_rules(question.cook_id)
  need = @need(question, kitchen) else return false
  id = draft.plan.substitution
  recipe = fidelity.recipe_in_use(@substitutions, id) else return false
  allowed = library.candidates(self).filter(it => not draft.passed_over.has(it.id))
  @is_suitable(draft.plan, question, kitchen)
    and search.plan_for(Candidate { id, recipe }, need, allowed) == draft.plan
}

fn is_editor(tx: Tx) -> Bool { tx.role >= Role.editor.rank() }

fn State.kitchen_for_rules(self, cook_id: Str) -> Kitchen {
  stored = @kitchens.get(cook_id) else return Kitchen {}
  opened(stored)
}

fn opened<T>(stored: Private<T>) -> read T {
  stored.read(private_rows.read_as(stored.owner)) else never
}

import server/access_test { Customer }
import server/scenarios { Reply, TestClient, anonymous, checkpoint }
import server/two_worlds
import ../share/amounts { Amount, Unit }
import ../share/asking { Asked }
import ../share/checking { Inquiry, Stocked }
import ../share/food { Ingredient, Kind }
import ../share/recipes { Job, Part, Recipe }
import ./account { joined, mailed_code, signed_in }
import ./library
import ./main { play, play_with }
import ./missed { Tally }
import ./people { invited }
import ./scenes {
  about_mirin, add_spoonful, approval, chosen_recipe, cook_with, explanation, new_check, new_choice,
  new_question, new_recipe, new_revision, new_tick, one_press, present_name, stocked_desk,
  substitution_id,
}
import ./checks
import ./drafts
import ./ingredients
import ./replies
import ./reset
import ./starter/substitutions

// This fails if a cook can see or change what's another's, or use what's only for editors. It finds
// each export by itself.
test "each route keeps users apart" with scenarios {
  set_time_limit(5m)
  access_test.run(play_without_quota, set_up_users, [
    :shared("/_calls/account/join"),
    :shared("/_calls/reset/*"),
    // The ingredients are one catalog, so any cook may tick or ask about any of them.
    :shared("/_calls/ingredients/list"),
    :shared_input("POST /_calls/kitchen/set", "id"),
    :shared_input("POST /_calls/kitchen/set", "name"),
    :shared_input("POST /_calls/questions/ask", "id"),
    :shared_input("POST /_calls/questions/ask", "name"),
  ])
}

// The test above lets a `:shared` route send anything. This one plays a scene twice, changing only
// a secret, and fails if any route then sends an outsider something different.
test "only editors can tell what a cook's email address is" with scenarios {
  set_time_limit(5m)
  two_worlds.run(play, worlds => {
    (admin, (bo, _)) = (signed_in("admin"), invited("bo"))
    _ = worlds.secretly_either(
      owner: admin,
      outsiders: [bo, anonymous()],
      () => admin.post_call(Server.people.invite("Ann", "ann@example.com", :cook)),
      () => admin.post_call(Server.people.invite("Ann", "amy@example.com", :cook)),
    )
    for outsider in [bo, anonymous()] {
      _ = outsider.post_call(Server.drafts.can_make("question", "substitution", []))
      _ = outsider.post_call(Server.drafts.make("question", "substitution", []))
      _ = outsider.post_call(Server.checks.send("question", Tally {}, [], note: "Why?"))
      _ = outsider.post_call(Server.checks.cancel("question", 0))
      _ = outsider.post_call(new_choice("question", "sake"))
      _ = outsider.post_call(Server.library.add(chosen_recipe([], substitutions.all[0])))
      _ = outsider.post_call(Server.library.load_starter())
    }
  })
}

test "no cook can tell whether a question has a draft, not even the one who asked" with scenarios {
  set_time_limit(5m)
  two_worlds.run(play, worlds => {
    (eri, ann, bo) = (stocked_desk(), cook_with("Ann", [:sake, :sugar]), joined("Bo"))
    id = ann.send(new_question(about_mirin()))
    chosen = substitution_id(eri, :mirin, :sake)
    drafting = Server.drafts.make(id, chosen, [])
    _ = worlds.secretly(owner: eri, outsiders: [ann, bo], () => eri.post_call(drafting))
    eri.send(new_check(eri, id, Inquiry { job: :aroma }))
    recipe = chosen_recipe([], substitutions.all[0])
    for cook in [bo, ann] {
      _ = cook.post_call(Server.replies.send(id, 0, checking.Reply { job: :no }))
      _ = cook.post_call(drafting)
      _ = cook.post_call(Server.drafts.can_make(id, chosen, []))
      _ = cook.post_call(new_choice(id, "sake"))
      _ = cook.post_call(Server.library.add(recipe))
      _ = cook.post_call(Server.library.revise(chosen, recipe))
      _ = cook.post_call(Server.checks.cancel(id, 0))
    }
  })
}

test "a cook can't tell what another avoids, or has asked about" with scenarios {
  set_time_limit(5m)
  two_worlds.run(play, worlds => {
    (ann, bo) = (joined("Ann"), joined("Bo"))
    _ = worlds.secretly_either(
      owner: ann,
      outsiders: [bo, anonymous()],
      () => avoid_and_ask(ann, :alcohol, "Amazake"),
      () => avoid_and_ask(ann, :peanuts, "Kinako"),
    )
    for (outsider, name) in [(bo, "cy"), (anonymous(), "di")] {
      (_, since) = (joined(name), checkpoint())
      outsider.send(Server.reset.send_link("{name}@example.com"))
      outsider.send(Server.reset.set_password(mailed_code(name, since), "another-password"))
      _ = outsider.post_call(Server.drafts.can_make("question", "substitution", []))
      _ = outsider.post_call(Server.replies.send("question", 0, checking.Reply {}))
    }
  })
}

fn avoid_and_ask(cook: TestClient, kind: Kind, name: Str) -> Reply {
  cook.send(new_tick(:avoids_kind(kind), true))
  cook.post_call(new_question(Asked { ..about_mirin(), subject: :unlisted(name) }))
}

// List what a lower role may use after `except`, so that a route that's added later is refused too.
const only_for_admins = """
  /_calls/people/* except /_calls/people/list /_calls/people/invite /_calls/people/withdraw
  /_calls/people/set_disabled
  """

// This is called for each of two users, on one server. If the test can't make an export work, it
// prints a line to add here, and a release waits for that.
fn set_up_users(name: Str) -> Customer {
  (user, signed_out, admin) = (joined(name), joined("old-{name}"), signed_in("admin"))
  expect signed_out.post("/_calls/sign_out", "").status() == 204
  ((clerk, _), (leaver, leaver_id)) =
    (invited("clerk-{name}", :editor), invited("left-{name}", :editor))
  add_questions(user, admin, name)
  use_other_measures(user, admin)
  Customer {
    people: [user],
    staff: [copy admin, copy clerk],  // They may see every user's data.
    staff_only: [
      "/_calls/people/*", "/_calls/library/*", "/_calls/drafts/*", "/_calls/bench/*",
      "/_calls/desk/*", "/_calls/answers/*", "/_calls/checks/*", "/_calls/ingredients/add",
      "/_calls/ingredients/update",
    ],
    refused: [(signed_out, "/_calls/account/me"), (clerk, only_for_admins)],
    leavers: [(leaver, admin.new_call(Server.people.set_disabled(leaver_id, true)))],
  }
}

// The access test asks far more questions than a cook would.
fn play_without_quota(scene: fn()) { play_with(["MAX_WAITING=100000"], scene) }

// Gives the cook a question that's answered in each of the three ways, a drafted one, two about
// unlisted ingredients, and one with a check in each state. The ingredients are for everyone to
// see, so they mustn't have the cook's name in them.
fn add_questions(cook: TestClient, editor: TestClient, name: Str) {
  number = cook.send(Server.ingredients.list()).size
  mirin = add_spoonful(editor, Ingredient { name: "Mirin {number}" })
  sugar = add_spoonful(editor, Ingredient { name: "Sugar {number}" })
  saved = editor.send(new_recipe(editor, Recipe { replaces: mirin, parts: [sugar] }))

  // The names have to fit the ids, so the access test can't make up the other kinds of recipe.
  for i, job in Job.all {
    amount = Amount { number: 1, unit: if i % 2 == 0 { :tsp } else { :ml } }
    recipe = Recipe {
      replaces: Part { ..sugar, job, amount },
      parts: [Part { ..mirin, job, amount }],
    }

    _ = editor.send(new_recipe(editor, recipe))
  }

  cook.send(new_tick(:has(sugar.ingredient), true, name: "Sugar {number}"))
  cook.send(new_tick(:avoids(mirin.ingredient), true, name: "Mirin {number}"))

  asked = Asked { ..about_mirin(), subject: :listed(mirin.ingredient), dish: "{name}'s stew" }
  asking = new_question(asked, name: "Mirin {number}")
  remade = cook.send(asking)
  editor.send(Server.drafts.make(remade, saved, []))
  cook.send(new_tick(:has(mirin.ingredient), true, name: "Mirin {number}"))
  expect editor.send(one_press(editor, remade))
  for is_answered in [true, false] {
    id = cook.send(asking)
    editor.send(Server.drafts.make(id, saved, []))
    if is_answered { editor.send(approval(editor, id)) }
  }

  _ = cook.send(new_question(Asked { ..asked, subject: :unlisted("Amazake") }))
  identified = cook.send(new_question(Asked { ..asked, subject: :unlisted("Hon-mirin") }))
  editor.send(new_choice(identified, mirin.ingredient, name: "Mirin {number}"))
  editor.send(explanation(editor, cook.send(asking)))

  checked = cook.send(asking)
  salt = add_spoonful(editor, Ingredient { name: "Salt {number}" }).ingredient
  inquiry = Inquiry { ingredients: [salt], job: :aroma, note: "Is it for {name}?" }
  editor.send(new_check(editor, checked, inquiry))
  editor.send(Server.checks.cancel(checked, 0))
  editor.send(new_check(editor, checked, inquiry))
  cook.send(Server.replies.send(checked, 1, checking.Reply {
    ingredients: [Stocked { ingredient: salt, verdict: :no }],
    job: :no,
    words: "{name} has none.",
  }))

  editor.send(new_check(editor, checked, inquiry))
}

// A unit has to fit its ingredient, so the access test can't make up these calls.
fn use_other_measures(cook: TestClient, editor: TestClient) {
  number = cook.send(Server.ingredients.list()).size
  for unit in [Unit.g, Unit.piece] {
    parts = List.filled_by(3, i => {
      details = Ingredient { name: "Food {number} {unit.name} {i}", measure: unit.measure }
      var part = add_spoonful(editor, details)
      part.amount.unit = unit
      part
    })

    recipe = Recipe { replaces: parts[0], parts: [parts[1], parts[2]] }
    id = editor.send(new_recipe(editor, recipe))
    editor.send(new_revision(editor, id, Recipe { ..recipe, note: "Chop them." }))
    asked = Asked {
      subject: :listed(parts[0].ingredient),
      job: :other,
      amount: parts[0].amount,
      details: "It's a garnish.",
    }

    _ = cook.send(new_question(asked, name: present_name(cook, parts[0].ingredient)))
  }
}

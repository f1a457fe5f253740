import test_tabs { css }
import server/scenarios { anonymous }
import ../share/asking { Asked }
import ./account { joined, signed_in }
import ./main { play }
import ./questions
import ./scenes { about_mirin, listed, new_question }

with scenarios

test "an editor adds ingredients and corrects one" with test_tabs {
  play(() => {
    tab = signed_in("admin").open_tab("/ingredients")
    for name in ["Sake", "Mirin"] {
      tab.click("Add an ingredient")
      tab.type("Name", name)
      tab.click("Alcohol")
      tab.click("Save")
    }

    tab.click("Edit Sake")
    tab.type("What it is", "Rice wine")
    tab.click("Save")
    expect tab.texts(css("tbody strong")) == ["Mirin", "Sake"]
    expect tab.texts(css("tbody .badge")) == ["Alcohol", "Alcohol"]
    expect tab.is_visible("Rice wine")
  })
}

test "a stray click beside a dialog doesn't lose what was entered" with test_tabs {
  play(() => {
    editor = signed_in("admin")
    _ = editor.send(Server.ingredients.add(Ingredient { name: "Dashi" }))
    tab = editor.open_tab("/ingredients")
    tab.click(each("Add an ingredient", "Edit Dashi"))
    tab.click("Fish")
    tab.point_at(css("dialog[open]"), -40.0, 20.0)
    tab.pointer_down()
    tab.pointer_up()
    expect tab.is_visible("Save") and tab.is_checked("Fish")
  })
}

test "no two ingredients have the same name, however it's typed" {
  play(() => {
    editor = signed_in("admin")
    for name in ["Sake", "Mirin"] { _ = editor.send(Server.ingredients.add(Ingredient { name })) }
    (again, mirin) = (Ingredient { name: " SAKE " }, listed(editor, "Mirin"))
    expect editor.send(Server.ingredients.add(again)) fails e
      and e.message == "Sake is already on the list."
    expect editor.send(Server.ingredients.update(mirin.id, Edit.of(mirin.details, again))) fails e
      and e.message == "Sake is already on the list."
  })
}

test "a cook can read the ingredients but not change them, and a visitor can do neither" {
  play(() => {
    (cook, sake) = (joined("ann"), Ingredient { name: "Sake" })
    id = signed_in("admin").send(Server.ingredients.add(sake))
    expect listed(cook, "Sake").id == id
    expect cook.send(Server.ingredients.add(sake)) fails e and e.kind is :forbidden
    expect cook.send(Server.ingredients.update(id, Edit.of(sake, sake))) fails e
      and e.kind is :forbidden
    expect anonymous().send(Server.ingredients.list()) fails e and e.kind is :signed_out
  })
}

test "a second space doesn't make a new ingredient" {
  play(() => {
    editor = signed_in("admin")
    _ = editor.send(Server.ingredients.add(Ingredient { name: "Soy sauce" }))
    expect editor.send(Server.ingredients.add(Ingredient { name: "Soy  sauce" })) fails e
      and e.message == "Soy sauce is already on the list."
  })
}

// Ways to type or paste each piece of "Red ダシ", which a reader would take for the same.
const spellings: List<List<Text>> = [
  ["", " ", "\u{3000}", "\u{200b}", "\u{200e} "],
  ["Red", "RED", "Ｒｅｄ", "Re\u{ad}d"],
  [" ", "  ", "\t", "\u{a0}", "\u{3000}", " \u{200b} "],
  ["ダシ", "ﾀﾞｼ", "タ\u{3099}シ"],
  ["", " ", "\u{2060}", "\u{feff}"],
]

fn spelled(choices: [u8; 5]) -> Text {
  List.filled_by(5, i => Text(spellings[i][Int(choices[i]) % spellings[i].size])).join("")
}

test "names that read alike are one ingredient, whoever types them" (one: [u8; 5], other: [u8; 5]) {
  play(() => {
    (editor, sake) = (signed_in("admin"), Ingredient { name: "Sake" })
    dashi_id = editor.send(Server.ingredients.add(Ingredient { name: spelled(one) }))
    sake_id = editor.send(Server.ingredients.add(sake))
    twin = Ingredient { name: spelled(other) }
    refusal = "{spelled(one)} is already on the list."
    expect editor.send(Server.ingredients.add(twin)) fails e and e.message == refusal
    expect editor.send(Server.ingredients.update(sake_id, Edit.of(sake, twin))) fails e
      and e.message == refusal

    id = editor.send(new_question(Asked { ..about_mirin(), subject: :unlisted(twin.name) }))
    expect editor.send(Server.questions.one(id)).asked.subject == :listed(dashi_id)
  })
}

test "names that differ by a mark are two ingredients" {
  play(() => {
    editor = signed_in("admin")
    for name in ["カキ", "カギ", "Pate", "Pâté"] {
      expect editor.send(Server.ingredients.add(Ingredient { name })) succeeds
    }
  })
}

import test_tabs { css }
import server/scenarios { TestClient, anonymous }
import ./account { joined, signed_in }
import ./main { play }

with scenarios

pub fn listed(client: TestClient, name: Str) -> ListedIngredient {
  all = client.send(Server.ingredients.list())
  copy (all.first_where(it => it.details.name == name) else panic("no such ingredient"))
}

test "an editor adds ingredients and corrects one" with test_tabs {
  play(() => {
    tab = signed_in("admin").open_tab("/ingredients")
    for name in ["Sake", "Mirin"] {
      tab.click("Add an ingredient")
      tab.type("Name", name)
      tab.click("Alcohol")
      tab.click("Save")
    }

    tab.click("Edit Sake")
    tab.type("What it is", "Rice wine")
    tab.click("Save")
    expect tab.texts(css("tbody strong")) == ["Mirin", "Sake"]
    expect tab.texts(css("tbody .badge")) == ["Alcohol", "Alcohol"]
    expect tab.is_visible("Rice wine")
  })
}

test "no two ingredients have the same name, however it's typed" {
  play(() => {
    editor = signed_in("admin")
    for name in ["Sake", "Mirin"] { _ = editor.send(Server.ingredients.add(Ingredient { name })) }
    (again, mirin) = (Ingredient { name: " SAKE " }, listed(editor, "Mirin"))
    expect editor.send(Server.ingredients.add(again)) fails e
      and e.message == "Sake is already on the list."
    expect editor.send(Server.ingredients.update(mirin.id, Edit.of(mirin.details, again))) fails e
      and e.message == "Sake is already on the list."
  })
}

test "an ingredient's measure can't be changed" {
  play(() => {
    (editor, sake) = (signed_in("admin"), Ingredient { name: "Sake" })
    id = editor.send(Server.ingredients.add(sake))
    change = Edit.of(sake, Ingredient { ..sake, measure: :weight })
    expect editor.send(Server.ingredients.update(id, change)) fails e
      and e.message.contains("can't be changed")
  })
}

test "a cook can read the ingredients but not change them, and a visitor can do neither" {
  play(() => {
    (cook, sake) = (joined("ann"), Ingredient { name: "Sake" })
    id = signed_in("admin").send(Server.ingredients.add(sake))
    expect listed(cook, "Sake").id == id
    expect cook.send(Server.ingredients.add(sake)) fails e and e.kind is :forbidden
    expect cook.send(Server.ingredients.update(id, Edit.of(sake, sake))) fails e
      and e.kind is :forbidden
    expect anonymous().send(Server.ingredients.list()) fails e and e.kind is :signed_out
  })
}

test "a second space doesn't make a new ingredient" {
  play(() => {
    editor = signed_in("admin")
    _ = editor.send(Server.ingredients.add(Ingredient { name: "Soy sauce" }))
    expect editor.send(Server.ingredients.add(Ingredient { name: "Soy  sauce" })) fails e
      and e.message == "Soy sauce is already on the list."
  })
}

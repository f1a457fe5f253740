import tasks
import test_tabs { css }
import server/scenarios { kill, start, wait }
import ../share/food { Ingredient, Kind }
import ./account { joined, signed_in }
import ./ingredients
import ./main { play }
import ./scenes { new_tick }

with scenarios

fn add_ingredients() {
  editor = signed_in("admin")
  for details in [
    Ingredient { name: "Water", shelf: :basics },
    Ingredient { name: "Salt", shelf: :basics },
    Ingredient { name: "Honey" },
    Ingredient { name: "Sake", description: "Rice wine", contains: [:alcohol] },
  ] {
    _ = editor.send(Server.ingredients.add(details))
  }
}

test "a cook ticks what they have and avoid, and avoiding wins" with test_tabs {
  play(() => {
    add_ingredients()
    tab = joined("ann").open_tab("/kitchen")
    tab.click("I have all the basics")
    tab.click("Have Sake")
    expect tab.is_visible("3 to cook with") and tab.is_visible("0 avoided")
    tab.click("Alcohol")
    tab.click("Avoid Honey")

    kill()
    start([])
    tab.reload()
    expect tab.is_checked("Have Water") and tab.is_checked("Have Sake")
    expect tab.is_checked("Avoid Sake") and tab.is_disabled("Avoid Sake")
    expect tab.is_visible("2 to cook with") and tab.is_visible("2 avoided")
    tab.click("Avoid Honey")
    expect tab.is_visible("1 avoided")
    expect joined("bo").send(Server.kitchen.mine()) == Ticks {}
  })
}

test "wherever a cook ticks, they're told that only a kind covers what's made from a food"
    with test_tabs {
  play(() => {
    address = each("/kitchen", "/ask")
    tab = joined("ann").open_tab(address)
    if address == "/ask" { tab.click("Tick what you have and avoid") }
    kinds = css("[aria-label='Kinds of food to avoid']")
    expect tab.has_text(kinds, "Avoiding one ingredient doesn't cover what's made from it")
    expect tab.has_text(kinds, "tick a kind here")
  })
}

test "a search finds an ingredient by its description" with test_tabs {
  play(() => {
    add_ingredients()
    tab = joined("ann").open_tab("/kitchen")
    tab.type("Find an ingredient", "WINE")
    expect tab.texts(css(".shelf strong")) == ["Sake"]
    tab.type("Find an ingredient", "durian")
    expect tab.is_visible("No ingredient matches that.")
  })
}

test "all the basics are ticked, even if a search is hiding some" with test_tabs {
  play(() => {
    add_ingredients()
    tab = joined("ann").open_tab("/kitchen")
    tab.type("Find an ingredient", each("", "water", "salt", "a"))
    tab.click("I have all the basics")
    tab.type("Find an ingredient", "")
    expect tab.is_checked("Have Water") and tab.is_checked("Have Salt")
    expect tab.is_visible("2 to cook with")
  })
}

test "a tick goes back if it can't be saved" with test_tabs {
  play(() => {
    add_ingredients()
    tab = joined("ann").open_tab("/kitchen")
    tab.set_network(:offline)
    tab.click("Avoid Honey")
    expect tab.is_checked("Avoid Honey")
    wait(1m)
    expect not tab.is_checked("Avoid Honey")
    expect tab.has_text(css("body"), "The server can't be reached")
  })
}

test "ticks that are sent at the same time are all kept" {
  play(() => {
    ann = joined("ann")
    _ = tasks.map_index(
      Kind.all.size,
      i => ann.post_call(new_tick(:avoids_kind(Kind.all[i]), true)),
    )
    expect ann.send(Server.kitchen.mine()).avoided_kinds.size == Kind.all.size
  })
}

test "an ingredient that doesn't exist can't be ticked" {
  play(() => {
    expect joined("ann").send(new_tick(:has("nonsense"), true)) fails e
      and e.message == "That ingredient isn't on the list."
  })
}

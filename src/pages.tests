// Steps and readings on the page that several files of tests use.
import test_tabs { BrowserTab, css }
import server/scenarios { TestClient }

// Fills in one row of a substitution's form, such as "Instead of" or "Part 2".
pub fn type_part(tab: BrowserTab, row: Str, number: Str, unit: Str, name: Str, job: Str) {
  tab.type("{row}: ingredient", name)
  tab.press("enter")
  tab.type("{row}: amount", number)
  tab.type("{row}: unit", unit)
  tab.type("{row}: job", job)
}

pub fn pick_for_check(tab: BrowserTab, ingredient: Str) {
  tab.type("Do you have…?", ingredient)
  tab.press("enter")
}

pub fn send_check(tab: BrowserTab, cook: Str, ingredient: Str) {
  tab.click("Check with {cook} first?")
  pick_for_check(tab, ingredient)
  tab.click("Send the check")
}

// What each check on the screen asked, with whatever is said beside that.
pub fn exchanges(tab: BrowserTab) -> Text { tab.texts(css(".exchange li > span")).join(" ") }

// Returns the text of each of a cook's screens that has `marker`. It follows the navigation, so a
// screen that's added there is covered too.
pub fn screens_with(cook: TestClient, question_id: Str, marker: Str) -> List<Text> {
  tab = cook.open_tab("/questions/{question_id}")
  var screens = tab.texts(css("main"))
  for label in tab.texts(css("header nav a")) {
    tab.click(css("header nav a", text: label))
    screens += tab.texts(css("main"))
  }

  screens.retain(screen => screen.contains(marker))
  expect not screens.is_empty()
  screens
}

// What someone has typed in a dialog stays until they send it or cancel.
import test_tabs { BrowserTab, css }
import server/scenarios
import ./main { play }
import ./office { Office }

fn click_beside_dialog(tab: BrowserTab) {
  tab.point_at(css("dialog[open]"), -20.0, 20.0)
  tab.pointer_down()
  tab.pointer_up()
}

test "a click beside the dialog doesn't throw away a question" with scenarios, test_tabs {
  play(() => {
    office = Office()
    tab = office.open(office.ann)
    tab.click("Ask about sentence 2")
    tab.click("pump")
    tab.type("Your question", "Air or water?")
    click_beside_dialog(tab)
    expect tab.value("Your question") == "Air or water?"
    tab.click("Ask for every language")
    expect tab.texts(css("#sentence-2 .question")) == ["Air or water?"]
  })
}

test "each dialog with a form keeps its typing until it's canceled" with scenarios, test_tabs {
  play(() => {
    office = Office()
    tab = office.open(office.mia)
    (clicks, field) = each(
      ("Manuals > New manual", "Title"),
      ("Ask about sentence 2", "Your question"),
      ("Add sentences", "Sentences"),
      ("More for sentence 2 > Add sentences below", "Sentences"),
      ("More for sentence 2 > Reword", "Wording"),
    )
    for label in clicks.split_text(" > ") { tab.click(label) }
    tab.type(field, "Hard work.")
    click_beside_dialog(tab)
    expect tab.count(css("dialog[open]")) == 1 and tab.value(field) == "Hard work."

    tab.press("escape")
    expect tab.count(css("dialog[open]")) == 0
  })
}

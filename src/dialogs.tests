// What someone has typed in a dialog stays until they send it or cancel.
import test_tabs { BrowserTab, css }
import server/scenarios
import ./main { play }
import ./office { Office }

fn click_beside_dialog(tab: BrowserTab) {
  tab.point_at(css("dialog[open]"), -20.0, 20.0)
  tab.pointer_down()
  tab.pointer_up()
}

test "a click beside the dialog doesn't throw away a question" with scenarios, test_tabs {
  play(() => {
    office = Office()
    tab = office.open(office.ann)
    tab.click("Ask about sentence 2")
    tab.click("pump")
    tab.type("Your question", "Air or water?")
    click_beside_dialog(tab)
    expect tab.value("Your question") == "Air or water?"
    tab.click("Ask for every language")
    expect tab.texts(css("#sentence-2 .question")) == ["Air or water?"]
  })
}

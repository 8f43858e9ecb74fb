import test_tabs { BrowserTab, css }
import server/scenarios
import ./main { play }
import ./office { with_three_due }

test "the Team tab counts each translator's applied and reopened cards" with scenarios, test_tabs {
  play(() => {
    (office, id) = with_three_due()
    _ = office.ask(office.bo, 4, "lid")
    for number in 1..=3 { office.confirm(office.ann, id, number) }
    office.confirm(office.bo, id, 2)
    tab = office.open(office.mia, "/team")
    expect tab.texts(css(".language")) == ["German", "Swedish"]
    expect tab.texts(css(".applied-count")) == ["3 of 3", "1 of 3"]
    expect tab.texts(css(".reopened-count")) == ["0", "0"]

    office.reword(1, "Prime the pump for 15 seconds.")
    tab.reload()
    expect tab.texts(css(".applied-count")) == ["2 of 3", "1 of 3"]
    expect tab.texts(css(".reopened-count")) == ["1", "0"]
  })
}

// What's under each sentence on a thread's screen.
fn yet_to_apply(tab: BrowserTab) -> List<Text> {
  List.filled_by(tab.count(css(".appearance")), i => {
    tab.texts(css(".appearance:nth-child({i + 1}) .yet-to-apply")).join("")
  })
}

test "an answered thread's screen names who has yet to apply it" with scenarios, test_tabs {
  play(() => {
    (office, id) = with_three_due()
    for number in 1..=3 { office.confirm(office.ann, id, number) }
    office.confirm(office.bo, id, 2)
    tab = office.open_thread(each(office.mia, office.ann), id)
    expect yet_to_apply(tab) == ["Yet to apply: bo (Swedish)", "", "Yet to apply: bo (Swedish)"]

    office.reword(2, "Prime the pump for 25 seconds.")
    tab.reload()
    expect yet_to_apply(tab)[1] == "Yet to apply: ann (German), bo (Swedish)"
    expect yet_to_apply(office.open_thread(office.mia, office.ask(office.bo, 4, "lid"))) == [""]
  })
}

import test_tabs { css }
import server/scenarios
import ./main { play }
import ./office { with_three_due }

test "the Team tab counts each translator's applied and reopened cards" with scenarios, test_tabs {
  play(() => {
    (office, id) = with_three_due()
    _ = office.ask(office.bo, 4, "lid")
    for number in 1..=3 { office.confirm(office.ann, id, number) }
    office.confirm(office.bo, id, 2)
    tab = office.open(office.mia, "/team")
    expect tab.texts(css(".language")) == ["German", "Swedish"]
    expect tab.texts(css(".applied-count")) == ["3 of 3", "1 of 3"]
    expect tab.texts(css(".reopened-count")) == ["0", "0"]

    office.reword(1, "Prime the pump for 15 seconds.")
    tab.reload()
    expect tab.texts(css(".applied-count")) == ["2 of 3", "1 of 3"]
    expect tab.texts(css(".reopened-count")) == ["1", "0"]
  })
}

import test_tabs { css }
import server/scenarios
import ./main { play }
import ./office { Office }

test "the board and the first screen count only what's current" with scenarios, test_tabs {
  play(() => {
    office = Office()
    id = office.answered_question()
    _ = office.ask(office.bo, 5, "lid")
    office.confirm(office.ann, id, 2)
    office.answer(id, "The water pump.")
    office.confirm(office.ann, id, 3)
    for number in 2..=4 { office.confirm(office.bo, id, number) }

    tab = office.open(office.ann, "/questions")
    expect tab.texts(css(".row-link")) == ["“pump”", "“lid”"]
    expect tab.texts(css(".sentence-count")) == ["3", "1"]
    expect tab.texts(css(".applied-count")) == ["4 of 6"]
    expect tab.texts(css("table .badge")) == ["2 to apply", "No answer yet"]
    tab.visit("/")
    expect tab.texts(css(".manual-card .badge")) == ["1 unanswered", "2 to apply", "1 reopened"]
    expect office.bo.open_tab("/").texts(css(".manual-card .badge")) == ["1 unanswered"]
  })
}

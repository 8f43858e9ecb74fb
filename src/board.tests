import test_tabs { css }
import server/scenarios
import ./main { play }
import ./office { Office }

test "the board and the first screen count only what's current" with scenarios, test_tabs {
  play(() => {
    office = Office()
    id = office.answered_question()
    _ = office.ask(office.bo, 5, "lid")
    office.confirm(office.ann, id, 2)
    office.answer(id, "The water pump.")
    office.confirm(office.ann, id, 3)
    for number in 2..=4 { office.confirm(office.bo, id, number) }

    tab = office.open(office.ann, "/questions")
    expect tab.texts(css(".row-link")) == ["“pump”", "“lid”"]
    expect tab.texts(css(".sentence-count")) == ["3", "1"]
    expect tab.texts(css(".applied-count")) == ["4 of 6"]
    expect tab.texts(css("table .badge")) == ["2 to apply", "No answer yet"]
    tab.visit("/")
    expect tab.texts(css(".manual-card .badge")) == ["1 unanswered", "2 to apply", "1 reopened"]
    expect office.bo.open_tab("/").texts(css(".manual-card .badge")) == ["1 unanswered"]
  })
}

test "the board puts first what its reader has to apply, then what's unanswered, then the oldest"
    with scenarios, test_tabs {
  play(() => {
    office = Office("Open the lid.\nFill the tank.\nStart the pump.\nDrain the hose.", limit: 0)
    for i, word in ["Open", "Fill", "Start", "Drain"] {
      id = office.ask(office.bo, i + 1, word)
      if word != "Fill" { office.answer(id, "By hand.") }
      if word is "Open" | "Drain" { office.confirm(office.ann, id, i + 1) }
    }

    for (person, phrases) in [
      (office.ann, "“Start” “Fill” “Open” “Drain”"),
      (office.bo, "“Open” “Start” “Drain” “Fill”"),
      (office.mia, "“Fill” “Open” “Start” “Drain”"),
    ] {
      expect office.open(person, "/questions").texts(css(".row-link")).join(" ") == phrases
    }
  })
}

import test_tabs { BrowserTab, css, wait }
import server/scenarios
import ./main { play }
import ./office { Office, with_three_due }

test "a long manual is in pages, and a search keeps each sentence's number"
    with scenarios, test_tabs {
  play(() => {
    office = Office()
    office.add_sentences("Wait.\n".repeat(45) + "Dry the LID.")
    tab = office.open(office.ann)
    expect tab.count(css(".sentence")) == 50 and not tab.is_visible("Add sentences")
    tab.click("Next page")
    expect tab.texts(css(".line-number")) == ["51", "52"]

    tab.type("Search the sentences", "lid")
    wait(1s)
    expect tab.texts(css(".line-number")) == ["5", "52"]
  })
}

// The phrases in the margin of each sentence that has any.
fn margins(tab: BrowserTab) -> List<Text> {
  tab.texts(css(".line-number")).filter_map(number => {
    phrases = tab.texts(css("#sentence-{number} .margin-card h3"))
    if phrases.is_empty() { none } else { some("{number}: {phrases.join(" ")}") }
  })
}

test "each thread is on its own sentences on a later page, and in a search"
    with scenarios, test_tabs {
  play(() => {
    office = Office()
    office.add_sentences("Wait.\n".repeat(43))
    office.add_sentences("""
      Prime the lid for 1 minute.
      Prime the pump for 5 seconds.
      Dry the lid.
      Prime the pump lid for 5 seconds.
      Prime the lid for 7 seconds.
      """)
    id = office.answered_question()
    _ = office.ask(office.bo, 5, "lid")
    tab = office.open(office.ann)
    expect margins(tab) == ["2: “pump”", "3: “pump”", "4: “pump”", "5: “lid”", "50: “lid”"]
    tab.click("Next page")
    expect margins(tab) == ["51: “pump”", "53: “pump” “lid”", "54: “lid”"]

    tab.type("Search the sentences", "lid")
    wait(1s)
    expect margins(tab) == ["5: “lid”", "50: “lid”", "53: “pump” “lid”", "54: “lid”"]
    tab.click("I've applied “pump” in sentence 53")
    expect office.standings(office.ann, id)
      == [:to_apply, :to_apply, :to_apply, :to_apply, :applied]
  })
}

test "a margin shows all of its threads" with scenarios, test_tabs {
  play(() => {
    office = Office("Prime the pump.")
    questions = List.filled_by(60, i => Text("Question {i}?"))
    for question in questions { _ = office.ask(office.ann, 1, "pump", question) }
    expect office.open(office.bo).texts(css("#sentence-1 .question")) == questions
  })
}

test "a search has pages too, and a page that isn't there gives the nearest" with scenarios {
  play(() => {
    office = Office("Wait.\nPrime the pump.\n".repeat(52))
    id = office.ask(office.ann, 2, "pump")
    (wanted, shown) = each((Int.min_value(), 1), (0, 1), (2, 2), (3, 2), (Int.max_value(), 2))
    found = office.bo.send(Server.reader.page(office.manual_id, " PUMP ", wanted))
    expect found.number == shown and found.page_count == 2
    expect found.entries.map(entry => entry.line.number)
      == if shown == 1 { List.filled_by(50, i => 2 * Int(i) + 2) } else { [102, 104] }
    expect found.entries.all(entry => entry.margin.map(it => it.thread.id) == [id])
  })
}

test "what's left has just the sentences with a card to apply, each with its whole margin"
    with scenarios, test_tabs {
  play(() => {
    (office, id) = with_three_due()
    office.confirm(office.bo, id, 2)
    _ = office.ask(office.bo, 1, "seconds")
    _ = office.ask(office.bo, 4, "lid")
    tab = office.open(office.bo)
    tab.click("Only what's left for me")
    expect tab.texts(css(".line-number")) == ["1", "3"]
    expect margins(tab) == ["1: “pump” “seconds”", "3: “pump” “seconds”"]

    tab.type("Search the sentences", "then")
    wait(1s)
    expect tab.texts(css(".line-number")) == ["3"]
    tab.click("I've applied “pump” in sentence 3")
    expect tab.texts(css(".empty")) == ["Nothing that's left for you matches that search."]

    tab.type("Search the sentences", "")
    wait(1s)
    tab.click("I've applied “pump” in sentence 1")
    expect tab.texts(css(".empty")) == ["Nothing is left for you."]
    tab.click("Only what's left for me")
    expect tab.count(css(".sentence")) == 5
  })
}

test "what's left has pages of its own, and begins at the first" with scenarios, test_tabs {
  play(() => {
    office = Office("Wait.\nPrime the pump.\n".repeat(52))
    office.confirm(office.ann, office.answered_question(), 2)
    tab = office.open(office.ann, "?page=3")
    tab.click("Only what's left for me")
    expect tab.texts(css(".line-number")) == List.filled_by(50, i => Text("{2 * i + 4}"))
    tab.click("Next page")
    expect margins(tab) == ["104: “pump”"]
  })
}

test "a link to what's left shows the whole manual to a manager who isn't on the team"
    with scenarios, test_tabs {
  play(() => {
    (office, _) = with_three_due()
    expect office.open(office.ann, "?only_left=true").count(css(".sentence")) == 3
    tab = office.open(office.mia, "?only_left=true")
    expect tab.count(css(".sentence")) == 5 and not tab.is_visible("Only what's left for me")
  })
}

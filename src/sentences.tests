import test_tabs { BrowserTab, css }
import server/scenarios { becomes_true, wait }
import ./account { signed_in }
import ./board
import ./confirmations
import ./main { play }
import ./office { Office }
import ./reader

test "each line is a sentence or a heading" {
  parsed = parse("\u{feff}# Care\r\n\r\n  Rinse it. \n## Filter\n#2 screwdriver\n#\n\u{a0}")
  expect parsed.map(it => it.text) == ["Care", "Rinse it.", "Filter", "#2 screwdriver", "#"]
  expect parsed.map(it => it.is_heading) == [true, false, true, false, false]
}

test "a manager pastes sentences, and puts more between them from a file"
    with scenarios, test_tabs {
  play(() => {
    tab = Office().mia.open_tab("/")
    tab.click("New manual")
    tab.type("Title", "Toaster")
    tab.click("Create manual")
    expect tab.is_visible("This manual has no sentences yet.")
    tab.click("Add sentences")
    tab.type("Sentences", "# Toasting\nPlug it in.\nWait.")
    tab.click("Add to the manual")

    tab.click("More for sentence 2")
    tab.click("Add sentences below")
    tab.add_file("more.txt", "text/plain", "Add bread.\nPush the lever.")
    tab.type(css("input[type=file]"), "more.txt")
    tab.click("Add to the manual")
    expect tab.texts(css(".sentence"))
      == ["Toasting", "Plug it in.", "Add bread.", "Push the lever.", "Wait."]
    expect tab.texts(css("h2.sentence")) == ["Toasting"]
  })
}

test "a paste with a mistake in it adds nothing, and nor can a translator" with scenarios {
  play(() => {
    office = Office()
    (person, text, refusal) = each(
      (copy office.mia, Text(" \n"), "Enter at least one sentence."),
      (copy office.mia, "Fine.\n\n{"x".repeat(501)}", "Line 3 has over 500 characters."),
      (copy office.mia, "Wait.\n".repeat(1_995), "This manual has room for 1,994 more sentences."),
      (copy office.ann, Text("Fine."), "You don't have permission to do that."),
    )
    expect person.send(Server.sentences.add(office.manual_id, none, text)) fails e
      and e.message.contains(refusal)
    expect office.entries(office.mia).size == 6
  })
}

test "rewording a sentence reopens its answers, and deleting one leaves its thread"
    with scenarios, test_tabs {
  play(() => {
    office = Office()
    id = office.answered_question()
    for number in [2, 3] { office.confirm(office.ann, id, number) }
    (stale, old_line) = (Seen.of(office.target(office.bo, id, 2)), office.seen_sentence(2))
    tab = office.open(office.mia)
    tab.click("More for sentence 2")
    tab.click("Reword")
    tab.type("Wording", "Prime the pump for 20 seconds.")
    tab.click("Save")
    expect office.standings(office.ann, id) == [:sentence_changed, :applied, :to_apply]
    expect office.bo.send(Server.confirmations.confirm(office.manual_id, stale)) fails e
      and e.message.contains("The sentence has changed")
    expect office.mia.send(Server.sentences.delete(office.manual_id, old_line)) fails e
      and e.code == "changed_elsewhere"

    tab.click("More for sentence 2")
    tab.click("Delete")
    tab.click("Delete it")
    expect office.numbers_with(office.ann, id) == [2, 3]
    expect office.standings(office.ann, id) == [:applied, :to_apply]
  })
}

test "saving a sentence unchanged reopens nothing, but changing it back does" with scenarios {
  play(() => {
    office = Office()
    (id, text) = (office.answered_question(), office.line(2).text)
    office.confirm(office.ann, id, 2)
    office.reword(2, " {text} ")
    expect office.standings(office.ann, id)[0] is :applied

    for wording in [text.upper_ascii(), text] {
      office.reword(2, wording)
      expect office.standings(office.ann, id)[0] is :sentence_changed
    }
  })
}

test "a thread comes off its own sentence if that's reworded too far, and stays on the board"
    with scenarios {
  play(() => {
    office = Office()
    id = office.answered_question()
    office.reword(2, each("Prime the hose for 10 seconds.", "Start the pump."))
    expect office.numbers_with(office.ann, id) == [3, 4]
    expect office.ann.send(Server.board.list(office.manual_id)).map(row => row.id) == [id]
  })
}

// ## Deleting

const five = "One.\nTwo.\nThree.\nFour.\nFive."

fn begin_to_delete(tab: BrowserTab, number: Int) {
  tab.click("More for sentence {number}")
  tab.click("Delete")
}

fn texts(office: Office) -> List<Text> { office.entries(office.mia).map(entry => entry.line.text) }

test "a sentence that has only moved is deleted at the first try, but not one that was reworded"
    with scenarios, test_tabs {
  set_time_limit(2m)
  play(() => {
    office = Office(five)
    tab = office.open(signed_in("admin"))
    for _ in 0..2 {
      begin_to_delete(tab, 2)
      tab.click("Delete it")
    }

    expect texts(office) == ["One.", "Four.", "Five."]

    // The other manager's change may or may not have reached the screen.
    delay = each(0s, 15s)
    begin_to_delete(tab, 2)
    _ = office.mia.send(Server.sentences.add(office.manual_id, office.line(1).id, "Above."))
    wait(delay)
    tab.click("Delete it")
    expect texts(office) == ["One.", "Above.", "Five."]

    begin_to_delete(tab, 3)
    for text in ["Six.", "Five."] { office.reword(3, text) }
    wait(delay)
    tab.click("Delete it")
    expect texts(office) == ["One.", "Above.", "Five."]
    expect tab.screen().contains("changed since")

    begin_to_delete(tab, 3)
    tab.click("Delete it")
    expect texts(office) == ["One.", "Above."]
  })
}

test "a sentence that moves to the next page is still deleted" with scenarios, test_tabs {
  play(() => {
    office = Office("{"Wait.\n".repeat(49)}Last.")
    tab = office.open(signed_in("admin"))
    begin_to_delete(tab, 50)
    _ = office.mia.send(Server.sentences.add(office.manual_id, office.line(1).id, "Above."))
    expect becomes_true(15s, () => tab.count(css(".sentence", text: "Last.")) == 0)
    tab.click("Delete it")
    expect office.mia.send(Server.reader.page(office.manual_id, "Last", 1)).entries.is_empty()
  })
}

import tasks
import test_tabs { css }
import server/scenarios { becomes_true }
import ./account { joined }
import ./board
import ./main { play }
import ./manuals { Settings }
import ./office { Office }

test "one translator's question shows for everyone, on just the sentences that are like it"
    with scenarios {
  play(() => {
    office = Office()
    id = office.ask(office.ann, 2, "pump")
    expect office.numbers_with(each(copy office.bo, copy office.mia), id) == [2, 3, 4]
  })
}

test "a question spreads to sentences that are added later, but only in its manual" with scenarios {
  play(() => {
    office = Office()
    id = office.ask(office.ann, 2, "pump")

    // The first is one word from sentence 4, which the thread is on, but three from sentence 2.
    office.add_sentences("Then prime the pump for 3 more minutes.\nFill the pump for 1 seconds.")
    expect office.numbers_with(office.bo, id) == [2, 3, 4, 8]

    manual_id = office.mia.send(Server.manuals.create(Settings { title: "Urn", limit: 2 }))
    other = Office { ..office, manual_id }
    other.add_sentences("Prime the pump for 10 seconds.")
    expect other.numbers_with(other.mia, id).is_empty()
  })
}

test "a question needs a phrase from the sentence as it is, and an asker on the team"
    with scenarios {
  play(() => {
    office = Office()
    line = office.line(2)
    (person, seen, first, last, refusal) = each(
      (office.ann, line.text, 3, 2, "Pick the words"),
      (office.ann, line.text, 5, 6, "Pick the words"),
      (office.ann, Text("Prime it."), 0, 0, "has been reworded"),
      (joined("mal"), line.text, 0, 0, "you aren't on its team"),
    )
    selection = Selection { first, last }
    call = Server.asking.ask(office.manual_id, line.id, Seen.of(seen), selection, "Why?")
    expect person.send(call) fails e and e.message.contains(refusal)
  })
}

test "of three who ask a manual's 500th question at once, one gets it, and other manuals have room"
    with scenarios {
  set_time_limit(2m)
  play(() => {
    office = Office()
    line = office.line(5)
    asking = Server.asking.ask(
      office.manual_id,
      line.id,
      Seen.of(line.text),
      Selection { first: 2, last: 2 },
      "Why?",
    )
    for _ in 0..499 { _ = office.ann.send(asking) }

    people = [copy office.ann, copy office.bo, copy office.mia]
    replies = tasks.map_index(3, i => people[i].post_call(asking))
    expect replies.count(reply => reply.status() == 200) == 1
    expect replies.count(reply => reply.contains("This manual has 500 questions")) == 2
    expect office.bo.send(Server.board.list(office.manual_id)).size == 500

    manual_id = office.mia.send(Server.manuals.create(Settings { title: "Urn", limit: 2 }))
    other = Office { ..office, manual_id }
    other.add_sentences("Lift the lid.")
    expect other.numbers_with(other.mia, other.ask(other.mia, 1, "lid")) == [1]
  })
}

test "a translator picks a phrase, sees its reach, and the others see it in place"
    with scenarios, test_tabs {
  play(() => {
    office = Office()
    (anns, bos) = (office.open(office.ann), office.open(office.bo))
    anns.click("Ask about sentence 2")
    anns.type("Your question", "Air or water?")
    anns.click("Ask for every language")
    expect anns.is_visible("Pick the words that you're asking about.")

    anns.click("pump")
    anns.click("the")
    expect anns.is_visible("It will also show on 2 other sentences.")
    expect anns.texts(css(".match .number")) == ["3", "4"]
    anns.click("Ask for every language")

    expect becomes_true(15s, () => bos.count(css(".margin-card")) == 3)
    expect bos.texts(css(".sentence mark")) == ["the pump", "the pump", "the pump"]
    expect bos.texts(css(".likeness")) == ["Asked here", "Only a number differs", "2 words differ"]
    expect bos.texts(css("#sentence-4 .question")) == ["Air or water?"]
    expect bos.texts(css("#sentence-4 ins")) == ["Then", "3", "minutes"]
    expect bos.texts(css("#sentence-4 del")) == ["10", "seconds"]
    expect bos.texts(css("#sentence-4 .uncounted")) == ["10", "3"]
  })
}

test "phrases that overlap leave the sentence whole" with scenarios, test_tabs {
  play(() => {
    office = Office()
    office.add_sentences("Décalcifiez — d’abord — la chaudière.")
    _ = office.ask(office.ann, 7, "d'abord la")
    _ = office.ask(office.bo, 7, "la chaudière")
    tab = office.open(office.ann)
    expect tab.texts(css("#sentence-7 .sentence")) == ["Décalcifiez — d’abord — la chaudière."]
    expect tab.texts(css(".sentence mark")) == ["d’abord —", "la", "chaudière"]
  })
}

// Sentences 1 to 25 differ only in their numbers, and Bo has asked about "Tighten" in the first.
fn with_bolts() -> Office {
  bolts = List.filled_by(25, i => Text("Tighten bolt {i + 1} to {i + 11} Nm.\n")).join("")
  office = Office("{bolts}Close the lid.", limit: 0)
  _ = office.ask(office.bo, 1, "Tighten", "By hand?")
  office
}

test "at a limit of 0, a question still spreads to sentences with other numbers"
    with scenarios, test_tabs {
  play(() => {
    office = with_bolts()
    tab = office.open(office.ann)
    expect tab.has_text(css("hgroup"), "Questions spread to sentences with the same words.")
    expect tab.texts(css("#sentence-2 .likeness")) == ["Only numbers differ"]
  })
}

test "the ask dialog shows what's been asked, and the first twenty sentences that a phrase reaches"
    with scenarios, test_tabs {
  set_time_limit(2m)
  play(() => {
    office = with_bolts()
    tab = office.open(office.ann)
    tab.click("Ask about sentence 3")
    expect tab.texts(css(".already-asked > *")) == ["Already asked", "“Tighten”: By hand?"]
    tab.click("bolt")
    expect tab.is_visible("It will also show on 24 other sentences.")
    expect tab.texts(css(".match .number")).join(" ")
      == "1 2 4 5 6 7 8 9 10 11 12 13 14 15 16 17 18 19 20 21"

    for (word, picked) in [("Nm", "bolt 3 to 13 Nm"), ("to", "to")] {
      tab.click(word)
      expect tab.texts(css(".word-picker [aria-pressed=true]")).join(" ") == picked
    }

    tab.click("Cancel")
    tab.click("Ask about sentence 26")
    expect not tab.is_visible("Already asked")
    tab.click("lid")
    expect tab.is_visible("No other sentence is close enough for now.")
  })
}

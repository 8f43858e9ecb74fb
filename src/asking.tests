import server/scenarios
import ./account { joined }
import ./main { play }
import ./manuals { Settings }
import ./office { Office }

test "one translator's question shows for everyone, on just the sentences that are like it"
    with scenarios {
  play(() => {
    office = Office()
    id = office.ask(office.ann, 2, "pump")
    expect office.numbers_with(each(copy office.bo, copy office.mia), id) == [2, 3, 4]
  })
}

test "a question spreads to sentences that are added later, but only in its manual" with scenarios {
  play(() => {
    office = Office()
    id = office.ask(office.ann, 2, "pump")

    // The first is one word from sentence 4, which the thread is on, but three from sentence 2.
    office.add_sentences("Then prime the pump for 3 more minutes.\nFill the pump for 1 seconds.")
    expect office.numbers_with(office.bo, id) == [2, 3, 4, 8]

    manual_id = office.mia.send(Server.manuals.create(Settings { title: "Urn", limit: 2 }))
    other = Office { ..office, manual_id }
    other.add_sentences("Prime the pump for 10 seconds.")
    expect other.numbers_with(other.mia, id).is_empty()
  })
}

test "a question needs a phrase from the sentence as it is, and an asker on the team"
    with scenarios {
  play(() => {
    office = Office()
    line = office.line(2)
    (person, seen, first, last, refusal) = each(
      (office.ann, line.text, 3, 2, "Pick the words"),
      (office.ann, line.text, 5, 6, "Pick the words"),
      (office.ann, Text("Prime it."), 0, 0, "has been reworded"),
      (joined("mal"), line.text, 0, 0, "you aren't on its team"),
    )
    selection = Selection { first, last }
    call = Server.asking.ask(office.manual_id, line.id, Seen.of(seen), selection, "Why?")
    expect person.send(call) fails e and e.message.contains(refusal)
  })
}

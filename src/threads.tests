import test_tabs { css }
import server/scenarios { becomes_true }
import ./account { signed_in }
import ./main { play }
import ./office { Office }

test "an answer shows wherever its question does, and earlier ones are kept"
    with scenarios, test_tabs {
  play(() => {
    office = Office()
    id = office.ask(office.ann, 2, "pump")
    (mias, bos) = (office.open_thread(office.mia, id), office.open(office.bo))
    expect mias.texts(css(".card-row a")) == ["Sentence 2", "Sentence 3", "Sentence 4"]
    mias.type("Your answer", "The air pump.")
    mias.click("Share the answer")
    expect becomes_true(15s, () => bos.count(css(".answer", text: "The air pump.")) == 3)

    for text in ["The milk pump.", "The water pump."] {
      mias.click("Change the answer")
      mias.type("Your answer", text)
      mias.click("Share the answer")
    }

    anns = office.open_thread(office.ann, id)
    expect anns.texts(css(".current-answer .words")) == ["The water pump."]
    anns.click("2 earlier answers")
    expect anns.texts(css("details .words")) == ["The milk pump.", "The air pump."]
    expect not anns.is_visible("Change the answer")
  })
}

test "of two managers who answer at once, the second is shown the first's answer"
    with scenarios, test_tabs {
  play(() => {
    office = Office()
    id = office.ask(office.ann, 2, "pump")
    tab = office.open_thread(signed_in("admin"), id)
    tab.type("Your answer", "Water.")
    office.answer(id, "Air.")
    tab.click("Share the answer")
    expect tab.has_text(css("body"), "This changed to “Air.” while you were editing")
    expect tab.value("Your answer") == "Water."
    expect office.detail(office.ann, id).summary.answer?.text == "Air."
  })
}

test "a translator can't answer, and an answer can't be blank" with scenarios {
  play(() => {
    office = Office()
    id = office.ask(office.ann, 2, "pump")
    guess = Server.threads.answer(office.manual_id, id, Edit.of("", "Air."))
    expect office.ann.send(guess) fails e and e.kind is :forbidden
    expect office.answer(id, " \u{a0}") fails e and e.message.contains("Write an answer")
    expect office.detail(office.ann, id).summary.answer is none
  })
}

test "a thread whose only sentence is deleted still quotes it" with scenarios, test_tabs {
  play(() => {
    office = Office("Close the lid.")
    id = office.ask(office.ann, 1, "lid")
    office.delete(1)
    tab = office.open_thread(office.bo, id)
    expect tab.texts(css(".quotation")) == ["Close the lid."]
    expect tab.is_visible("Waiting for a manager's answer.") and tab.is_visible("On 0 sentences")
    expect tab.is_visible("This thread no longer shows on any sentence.")
  })
}

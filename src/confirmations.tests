import calls { Edit }
import tasks
import test_tabs { BrowserTab, css }
import server/scenarios { becomes_true, kill, start, wait }
import ./account { joined }
import ./main { play }
import ./office { Office }
import ./threads

test "a confirmation is for one person and one sentence, and outlasts a restart" with scenarios {
  play(() => {
    office = Office()
    id = office.answered_question()
    office.confirm(office.ann, id, 3)
    kill()
    start([])
    expect office.standings(office.ann, id) == [:to_apply, :applied, :to_apply]
    expect office.standings(office.bo, id) == [:to_apply, :to_apply, :to_apply]
  })
}

test "a changed answer reopens for everyone, even if it's changed back" with scenarios {
  play(() => {
    office = Office()
    id = office.answered_question()
    office.confirm(office.ann, id, 2)
    office.confirm(office.bo, id, 4)
    office.answer(id, " The air pump. ")
    expect office.standings(office.ann, id)[0] is :applied

    for text in ["The water pump.", "The air pump."] {
      office.answer(id, text)
      expect office.standings(office.ann, id) == [:answer_changed, :to_apply, :to_apply]
      expect office.standings(office.bo, id) == [:to_apply, :to_apply, :answer_changed]
    }
  })
}

test "an old screen can neither confirm nor undo" with scenarios {
  play(() => {
    office = Office()
    id = office.answered_question()
    stale = Seen.of(office.target(office.ann, id, 2))
    office.answer(id, "The water pump.")
    office.answer(id, "The air pump.")
    expect office.ann.send(Server.confirmations.confirm(office.manual_id, stale)) fails e
      and e.message.contains("The answer has changed")
    expect office.standings(office.ann, id)[0] is :to_apply

    office.confirm(office.ann, id, 2)
    expect office.ann.send(Server.confirmations.undo(office.manual_id, stale)) fails e
      and e.code == "changed_elsewhere"
    expect office.standings(office.ann, id)[0] is :applied
  })
}

test "a screen for another language can neither confirm nor undo" with scenarios {
  play(() => {
    office = Office("Remove the cover.")
    id = office.ask(office.ann, 1, "cover")
    office.answer(id, "The front one.")
    german = Seen.of(office.target(office.ann, id, 1))
    office.move_ann_to(each("Dutch", "german"))
    expect office.ann.send(Server.confirmations.confirm(office.manual_id, german)) fails e
      and e.message.contains("Your language has changed")
    expect office.detail(office.ann, id).cards[0].card.applied_count == 0

    office.confirm(office.ann, id, 1)
    expect office.ann.send(Server.confirmations.undo(office.manual_id, german)) fails e
      and e.message.contains("Your language has changed")
    expect office.standings(office.ann, id) == [:applied]
  })
}

test "someone who's put back for the same language can confirm from their earlier screen"
    with scenarios {
  play(() => {
    office = Office()
    id = office.answered_question()
    german = Seen.of(office.target(office.ann, id, 2))
    office.move_ann_to("German")
    office.ann.send(Server.confirmations.confirm(office.manual_id, german))
    expect office.standings(office.ann, id)[0] is :applied
  })
}

test "nobody confirms ahead of an answer, off its sentences, or from outside the team"
    with scenarios {
  play(() => {
    office = Office()
    target = office.target(office.ann, office.answered_question(), 2)
    (person, forged, refusal) = each(
      (
        office.ann,
        office.target(office.ann, office.ask(office.bo, 5, "lid"), 5),
        "hasn't been answered",
      ),
      (office.ann, Target { ..target, answer: 2 }, "has changed"),
      (office.ann, Target { ..target, sentence_id: office.line(5).id }, "no longer applies"),
      (office.ann, Target { ..target, sentence_id: office.line(6).id }, "no longer applies"),
      (office.mia, target, "Only the translators"),
      (joined("mal"), target, "you aren't on its team"),
    )
    expect person.send(Server.confirmations.confirm(office.manual_id, Seen.of(forged))) fails e
      and e.message.contains(refusal)
  })
}

test "confirmations that race with a new answer never count for it" with scenarios {
  play(() => {
    office = Office()
    id = office.answered_question()
    (anns, bos) = (office.target(office.ann, id, 2), office.target(office.bo, id, 2))
    changing = Server.threads.answer(office.manual_id, id, Edit.of("The air pump.", "Water."))
    simulate(only: [], () => {
      replies = tasks.map_index(3, i => match i {
        0 => office.ann.post_call(Server.confirmations.confirm(office.manual_id, Seen.of(anns)))
        1 => office.mia.post_call(changing)
        else => office.bo.post_call(Server.confirmations.confirm(office.manual_id, Seen.of(bos)))
      })

      expect replies[1].status() == 200
      for (i, person) in [(0, office.ann), (2, office.bo)] {
        was_first = replies[i].status() == 200
        expect office.standings(person, id)[0]
          == if was_first { :answer_changed } else { :to_apply }
      }
    })
  })
}

test "an answer that's sent again after a crash is saved once" with scenarios {
  play(() => {
    office = Office()
    id = office.answered_question()
    changing = Server.threads.answer(office.manual_id, id, Edit.of("The air pump.", "Water."))
    same_call = office.mia.with_header("idempotency-key", "second-answer")
    _ = simulate(() => same_call.post_call(changing))
    _ = same_call.send(changing)
    expect office.target(office.ann, id, 2).answer == 2
  })
}

// ## Through the page

test "a translator confirms, is shown a changed answer, and confirms again"
    with scenarios, test_tabs {
  play(() => {
    office = Office()
    id = office.answered_question()
    office.confirm(office.bo, id, 3)
    (anns, mias) = (office.open(office.ann), office.open_thread(office.mia, id))
    anns.set_network(each(:ok, :lost_reply(1)))
    anns.click("I've applied “pump” in sentence 3")
    wait(45s)
    expect anns.texts(css(".tally")) == ["0 confirmed", "2 confirmed", "0 confirmed"]
    expect anns.texts(css(".confirming .badge")) == ["Applied"]

    mias.click("Change the answer")
    expect mias.is_visible("A change will reopen 2 confirmations.")
    mias.type("Your answer", "The water pump.")
    mias.click("Share the answer")
    expect becomes_true(15s, () => anns.texts(css(".confirming .badge")) == ["Answer changed"])
    expect anns.texts(css(".replaced")) == ["You had applied: The air pump."]
    expect anns.texts(css("#sentence-3 .tally")) == ["0 confirmed"]

    anns.reload()
    anns.click("I've applied “pump” in sentence 3")
    expect office.standings(office.ann, id) == [:to_apply, :applied, :to_apply]
    anns.click("Undo “pump” in sentence 3")
    expect office.standings(office.ann, id)[1] is :to_apply
  })
}

test "a click that's overtaken by a new answer doesn't count, and says why"
    with scenarios, test_tabs {
  play(() => {
    office = Office()
    id = office.answered_question()
    tab = office.open_thread(office.ann, id)
    tab.set_network(:late_request(2s))
    tab.click("I've applied “pump” in sentence 2")
    office.answer(id, "The water pump.")
    expect becomes_true(
      15s,
      () => tab.has_text(css("body"), "The answer has changed since you saw it."),
    )
    expect office.standings(office.ann, id)[0] is :to_apply
  })
}

// For a while the page hears nothing of other people's changes, as on a slow connection.
fn delay_news(tab: BrowserTab) { tab.set_network(:late_request(25s), only: "/_calls/live") }

test "a click on a screen that still says German doesn't count for Dutch, and says why"
    with scenarios, test_tabs {
  play(() => {
    office = Office("Remove the cover.")
    id = office.ask(office.ann, 1, "cover")
    office.answer(id, "The front one.")
    tab = office.open(office.ann, each(Text(""), "/questions/{id}"))
    delay_news(tab)
    tab.reload()
    office.move_ann_to("Dutch")
    expect tab.has_text(css("hgroup"), "You're translating into German.")
    tab.click("I've applied “cover” in sentence 1")
    expect tab.has_text(css("body"), "Your language has changed to Dutch since you saw this.")
    expect tab.texts(css(".tally")) == ["0 confirmed"]

    wait(30s)
    tab.reload()
    expect tab.has_text(css("hgroup"), "You're translating into Dutch.")
    tab.click("I've applied “cover” in sentence 1")
    expect tab.texts(css(".tally")) == ["1 confirmed"]
  })
}

test "a search never brings Dutch cards under a heading that says German"
    with scenarios, test_tabs {
  play(() => {
    office = Office()
    _ = office.answered_question()
    tab = office.open(office.ann, "?search=lid")
    delay_news(tab)
    tab.reload()
    office.move_ann_to("Dutch")
    delay_news(tab)
    tab.type("Search the sentences", "2.5")
    wait(1s)
    expect tab.is_visible("I've applied “pump” in sentence 3")
    expect tab.has_text(css("hgroup"), "You're translating into Dutch.")
    wait(30s)
  })
}

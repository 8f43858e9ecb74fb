import test_tabs { BrowserTab, css }
import server/scenarios
import ./main { play }
import ./office { all_signed_off, Office, with_clear_answered, with_three_due }
import ./people { invited }
import ./state { Language }
import ./team

test "the Team tab counts each translator's applied and reopened cards" with scenarios, test_tabs {
  play(() => {
    (office, id) = with_three_due()
    _ = office.ask(office.bo, 4, "lid")
    office.confirm_all(office.ann, id)
    office.confirm(office.bo, id, 2)
    tab = office.open(office.mia, "/team")
    expect tab.texts(css(".language")) == ["German", "Swedish"]
    expect tab.texts(css(".applied-count")) == ["3 of 3", "1 of 3"]
    expect tab.texts(css(".reopened-count")) == ["0", "0"]

    office.reword(1, "Prime the pump for 15 seconds.")
    tab.reload()
    expect tab.texts(css(".applied-count")) == ["2 of 3", "1 of 3"]
    expect tab.texts(css(".reopened-count")) == ["1", "0"]
  })
}

// What's under each sentence on a thread's screen.
fn yet_to_apply(tab: BrowserTab) -> List<Text> {
  List.filled_by(tab.count(css(".card-row")), i => {
    tab.texts(css(".card-row:nth-child({i + 1}) .yet-to-apply")).join("")
  })
}

test "an answered thread's screen names who has yet to apply it" with scenarios, test_tabs {
  play(() => {
    (office, id) = with_three_due()
    office.confirm_all(office.ann, id)
    office.confirm(office.bo, id, 2)
    tab = office.open_thread(each(office.mia, office.ann), id)
    expect yet_to_apply(tab) == ["Yet to apply: bo (Swedish)", "", "Yet to apply: bo (Swedish)"]

    office.reword(2, "Prime the pump for 25 seconds.")
    tab.reload()
    expect yet_to_apply(tab)[1] == "Yet to apply: ann (German), bo (Swedish)"
    expect yet_to_apply(office.open_thread(office.mia, office.ask(office.bo, 4, "lid"))) == [""]
  })
}

test "more than five who have yet to apply are counted, and open to give their names"
    with scenarios, test_tabs {
  play(() => {
    (office, id) = with_three_due()
    others: [(Str, Language)] = [
      ("cy", "Czech"), ("di", "Dutch"), ("ed", "Polish"), ("fay", "Thai"),
    ]
    for (name, language) in others {
      office.mia.send(Server.team.add(office.manual_id, invited(name).1, language))
    }

    tab = office.open_thread(office.ann, id)
    expect yet_to_apply(tab) == List.filled(3, Text("6 have yet to apply it"))
    six = "cy (Czech), di (Dutch), ann (German), ed (Polish), bo (Swedish), fay (Thai)"
    expect not tab.is_visible(six)
    tab.click(css(".card-row:nth-child(2) summary"))
    expect tab.texts(css(".yet-to-apply p")) == [six]

    tab.click("I've applied “pump” in sentence 1")
    expect yet_to_apply(tab)[0]
      == "Yet to apply: cy (Czech), di (Dutch), ed (Polish), bo (Swedish), fay (Thai)"
    expect tab.count(css(".yet-to-apply summary")) == 2 and tab.is_visible(six)
  })
}

// What the Team tab says, which has to be what the list of manuals does.
fn delivery(office: Office) -> Text {
  tab = office.open(office.mia, "/team")
  said = tab.texts(css(".delivery > *"))
  tab.visit("/")
  expect tab.texts(css(".manual-card:first-child .delivery > *")) == said
  tab.close()
  said.join(". ")
}

test "a manual says how many have signed off, until it's ready" with scenarios, test_tabs {
  set_time_limit(2m)
  play(() => {
    (office, id) = with_three_due()
    for (person, said) in [(office.ann, "1 of 2 signed off"), (office.bo, "Ready to deliver")] {
      office.finish(person, id)
      expect delivery(office) == said
    }

    office.configure("Urn", limit: 1)
    office.answer(id, "The air pump.")
    office.reword(4, "Close the lid.")
    expect delivery(office) == "Ready to deliver"
    lid = office.ask(office.bo, 4, "lid")
    expect delivery(office) == "2 of 2 signed off. Waiting for an answer"
    office.answer(lid, "The top one.")
    expect delivery(office) == "0 of 2 signed off"
  })
}

test "a question that's on no sentence doesn't hold up delivery" with scenarios {
  play(() => {
    (office, _) = all_signed_off()
    _ = office.ask(office.bo, 4, "lid")
    office.reword(4, "Close the cover.")
    for person in [copy office.ann, copy office.bo] { office.sign_off(person) }
    expect office.report(office.ann).readiness.is_ready
  })
}

test "a manual is ready for just the team that it has now" with scenarios, test_tabs {
  set_time_limit(2m)
  play(() => {
    ((office, _), (cy, cy_id)) = (all_signed_off(), invited("cy"))
    office.mia.send(Server.team.add(office.manual_id, cy_id, "Dutch"))
    expect delivery(office) == "2 of 3 signed off"
    _ = office.remove_from_team("cy")
    expect delivery(office) == "Ready to deliver"
    refusal = "That manual has been deleted, or you aren't on its team."
    for id in [copy office.manual_id, "none"] {
      expect cy.send(Server.progress.report(id)) fails e
        and e.kind is :not_found
        and e.message == refusal
      expect cy.send(Server.progress.readiness(id)) fails e
        and e.kind is :not_found
        and e.message == refusal
    }

    office.move_ann_to("German")
    expect office.progress() == ["working at 0 of 3", "signed_off at 3 of 3"]
    for name in ["ann", "bo"] { _ = office.remove_from_team(name) }
    expect delivery(office) == "0 of 0 signed off"
  })
}

test "a disabled translator is waited for until they're taken off the team"
    with scenarios, test_tabs {
  set_time_limit(2m)
  play(() => {
    (office, id) = with_clear_answered()
    office.finish(office.ann, id)
    office.confirm(office.bo, id, 1)
    office.mia.send(Server.people.set_disabled(office.report(office.mia).team[1].id, true))
    expect office.progress() == ["signed_off at 4 of 4", "working at 1 of 4"]
    expect delivery(office) == "1 of 2 signed off"
    expect office.open(office.mia, "/questions").texts(css(".applied-count")) == ["5 of 8"]

    _ = office.remove_from_team("bo")
    expect delivery(office) == "Ready to deliver"
    expect office.open(office.mia, "/questions").texts(css(".applied-count")) == ["4 of 4"]
  })
}

test "a manual with no sentences isn't ready" with scenarios, test_tabs {
  play(() => {
    office = Office("Wait.")
    office.delete(1)
    for person in [copy office.ann, copy office.bo] { office.sign_off(person) }
    expect delivery(office) == "2 of 2 signed off. No sentences yet"
  })
}

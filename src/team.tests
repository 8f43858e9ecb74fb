import test_tabs { css }
import server/scenarios { becomes_true }
import ./main { play }
import ./office { Office }
import ./people { invited }
import ./manuals

test "a translator sees a manual only while they're on its team" with scenarios, test_tabs {
  play(() => {
    (office, (cy, _)) = (Office(), invited("cy"))
    expect cy.send(Server.manuals.list()).is_empty()
    expect office.translators(cy) fails e and e.kind is :not_found

    tab = office.open(office.mia, "/team")
    tab.type("Translator", "cy")
    tab.click("cy (cy@example.com)")
    tab.type("Their language", "Polish")
    tab.click("Add to the team")
    expect tab.texts(css(".language")) == ["German", "Polish", "Swedish"]
    cys = cy.open_tab("/")
    expect cys.texts(css(".manual-card h2")) == ["Kettle"]

    cys.visit("/manuals/{office.manual_id}/team")
    expect not cys.is_visible("Add to the team") and not cys.is_visible("Take cy off the team")
    tab.click("Take cy off the team")
    tab.click("Take off")
    refusal = "That manual has been deleted, or you aren't on its team."
    expect becomes_true(15s, () => cys.is_visible(refusal))
  })
}

test "only a manager changes the team, and nobody is on it twice" with scenarios {
  play(() => {
    office = Office()
    Office { manual_id, mia, ann, .. } = office
    bo = copy office.translators(ann)[1]
    expect ann.send(Server.team.remove(manual_id, Seen.of(bo))) fails e and e.kind is :forbidden
    adding = Server.team.add(manual_id, bo.id, "Danish")
    expect ann.send(adding) fails e and e.kind is :forbidden
    expect mia.send(adding) fails e and e.message == "bo is already on the team, for Swedish."
    expect mia.send(Server.team.add(manual_id, "nobody", "Danish")) fails e and e.kind is :not_found
  })
}

test "someone who's taken off the team loses their confirmations, and their question stays"
    with scenarios {
  play(() => {
    office = Office()
    id = office.answered_question()
    for person in [copy office.ann, copy office.bo] { office.confirm(person, id, 2) }
    ann = copy office.translators(office.mia)[0]
    office.mia.send(Server.team.remove(office.manual_id, Seen.of(ann)))
    expect office.detail(office.bo, id).cards.map(it => it.card.applied_count) == [1, 0, 0]

    office.mia.send(Server.team.add(office.manual_id, ann.id, "Dutch"))
    expect office.standings(office.ann, id) == [:to_apply, :to_apply, :to_apply]
    expect office.standings(office.bo, id) == [:applied, :to_apply, :to_apply]
  })
}

test "withdrawing an invitation takes that person off their teams" with scenarios {
  play(() => {
    office = Office()
    Office { manual_id, mia, .. } = office
    mia.send(Server.people.invite("cy", "cy@example.com", :translator))
    cy = copy (mia.send(Server.people.list()).first_where(it => it.is_invited) else never)
    mia.send(Server.team.add(manual_id, cy.id, "Polish"))
    mia.send(Server.people.withdraw(cy.id))
    expect office.translators(mia).size == 2
  })
}

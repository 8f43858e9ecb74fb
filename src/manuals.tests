import test_tabs { css }
import server/scenarios { anonymous }
import ./account { joined, signed_in }
import ./main { play }
import ./office { Office }

test "a manager starts a manual, and is told if its limit is too high" with scenarios, test_tabs {
  play(() => {
    tab = signed_in("admin").open_tab("/")
    tab.click("New manual")
    tab.type("Title", "Kettle")
    tab.type("Words that may differ", "11")
    tab.click("Create manual")
    expect tab.is_visible("Choose a limit from 0 to 10 words.")
    tab.type("Words that may differ", "3")
    tab.click("Create manual")
    tab.visit("/")
    expect tab.texts(css(".manual-card h2")) == ["Kettle"]
  })
}

test "a translator can't start a manual, and a visitor can't list them" with scenarios {
  play(() => {
    creating = Server.manuals.create(Settings { title: "Kettle", limit: 2 })
    expect joined("ann").send(creating) fails e and e.kind is :forbidden
    expect anonymous().send(Server.manuals.list()) fails e and e.kind is :signed_out
  })
}

test "a new limit applies to every thread at once, and only a manager sets it"
    with scenarios, test_tabs {
  play(() => {
    office = Office()
    id = office.ask(office.ann, 2, "pump")
    change = Edit.of(Settings { title: "Kettle", limit: 2 }, Settings { title: "Kettle", limit: 9 })
    expect office.ann.send(Server.manuals.configure(office.manual_id, change)) fails e
      and e.kind is :forbidden

    tab = office.open(office.mia, "/settings")
    tab.type("Words that may differ", "3")
    tab.click("Save")
    expect office.numbers_with(office.bo, id) == [2, 3, 4, 6]
    tab.type("Words that may differ", "1")
    tab.click("Save")
    expect office.numbers_with(office.bo, id) == [2, 3]
  })
}

import test_tabs { css }
import server/scenarios { anonymous }
import ./account { joined, signed_in }
import ./main { play }

test "a manager starts a manual, and is told if its limit is too high" with scenarios, test_tabs {
  play(() => {
    tab = signed_in("admin").open_tab("/")
    tab.click("New manual")
    tab.type("Title", "Kettle")
    tab.type("Words that may differ", "11")
    tab.click("Create manual")
    expect tab.is_visible("Choose a limit from 0 to 10 words.")
    tab.type("Words that may differ", "3")
    tab.click("Create manual")
    tab.visit("/")
    expect tab.texts(css(".manual-card h2")) == ["Kettle"]
  })
}

test "a translator can't start a manual, and a visitor can't list them" with scenarios {
  play(() => {
    creating = Server.manuals.create(Settings { title: "Kettle", limit: 2 })
    expect joined("ann").send(creating) fails e and e.kind is :forbidden
    expect anonymous().send(Server.manuals.list()) fails e and e.kind is :signed_out
  })
}

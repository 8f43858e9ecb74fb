import test_tabs { css, wait }
import server/scenarios
import ./main { play }
import ./office { Office }

test "a long manual is in pages, and a search keeps each sentence's number"
    with scenarios, test_tabs {
  play(() => {
    office = Office()
    office.add_sentences("Wait.\n".repeat(45) + "Dry the LID.")
    tab = office.open(office.ann)
    expect tab.count(css(".sentence")) == 50 and not tab.is_visible("Add sentences")
    tab.click("Next page")
    expect tab.texts(css(".line-number")) == ["51", "52"]

    tab.type("Search the sentences", "lid")
    wait(1s)
    expect tab.texts(css(".line-number")) == ["5", "52"]
  })
}

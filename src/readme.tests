// The example in README.md, step by step.
import test_tabs { css }
import server/scenarios { anonymous }
import ./main { play }

test "README.md's example goes from signing in to a manual that's ready" with scenarios, test_tabs {
  set_time_limit(2m)
  play(() => {
    tab = anonymous().open_tab("/")
    tab.type("Email", "admin@example.com")
    tab.type("Password", "a-password")
    tab.click("Sign in")

    tab.click("New manual")
    tab.type("Title", "Kettle")
    expect tab.value("Words that may differ") == "2"
    tab.click("Create manual")

    tab.click("Add sentences")
    tab.type(
      "Sentences",
      "Prime the pump for 10 seconds.\nPrime the pump for 20 seconds.\nClose the lid.",
    )
    tab.click("Add to the manual")

    tab.click("Team")
    tab.type("Translator", "Admin")
    tab.click("Admin (admin@example.com)")
    tab.type("Their language", "German")
    tab.click("Add to the team")

    tab.click("Text")
    tab.click("Ask about sentence 1")
    tab.click("pump")
    tab.type("Your question", "Air or water?")
    tab.click("Ask for every language")
    expect tab.texts(css(".likeness")) == ["Asked here", "Only a number differs"]

    tab.click(css("#sentence-1 a", text: "Answer"))
    tab.type("Your answer", "Water.")
    tab.click("Share the answer")

    for row in 1..=2 {
      tab.click(css(".card-row:nth-child({row}) button", text: "I've applied this"))
    }

    expect tab.texts(css(".card-row .badge")) == ["Applied", "Applied"]

    tab.click("Team")
    tab.click("Sign off")
    expect tab.is_visible("Ready to deliver")
  })
}

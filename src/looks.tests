// What only a browser with a layout can show.
import test_tabs { BrowserTab, css }
import server/scenarios
import ./main { play }
import ./office { all_signed_off, Office, with_three_due }
import ./people
import ./state { Language }
import ./team

test "a reopened card has a color of its own, and no card has a blank line under its heading"
    with scenarios, test_tabs {
  play(() => {
    (office, id) = with_three_due()
    for number in 1..=2 { office.confirm(office.ann, id, number) }
    office.reword(2, "Prime the pump for 25 seconds.")
    _ = office.ask(office.ann, 4, "lid")
    tab = office.open(office.ann)
    for i, tone in ["settled", "reopened", "urgent", "waiting"] {
      expect tab.count(css("#sentence-{i + 1} .margin-card.tone-{tone}")) == 1
    }

    heading = tab.bounding_box(css("#sentence-1 .margin-card h3"))
    expect tab.bounding_box(css("#sentence-1 .question")).y - heading.y < 1.5 * heading.height
  })
}

test "each word in the ask dialog stands apart from the next" with scenarios, test_tabs {
  play(() => {
    (office, _) = with_three_due()
    tab = office.open(office.ann)
    tab.click("Ask about sentence 4")
    expect tab.bounding_box("the").x + tab.bounding_box("the").width + 4.0
      < tab.bounding_box("lid").x
  })
}

test "twenty languages fit a phone, at two lines each" with scenarios, test_tabs {
  set_time_limit(2m)
  play(() => {
    (office, id) = all_signed_off()
    for i in 0..18 {
      office.mia.send(Server.people.invite("Maria Oliveira", "p{i}@example.com", :translator))
    }

    for i, person in office.mia.send(Server.people.list()).filter(it => it.is_invited) {
      language = Language.of(Text("Brazilian Portuguese {i}")) else never
      office.mia.send(Server.team.add(office.manual_id, person.id, language))
    }

    tab = office.open(office.mia, "/team")
    tab.resize(390, 800)
    rows = tab.bounding_boxes(css("tr:has(.language)"))
    expect rows.size == 20 and rows.all(row => row.height < 80.0)
    expect not tab.overflows_horizontally(css(".team-table"))
    tab.visit("/manuals/{office.manual_id}/questions/{id}")
    expect tab.bounding_boxes(css(".yet-to-apply")).map(box => box.height < 50.0)
      == [true, true, true]
    for i in 1..=3 { tab.click(css(".card-row:nth-child({i}) summary")) }
    expect tab.texts(css(".yet-to-apply p")).map(text => text.split(',').list().size)
      == [18, 18, 18]
    expect not tab.overflows_horizontally(css("main"))
  })
}

const twelve_words = "Does this mean the small cover that sits above the water tank?"

// Its board has an answered question on all of each sentence.
fn board_with(sentences: [Text], post: Str = twelve_words) -> BrowserTab {
  office = Office(sentences.join("\n"))
  for i, sentence in sentences {
    office.answer(office.ask(office.bo, i + 1, sentence, post), post)
  }

  office.open(office.ann, "/questions")
}

fn has_all_in_view(tab: BrowserTab, width: Int) -> Bool {
  not tab.overflows_horizontally(css("main"))
    and tab.bounding_boxes(css("tbody td"))
      .all(box => box.x >= 0.0 and box.x + box.width <= F64(width))
}

test "long phrases wrap, and leave the board's other columns in view and readable"
    with scenarios, test_tabs {
  play(() => {
    longest =
      "Keep the lid shut while the pump runs, and wait until it has cooled. ".repeat(8)[..500]
    tab = board_with(["lid", longest, "w".repeat(200)])
    tab.resize(1280, 800)
    expect has_all_in_view(tab, 1280)

    line = tab.bounding_boxes(css(".sentence-count"))[0].height
    posts = tab.bounding_boxes(css("td .wraps"))
    expect posts.size == 6 and posts.all(box => box.height < 5.5 * line)
  })
}

// Each field is as long as it can be, in ordinary words or in a single one.
test "nothing that people type pushes a table's columns out of view" with scenarios, test_tabs {
  set_time_limit(3m)
  play(() => {
    unit = each("The lid's hot. ", "W")
    long = unit.repeat(1_000)
    office = Office("{long[..500]}\nlid")
    office.answer(office.ask(office.bo, 1, long[..500], long[..1_000]), long[..1_000])
    _ = office.ask(office.bo, 2, "lid")
    office.mia.send(Server.people.invite(long[..100], "{"w".repeat(64)}@example.com", :translator))
    person = office.mia.send(Server.people.list()).first_where(it => it.is_invited) else never
    office.mia.send(Server.team.add(office.manual_id, person.id, long[..40]))

    var spoiled = List<(Text, Int)>()
    for screen in ["/questions", "/team"] {
      tab = office.open(office.mia, screen)
      for width in [1280, 900, 390] {
        tab.resize(width, 800)
        if not has_all_in_view(tab, width) { spoiled.push((screen, width)) }
      }
    }

    expect spoiled == []
  })
}

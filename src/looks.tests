// What only a browser with a layout can show.
import test_tabs { css }
import server/scenarios
import ./main { play }
import ./office { all_signed_off, with_three_due }
import ./people
import ./state { Language }
import ./team

test "a reopened card has a color of its own, and no card has a blank line under its heading"
    with scenarios, test_tabs {
  play(() => {
    (office, id) = with_three_due()
    for number in 1..=2 { office.confirm(office.ann, id, number) }
    office.reword(2, "Prime the pump for 25 seconds.")
    _ = office.ask(office.ann, 4, "lid")
    tab = office.open(office.ann)
    for i, tone in ["settled", "reopened", "urgent", "waiting"] {
      expect tab.count(css("#sentence-{i + 1} .note.tone-{tone}")) == 1
    }

    heading = tab.bounding_box(css("#sentence-1 .note h3"))
    expect tab.bounding_box(css("#sentence-1 .question")).y - heading.y < 1.5 * heading.height
  })
}

test "each word in the ask dialog stands apart from the next" with scenarios, test_tabs {
  play(() => {
    (office, _) = with_three_due()
    tab = office.open(office.ann)
    tab.click("Ask about sentence 4")
    expect tab.bounding_box("the").x + tab.bounding_box("the").width + 4.0
      < tab.bounding_box("lid").x
  })
}

test "twenty languages fit a phone, at two lines each" with scenarios, test_tabs {
  set_time_limit(2m)
  play(() => {
    (office, id) = all_signed_off()
    for i in 0..18 {
      office.mia.send(Server.people.invite("Maria Oliveira", "p{i}@example.com", :translator))
    }

    for i, person in office.mia.send(Server.people.list()).filter(it => it.is_invited) {
      language = Language.of(Text("Brazilian Portuguese {i}")) else never
      office.mia.send(Server.team.add(office.manual_id, person.id, language))
    }

    tab = office.open(office.mia, "/team")
    tab.resize(390, 800)
    rows = tab.bounding_boxes(css("tr:has(.language)"))
    expect rows.size == 20 and rows.all(row => row.height < 80.0)
    expect not tab.overflows_horizontally(css(".team-table"))
    tab.visit("/manuals/{office.manual_id}/questions/{id}")
    expect tab.bounding_boxes(css(".yet-to-apply")).map(box => box.height < 50.0)
      == [true, true, true]
    for i in 1..=3 { tab.click(css(".appearance:nth-child({i}) summary")) }
    expect tab.texts(css(".yet-to-apply p")).map(text => text.split(',').list().size)
      == [18, 18, 18]
    expect not tab.overflows_horizontally(css("main"))
  })
}
